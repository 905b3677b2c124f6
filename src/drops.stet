// Carries out `drop`. It comes after the stories have been followed, so it changes no join.
import ./chains { Draft }
import ./decisions { Decision, Refusal }
import ./export { Issue }
import ./sheet { Piece }

// The first decision that drops each leader.
fn drops_in(decisions: [Decision], pieces: [Piece]) -> Map<Size, Decision> {
  claim every decision in decisions {
    if decision.action is :drop {
      decision.box < pieces.size and result.has(pieces[decision.box].leader)
    }
  }

  var drops = Map<Size, Decision>()
  for decision in decisions {
    if decision.action is :drop {
      _ = drops.get_or_insert(pieces[decision.box].leader, decision)
    }
  }

  drops
}

// Leaves out what's dropped, and returns the drafts without it.
pub fn carry_out(
  issue: Issue,
  decisions: [Decision],
  drafts: [Draft],
  edit pieces: [Piece],
) -> List<Draft> {
  // What's named is left out as dropped, with all that's tied to it, and is in no draft.
  claim every at, piece in pieces { piece.leader == (old pieces)[at].leader }
  claim if succeeds {
    every decision in decisions {
      if decision.action is :drop {
        every at, piece in pieces {
          if pieces.get(decision.box)?.leader == at {
            piece.left_out == :dropped and every draft in result { not draft.boxes.has(at) }
          }
        }
      }
    }
  }

  // No warning about a notice is lost.
  claim if succeeds {
    result.size == drafts.size
      and every at, draft in result { draft.broken_off == drafts[at].broken_off }
  }

  drops = drops_in(decisions, pieces)
  for decision in decisions {
    if decision.action is :drop { continue }
    for box in decision.named() {
      drop = drops.get(pieces[box].leader) else continue
      id = issue.boxes[box].id
      fail Refusal([drop, decision], "box {id} is dropped, so no other decision can name it")
    }
  }

  var dropped = Set.of(drops.keys())
  for draft in drafts {
    invariant every box, _ in drops { dropped.has(box) }

    loses_headline = draft.boxes.any(box => pieces[box].role is :headline and dropped.has(box))
    if loses_headline and draft.has_content(pieces) { dropped.extend(draft.boxes) }
  }

  for at, edit piece in pieces {
    if dropped.has(at) { piece.left_out = :dropped }
  }

  drafts.map(draft => Draft { ..draft, boxes: draft.boxes.filter(box => not dropped.has(box)) })
}

// The drops that are to blame if a box's draft is no article: that of its headline, or else those
// of its content.
pub fn that_removed(
  box: Size,
  decisions: [Decision],
  drafts: [Draft],
  pieces: [Piece],
) -> List<Decision> {
  draft = drafts.first_where(draft => draft.boxes.has(box)) else return []
  drops = drops_in(decisions, pieces)
  dropped = draft.boxes.filter(each => drops.has(each))
  headlines = dropped.filter(each => pieces[each].role is :headline)
  content = dropped.filter(each => pieces[each].role is :body | :photograph)
  (if headlines.is_empty() { content } else { headlines }).filter_map(each => drops.get(each))
}
