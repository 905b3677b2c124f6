// Carries out `drop`. It comes after the stories have been followed, so it changes no join.
import ./chains { Draft }
import ./decisions { Decision }
import ./sheet { Piece }

// Leaves out what's dropped, and returns the drafts without it.
pub fn carry_out(decisions: [Decision], drafts: [Draft], edit pieces: [Piece]) -> List<Draft> {
  var dropped = Set.of(decisions.map(decision => pieces[decision.box].leader))
  for draft in drafts {
    loses_headline = draft.boxes.any(box => pieces[box].role is :headline and dropped.has(box))
    if loses_headline and draft.has_content(pieces) { dropped.extend(draft.boxes) }
  }

  for box in dropped { pieces[box].left_out = :dropped }
  drafts.map(draft => Draft { ..draft, boxes: draft.boxes.filter(box => not dropped.has(box)) })
}
