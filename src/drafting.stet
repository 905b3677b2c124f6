// Makes the drafts of the articles from the stories as they're printed, and the editor's decisions.
import ./chains { Draft }
import ./decisions { Decision }
import ./drops
import ./export { Issue }
import ./false_bylines
import ./joins
import ./marks { Marks }
import ./moves
import ./outcomes
import ./repeats { body_of, quote_at }
import ./sheet { Piece }
import ./short_notices
import ./stories { Story }
import ./words { WordList }

pub fn follow_as_decided(
  issue: Issue,
  decided: [Decision],
  printed: [Story],
  edit pieces: [Piece],
) -> List<Draft> {
  moved = moves.carry_out(issue, decided, printed, edit pieces)
  named =
    decided.filter(decision => decision.changes_stories()).flat_map(decision => decision.named())
  short_notices.judge_again(issue, moved, Set.of(named.map(box => pieces[box].leader)), edit pieces)
  drafts = chains.follow(issue, moved, joins.between(issue, decided, moved, pieces), edit pieces)

  // A move or a join may have put what opened a story after another's text.
  for draft in drafts { false_bylines.put_back(draft.boxes, edit pieces) }
  drafts
}

fn repeated_quotes(pieces: [Piece], draft: Draft, list: WordList) -> List<Size> {
  // Only a pull quote is removed this way, and only if the text of its own article repeats it.
  claim every box in result {
    draft.boxes.has(box)
      and pieces[box].role is :quote
      and repeats.is_repeated(quote_at(pieces, box, list), body_of(pieces, draft.boxes, list))
  }

  pulled = draft.boxes.filter(box => pieces[box].role is :quote)
  if pulled.is_empty() { return [] }

  story = body_of(pieces, draft.boxes, list)
  pulled.filter(box => repeats.is_repeated(quote_at(pieces, box, list), story))
}

// Returns the drafts that become articles, less the quotes that they repeat.
pub fn choose(
  issue: Issue,
  list: WordList,
  decided: [Decision],
  marked: Marks,
  printed: [Story],
  edit pieces: [Piece],
) -> List<Draft> {
  followed = follow_as_decided(issue, decided, printed, edit pieces)
  var drafts = List<Draft>()
  for draft in drops.carry_out(issue, decided, followed, edit pieces) {
    if draft.has_content(pieces) {
      for box in repeated_quotes(pieces, draft, list) { pieces[box].left_out = :repeated_quote }
      drafts.push(draft)
    } else {
      for box in draft.boxes { pieces[box].left_out = :no_story }
    }
  }

  outcomes.check(issue, decided, marked, followed, drafts, pieces)
  drafts
}
