// Checks the finished articles against the decisions, since a later one can undo an earlier one.
import ./chains { Draft }
import ./decisions { Decision, Refusal }
import ./drops
import ./export { Issue }
import ./marks { Marks }
import ./sales
import ./sheet { Piece }

// A frame or a label only stands for the rest of its advertisement.
fn is_wrapper(piece: Piece) -> Bool { piece.left_out is some(:empty) or sales.is_label(piece.text) }

// `followed` has the drafts as they were before anything was dropped.
pub fn check(
  issue: Issue,
  decisions: [Decision],
  marked: Marks,
  followed: [Draft],
  finished: [Draft],
  pieces: [Piece],
) {
  in_articles = Set.of(finished.flat_map(draft => draft.boxes))
  for decision in decisions {
    box = pieces[decision.box].leader
    if decision.action is :drop or in_articles.has(box) { continue }
    if decision.action is :news
        and is_wrapper(pieces[box])
        and marked.news.get(decision.box) is some(along)
        and along.any(each => in_articles.has(each)) {
      continue
    }

    reason = pieces[box].left_out else panic("a box is in an article unless it's left out")
    fail Refusal(
      [decision] + drops.that_removed(box, decisions, followed, pieces),
      "box {issue.boxes[decision.box].id} ends up in no article ({reason.text})",
    )
  }
}
