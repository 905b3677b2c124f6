// Checks the finished articles against the decisions, since a later one can undo an earlier one.
import ./chains { Draft }
import ./decisions { Decision, Refusal }
import ./drops
import ./export { Issue }
import ./sheet { Piece }

// `followed` has the drafts as they were before anything was dropped.
pub fn check(
  issue: Issue,
  decisions: [Decision],
  followed: [Draft],
  finished: [Draft],
  pieces: [Piece],
) {
  in_articles = Set.of(finished.flat_map(draft => draft.boxes))
  for decision in decisions {
    box = pieces[decision.box].leader
    if decision.action is :drop or in_articles.has(box) { continue }

    reason = pieces[box].left_out else panic("a box is in an article unless it's left out")
    fail Refusal(
      [decision] + drops.that_removed(box, decisions, followed, pieces),
      "box {issue.boxes[decision.box].id} ends up in no article ({reason.text})",
    )
  }
}
