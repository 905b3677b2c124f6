// Carries out the decisions that say what a box is. They come before its page is worked out.
import ./decisions { Decision, Refusal }
import ./export { Issue }
import ./sheet { Sheet }

pub data Marks { headlines: Set<Size> = Set() }

pub fn headlines_in(issue: Issue, decisions: [Decision]) -> Set<Size> {
  var boxes = Set<Size>()
  for decision in decisions {
    if decision.action is not :headline { continue }
    box = issue.boxes[decision.box]
    if box.text.is_empty() { fail Refusal([decision], "box {box.id} has no text") }
    _ = boxes.add(decision.box)
  }

  boxes
}

// A continued-from notice in a new headline is kept, so that it still counts as a rival.
pub fn Marks.apply(self, issue: Issue, edit sheet: Sheet) {
  for edit piece in sheet.pieces {
    if not @headlines.has(piece.box) { continue }
    piece.is_editors_headline = true
    piece.role = :headline
    piece.text = issue.boxes[piece.box].text
    piece.byline = none
    piece.continues_on = none
    piece.has_short_notice = false
    if piece.left_out is some(:furniture) { piece.left_out = none }
  }
}
