// Carries out the decisions that say what a box is. They come before its page is worked out.
import ./adverts
import ./decisions { Decision, Refusal }
import ./export { Issue }
import ./sheet { Piece, Sheet }

// `news` has, for each box that `news` names, all that was taken for an advertisement with it.
pub data Marks { headlines: Set<Size>, news: Map<Size, List<Size>> = Map() }

pub fn headlines_in(issue: Issue, decisions: [Decision]) -> Set<Size> {
  var boxes = Set<Size>()
  for decision in decisions {
    if decision.action is not :headline { continue }
    box = issue.boxes[decision.box]
    if box.text.is_empty() { fail Refusal([decision], "box {box.id} has no text") }
    _ = boxes.add(decision.box)
  }

  boxes
}

// `pieces` are from a reading of the issue in which only the headlines were marked.
pub fn news_in(decisions: [Decision], pieces: [Piece]) -> Map<Size, List<Size>> {
  news = decisions.filter(decision => decision.action is :news)
  Map.of(news, decision => (decision.box, adverts.taken_with(pieces, decision.box)))
}

// A continued-from notice in a new headline is kept, so that it still counts as a rival.
pub fn Marks.apply(self, issue: Issue, edit sheet: Sheet) {
  // It brings back no guess that's been overruled.
  claim sheet.pieces.size == old sheet.pieces.size
  claim every at, piece in sheet.pieces {
    piece.box == (old sheet).pieces[at].box
      and piece.headline_doubt == (old sheet).pieces[at].headline_doubt
      and (not piece.has_short_notice() or (old sheet).pieces[at].has_short_notice())
  }

  var news = Set<Size>()
  for piece in sheet.pieces {
    if @news.get(piece.box) is some(boxes) { news.extend(boxes) }
  }

  for edit piece in sheet.pieces {
    piece.is_editors_news = news.has(piece.box)
    if not @headlines.has(piece.box) { continue }
    piece.is_editors_headline = true
    piece.role = :headline
    piece.text = issue.boxes[piece.box].text
    piece.byline = none
    piece.continues_on = none
    if piece.left_out is some(:furniture) { piece.left_out = none }
  }
}
