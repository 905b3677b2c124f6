// A column may open with words such as "by Mayor Ann Lee". They're first read as a byline, since
// that helps to show where a story begins. This finds those that turn out to be inside one.
import ./flow
import ./prose
import ./sheet { Piece }
import ./stories { Story }

// A line that ends its box may still run on, into the text `after` it.
fn ends_paragraph(piece: Piece, lines: Str, before: [Piece], after: [Piece]) -> Bool {
  if not piece.text.is_blank() { return flow.is_indented(piece.text) }

  next = after.first_where(other => other.role is :body) else return true
  if flow.is_indented(next.text) { return true }

  // A byline may be set into another sentence, which then goes on under it.
  begins_sentence =
    before.last_where(other => other.role is :body) is some(last) and prose.ends_sentence(last.text)
  not (flow.is_indented(lines) or begins_sentence and prose.starts_in_lower_case(next.text))
}

// `story` is in reading order.
fn is_text(story: [Piece], at: Size) -> Bool {
  piece = story[at]
  byline = piece.byline else return false
  if not byline.may_be_text { return false }

  has_begun = story[..at].any(other => other.role is :body)
    or story[..=at].any(other => other.continued_from is not none)
  has_begun
    and not (byline.has_capital_by()
      and ends_paragraph(piece, byline.lines, story[..at], story[at + 1..]))
}

spec fn is_small_by_after_text(boxes: [Size], pieces: [Piece], at: Int) -> Bool {
  pieces.get(boxes[at])?.byline is some(byline)
    and byline.may_be_text
    and prose.starts_in_lower_case(byline.lines)
    and any earlier in 0..at { pieces.get(boxes[earlier])?.role is some(:body) }
}

// `boxes` are those of a story or an article, in reading order.
fn among(boxes: [Size], pieces: [Piece]) -> List<Size> {
  claim every at, box in boxes {
    if is_small_by_after_text(boxes, pieces, at) { result.has(box) }
  }

  if not boxes.any(box => pieces[box].byline_may_be_text()) { return [] }

  story = boxes.map(box => pieces[box])
  var found = List<Size>()
  for at, box in boxes {
    if is_text(story, at) { found.push(box) }
  }

  found
}

pub fn find(stories: [Story], pieces: [Piece]) -> Set<Size> {
  Set.of(stories.flat_map(story => among(story.boxes, pieces)))
}

// Makes them text again, once the article has been put together from its parts.
pub fn put_back(boxes: [Size], edit pieces: [Piece]) {
  // After the first text, a line that opens with a small "by" is never a byline.
  claim every at, box in boxes {
    if is_small_by_after_text(boxes, old pieces, at) { pieces[box].byline is none }
  }

  for box in among(boxes, pieces) { pieces[box].run_byline_in() }
}
