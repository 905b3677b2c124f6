// Finds, for each piece, the neighbors whose story it's part of. Mostly they're directly above it.
import ./prose
import ./sheet { Piece, Sheet }

pub type Anchor =
  | opens_story
  | follows(List<Size>)  // a piece that follows nothing is in no story
  | ends(List<Size>)     // the columns that a notice is laid over, which all have to be one story's

fn kept_above(sheet: Sheet, piece: Piece) -> List<Size> {
  sheet.above(piece.area).filter(at => sheet.pieces[at].left_out is none)
}

fn headlines_below(sheet: Sheet, piece: Piece) -> List<Size> {
  sheet.below(piece.area).filter(at => sheet.pieces[at].is_kept_as(:headline))
}

// A continued-from notice opens a story, unless it has a jump headline over or under it.
fn continuation_anchor(sheet: Sheet, piece: Piece, tucked: [Piece]) -> Anchor {
  over = kept_above(sheet, piece).filter(at => sheet.pieces[at].role is :headline | :deck)
  is_tucked = tucked.any(notice => notice.box == piece.box)
  if not over.is_empty() and not is_tucked { return :follows(over) }

  under = headlines_below(sheet, piece)
  if piece.role is :notice and not under.is_empty() { :follows(under) } else { :opens_story }
}

// What stands just to the left, with its top at the same height. A story is carried that way into a
// column that its headline doesn't cover.
fn level_on_left(sheet: Sheet, piece: Piece) -> List<Size> {
  sheet.find_all(other => {
    other.needs_story()
      and other.area.left < piece.area.left
      and -sheet.slack() <= piece.area.left - other.area.right <= sheet.near()
      and (other.area.top - piece.area.top).abs() <= sheet.near()
      and other.frame == piece.frame
  })
}

// The text further up the column, if its sentence carries on here. That takes a story past a gap,
// an advertisement or a boxed sidebar.
fn interrupted_text(sheet: Sheet, piece: Piece) -> Size? {
  over = sheet.find_all(other => {
    sheet.is_over(other.area, piece.area)
      and other.needs_story()
      and not other.is_boxed_off_from(piece)
  })

  nearest = try over.max_by(at => sheet.pieces[at].area.bottom)
  upper = sheet.pieces[sheet.foot_of(nearest, piece.area)]
  runs_on = upper.role is :body
    and upper.continues_on is none
    and upper.style == piece.style
    and not prose.ends_sentence(upper.text)
  if runs_on { nearest } else { none }
}

fn is_level_with_notice(sheet: Sheet, piece: Piece, notice: Piece) -> Bool {
  notice.continued_from is not none
    and notice.needs_story()
    and notice.area.left < piece.area.left
    and (notice.area.top - piece.area.top).abs() <= sheet.near()
}

// Whether it's level with the notice, under a piece that's over both.
fn is_beside_under(sheet: Sheet, piece: Piece, notice: Piece, upper: Piece) -> Bool {
  is_level_with_notice(sheet, piece, notice) and sheet.is_over(upper.area, notice.area)
}

// A continuation may have no headline to part its later columns from the story `over` them. All
// that shows one is a gap, at the height where the continuation begins.
fn may_be_continuation(sheet: Sheet, piece: Piece, over: [Size], tucked: [Piece]) -> Bool {
  over.all(at => {
    upper = sheet.pieces[at]
    (upper.role is :body or tucked.any(notice => is_beside_under(sheet, piece, notice, upper)))
      and upper.area.gap_down_to(piece.area) > sheet.slack() / 2.0
  }) and sheet.pieces.any(notice => is_level_with_notice(sheet, piece, notice))
}

// Whether the story that's `over` a piece has no sentence left for it to finish. Where a
// continuation is tucked under the headline there, the story's text is on the left of that.
fn has_ended(sheet: Sheet, piece: Piece, over: [Size], tucked: [Piece]) -> Bool {
  over.all(at => {
    upper = sheet.pieces[at]
    if upper.role is :body { return prose.ends_sentence(upper.text) }

    notice =
      tucked.first_where(each => is_beside_under(sheet, piece, each, upper)) else return false
    before = sheet.pieces.filter(
      text => text.is_kept_as(:body)
        and sheet.is_over(upper.area, text.area)
        and sheet.comes_before(text, notice)
    )
    before.max_by(text => text.area.right) is some(last) and prose.ends_sentence(last.text)
  })
}

fn text_anchor(sheet: Sheet, piece: Piece, tucked: [Piece]) -> Anchor {
  // No text follows a continued-on notice, or runs out of a boxed story.
  over = kept_above(sheet, piece).filter(at => {
    upper = sheet.pieces[at]
    upper.continues_on is none and not (upper.role is :body and upper.is_boxed_off_from(piece))
  })

  if over.is_empty() {
    if interrupted_text(sheet, piece) is some(upper) { return :follows([upper]) }
    is_column = sheet.is_body_type(piece.style) and not piece.has_border
    return :follows(if is_column { level_on_left(sheet, piece) } else { [] })
  }

  // Half a sentence doesn't follow a whole one, so this may be the next column of the story beside
  // it.
  is_misfit = prose.starts_in_lower_case(piece.opening()) and has_ended(sheet, piece, over, tucked)
  if not is_misfit and not may_be_continuation(sheet, piece, over, tucked) { return :follows(over) }

  beside = level_on_left(sheet, piece)
  :follows(if is_misfit and not beside.is_empty() { beside } else { over + beside })
}

// A box that reads as a byline may only be a column's one line.
fn byline_anchor(sheet: Sheet, piece: Piece, tucked: [Piece]) -> Anchor {
  if piece.byline_may_be_text()
      and text_anchor(sheet, piece, tucked) is :follows(before)
      and before.any(at => piece.runs_on_from(sheet.pieces[at])) {
    return :follows(before)
  }

  :follows(kept_above(sheet, piece))
}

// Whether running text comes directly after it, and so has to be in the same story.
pub fn has_text_below(sheet: Sheet, piece: Piece) -> Bool {
  sheet.below(piece.area).any(at => {
    sheet.pieces[at].is_kept_as(:body) and sheet.pieces[at].continued_from is none
  })
}

// Only the pictures that text runs on from keep this choice. The others are looked at again.
fn picture_anchor(sheet: Sheet, piece: Piece) -> Anchor {
  under = headlines_below(sheet, piece)
  over = kept_above(sheet, piece)
  if not under.is_empty()
      and has_text_below(sheet, piece)
      and over.all(at => sheet.pieces[at].role is not :headline | :deck) {
    return :follows(under)
  }

  :follows(if over.is_empty() { level_on_left(sheet, piece) } else { over })
}

// A wide notice may be laid over one column, and be directly under a shorter one beside that.
fn notice_anchor(sheet: Sheet, piece: Piece) -> Anchor {
  over = kept_above(sheet, piece)
  behind = sheet.find_all(column => sheet.is_on_foot(piece, column))
  if behind.is_empty() { return :follows(over) }

  beside = over.filter(at => {
    upper = sheet.pieces[at]
    upper.role is :body
      and not behind.any(column => sheet.is_over(upper.area, sheet.pieces[column].area))
  })

  :ends(behind + beside)
}

// `tucked` has the continued-from notices that are known to be under another story's headline.
pub fn anchor_of(sheet: Sheet, piece: Piece, tucked: [Piece]) -> Anchor {
  match piece.role {
    _ if not piece.needs_story() => :follows([])
    :headline => :opens_story
    :kicker => :follows(headlines_below(sheet, piece))
    _ if piece.continued_from is not none => continuation_anchor(sheet, piece, tucked)
    :body | :subhead => text_anchor(sheet, piece, tucked)
    :byline => byline_anchor(sheet, piece, tucked)
    :photograph => picture_anchor(sheet, piece)
    :notice => notice_anchor(sheet, piece)
    else => :follows(kept_above(sheet, piece))
  }
}
