// Says what a label such as "Paid advertisement" marks. adverts.stet does the removing.
import ./sales
import ./sheet { Piece, Sheet }

pub fn is_label(piece: Piece) -> Bool {
  sales.is_label(piece.text) and not piece.is_editors_headline
}

pub fn opens_with_label(piece: Piece) -> Bool {
  piece.text.lines().first() is some(line)
    and sales.is_label(line)
    and not piece.is_editors_headline
}

// Whether words stand between the two. A picture's area takes in its caption, so that counts.
fn has_words_between(sheet: Sheet, upper: Piece, label: Piece) -> Bool {
  sheet.pieces.any(other => {
    other.box != upper.box
      and other.frame != upper.box
      and not other.text.is_blank()
      and other.area.bottom >= upper.area.bottom
      and sheet.is_over(other.area, label.area)
      and sheet.share_a_column(other.area, upper.area)
  })
}

// The frames and pictures that are directly over a label, and clearly nearer than what's under it.
fn marked_above(sheet: Sheet, label: Piece) -> List<Size> {
  gap_under = sheet.pieces
    .filter(
      piece => (piece.is_solid() or piece.has_border) and sheet.is_over(label.area, piece.area)
    )
    .map(piece => label.area.gap_down_to(piece.area))
    .min()
  sheet.find_all(upper => {
    gap = max(upper.area.gap_down_to(label.area), 0.0)
    (upper.has_border or upper.role is :photograph and upper.frame is none)
      and upper.left_out is not some(:off_page)
      and sheet.is_over(upper.area, label.area)
      and gap <= sheet.ems(1.0)
      and (gap_under is not some(least) or gap * 2.0 < least)
      and not has_words_between(sheet, upper, label)
  })
}

// What a label marks: the frame that it's at the top or the bottom of, or what it's close under, or
// else what's under it.
//
// The answer can change until the page's stories are gathered. An empty frame is in the way of a
// label once it's been removed, and a picture or a quote grows by what's attached to it. Removing a
// story changes neither of those.
pub fn marked_by(sheet: Sheet, label: Piece) -> List<Size> {
  if label.frame is none {
    over = marked_above(sheet, label)
    if not over.is_empty() { return over }
  }

  frames = sheet.find_all(frame => {
    label.frame == frame.box
      and min(label.area.top - frame.area.top, frame.area.bottom - label.area.bottom)
        <= sheet.near()
  })

  if frames.is_empty() { sheet.below(label.area) + frames_under(sheet, label) } else { frames }
}

fn frames_under(sheet: Sheet, label: Piece) -> List<Size> {
  sheet.find_all(frame => {
    frame.has_border
      and sheet.is_over(label.area, frame.area)
      and label.area.gap_down_to(frame.area) <= sheet.near()
  })
}

// A label and what it marks, as positions on their sheet.
pub data Label { at: Size, marked: List<Size> }

pub fn find(sheet: Sheet) -> List<Label> {
  sheet.find_all(is_label).map(at => Label { at, marked: marked_by(sheet, sheet.pieces[at]) })
}

// Whether it's a frame around most of its page, with body type in it.
fn may_be_page_border(sheet: Sheet, frame: Piece) -> Bool {
  frame.has_border
    and frame.area.shared_width(sheet.area) * frame.area.shared_height(sheet.area) * 2.0
      > sheet.area.size()
    and sheet.pieces.any(piece => {
      sheet.is_inside(piece, frame) and sheet.is_body_type(piece.style) and not is_label(piece)
    })
}

// The boxes of the frames that have a label, but may only be the page's border.
pub fn on_page_borders(sheet: Sheet, labels: [Label]) -> List<Size> {
  sheet
    .find_all(piece => may_be_page_border(sheet, piece))
    .filter(at => opens_with_label(sheet.pieces[at]) or labels.any(label => label.marked.has(at)))
    .map(at => sheet.pieces[at].box)
}
