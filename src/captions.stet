// Ties each caption and credit to its photograph. From then on they're one piece on the page.
import ./export { Style }
import ./prose
import ./sales
import ./sheet { Piece, Sheet }

const max_caption_words = 120
const max_credit_words = 10

fn caption_gap(sheet: Sheet) -> F64 { sheet.ems(1.5) }

// Such as "Staff photo by Ann Lee" or "Submitted photo".
fn is_credit(text: Str) -> Bool {
  words = prose.key_words(text)
  words.size <= max_credit_words
    and words.first_items(3).any(word => word is "photo" | "photos" | "photograph")
    and (words.size <= 3 or words.has("by") or not prose.ends_sentence(text))
}

fn could_be_caption(piece: Piece) -> Bool {
  (piece.is_kept_as(:body) or piece.is_kept_as(:subhead))
    and not piece.has_news_marks()
    and (is_credit(piece.text) or not prose.starts_in_lower_case(piece.text))
    and piece.text.words().count() <= max_caption_words
}

// Type that's only larger than the body's is for a story that matters, and not for a caption.
fn has_caption_type(sheet: Sheet, piece: Piece) -> Bool {
  is_enlarged = piece.style.size > sheet.body.size
    and sheet.is_body_type(Style { ..piece.style, size: sheet.body.size })
  is_credit(piece.text) or not (sheet.is_body_type(piece.style) or is_enlarged)
}

fn column_width(sheet: Sheet) -> F64? {
  columns = sheet.pieces.filter(piece => piece.role is :body)
  (try columns.max_by(piece => piece.area.height())).area.width()
}

// A caption in body type is known by running the whole width of a picture of several columns.
fn spans_picture(sheet: Sheet, piece: Piece, photograph: Piece) -> Bool {
  piece.area.has_sides_of(photograph.area, sheet.slack())
    and column_width(sheet) is some(width)
    and piece.area.width() > width * 1.5
    and prose.ends_sentence(piece.text)
    and piece.text.trim_start() == piece.text
}

// A border between them parts them, unless it's just the picture's own, or the caption's.
fn is_parted_from(sheet: Sheet, piece: Piece, other: Piece) -> Bool {
  if piece.frame == other.box or other.frame == piece.box { return false }
  if piece.has_border and sales.is_sales_copy(piece.text) and not other.has_border { return true }
  piece.frame != other.frame and not sheet.pieces.any(frame => {
    other.frame == frame.box
      and frame.frame == piece.frame
      and other.area.contains(frame.area, sheet.slack())
  })
}

// `figures` has, for each piece, a photograph that it's known to go with.
fn parts_above(sheet: Sheet, figures: [Size?], piece: Piece) -> List<Size> {
  // The lowest piece doesn't hide the others, since pictures may overlap.
  sheet.find_all(upper => sheet.is_over(upper.area, piece.area)).filter(at => {
    upper = sheet.pieces[at]
    if figures[at] is none or upper.area.gap_down_to(piece.area) > caption_gap(sheet) {
      return false
    }

    if is_parted_from(sheet, piece, upper) { return false }
    if upper.role is :photograph {
      return has_caption_type(sheet, piece) or spans_picture(sheet, piece, upper)
    }

    // A caption may have a credit over or under it, a title over it, or a second paragraph.
    has_caption_type(sheet, piece)
      and (is_credit(piece.text)
        or is_credit(upper.text)
        or upper.role is :subhead
        or upper.style == piece.style)
  })
}

// Whether the text is on the picture, or runs along one of its sides.
fn borders_on(sheet: Sheet, piece: Piece, photograph: Piece) -> Bool {
  across = piece.area.shared_width(photograph.area)
  down = piece.area.shared_height(photograph.area)
  is_beside = across >= -caption_gap(sheet) and down >= piece.area.height() - sheet.slack()
  is_on_top = down >= -caption_gap(sheet) and across >= piece.area.width() - sheet.slack()
  has_own_headline = sheet.above(piece.area).any(at => {
    upper = sheet.pieces[at]
    upper.role is :headline | :byline and not sheet.share_a_column(upper.area, photograph.area)
  })

  (is_beside or is_on_top) and not has_own_headline and not is_parted_from(sheet, piece, photograph)
}

// Makes one figure of a caption and all that it's next to, which may be several photographs.
fn tie(edit figures: [Size?], caption: Size, parts: [Size]) {
  tied = parts.map(at => figures[at])
  figure = tied.first() else return
  for edit each in figures {
    if tied.has(each) { each = figure }
  }

  figures[caption] = figure
}

pub fn attach(edit sheet: Sheet) {
  photographs = sheet.find_all(piece => piece.is_kept_as(:photograph))
  var figures = List<Size?>.filled(sheet.pieces.size, none)
  for at in photographs { figures[at] = at }

  texts = sheet.from_the_top(could_be_caption)
  for at in texts {
    parts = parts_above(sheet, figures, sheet.pieces[at])
    tie(edit figures, at, parts)
  }

  // Other places only count for a photograph that has no caption under it.
  captioned = texts.filter(at => not is_credit(sheet.pieces[at].text)).map(at => figures[at])
  bare = photographs.filter(at => not captioned.has(figures[at]))
  for at in texts {
    piece = sheet.pieces[at]
    if figures[at] is not none or not has_caption_type(sheet, piece) { continue }
    candidates = if is_credit(piece.text) { photographs } else { bare }
    tie(edit figures, at, candidates.filter(other => borders_on(sheet, piece, sheet.pieces[other])))
  }

  for at, figure in figures {
    leader = figure else continue
    if sheet.pieces[at].role is not :photograph {
      sheet.pieces[at].role = if is_credit(sheet.pieces[at].text) { :credit } else { :caption }
    }

    sheet.attach(at, leader)
  }
}
