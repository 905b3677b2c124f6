// Ties each caption and credit to its photograph. From then on they're one piece on the page.
import unicode
import ./export { Style }
import ./flow
import ./geometry { Area }
import ./prose
import ./sales
import ./sheet { Piece, Sheet }
import ./words { first_word }

const max_caption_words = 120
const max_credit_words = 10
const max_title_words = 10
const credit_scale = 0.75

fn caption_gap(sheet: Sheet) -> F64 { sheet.ems(1.5) }

// Such as "Staff photo by Ann Lee" or "Submitted photo".
fn names_photo(text: Str) -> Bool {
  words = prose.key_words(text)
  words.size <= max_credit_words
    and words.first_items(3).any(word => word is "photo" | "photos" | "photograph")
    and (words.size <= 3 or words.has("by") or not prose.ends_sentence(text))
}

// Such as "Ann Lee/The Courier", "Associated Press" or "Courtesy of the Lee family".
fn names_source(text: Str) -> Bool {
  if text.cut('/') is (name, some(_)) {
    words = unicode.words(name)
    return words.size >= 2 and words.all(prose.is_capitalized)
  }

  prose.key_words(text) is ["courtesy", "of", ..] | [.., "associated", "press"]
}

pub fn reads_as_credit(text: Str) -> Bool { names_photo(text) or names_source(text) }

// A credit may have been read as a byline.
fn is_credit(sheet: Sheet, piece: Piece) -> Bool {
  line = piece.byline.map(byline => byline.on_one_line())
  text = line else piece.text
  if names_photo(text) { return true }
  if text.words().count() > max_credit_words or prose.ends_sentence(text) { return false }

  is_small_name = piece.style.size <= sheet.ems(credit_scale)
    and unicode.words(text).last() is some(word)
    and prose.is_capitalized(word)
  is_small_name or names_source(text) or names_author(sheet, piece)
}

// A caption may end with a line such as "GEESE, Page 2" or "the pond (Continued on page 2)", which
// mustn't part it from its picture.
fn is_marked_as_story(sheet: Sheet, piece: Piece) -> Bool {
  if piece.byline is not none or piece.continued_from is not none { return true }
  onward = piece.continues_on else return false
  may_end_caption = match onward.form {
    :short => true
    :run_in => not flow.is_indented(piece.text)
    :full => prose.ends_sentence(piece.text) and not flow.is_indented(piece.text)
  }

  sheet.is_body_type(piece.style) or not may_end_caption
}

// The names of a team or a class may run to any length.
fn is_short_text(piece: Piece) -> Bool {
  (piece.is_kept_as(:body) or piece.is_kept_as(:subhead))
    and (piece.text.words().count() <= max_caption_words
      or unicode.words(piece.text).count(prose.is_capitalized) * 2 > piece.text.words().count())
}

// A word such as "iPads" may begin a sentence.
fn starts_mid_sentence(text: Str) -> Bool {
  prose.starts_in_lower_case(text)
    and not first_word(unicode.trim(text)).chars.any(unicode.is_upper)
    and not names_photo(text)
}

fn has_same_font(a: Piece, b: Piece) -> Bool {
  a.style.font == b.style.font and a.style.size == b.style.size
}

// Whether a caption could break off just over it, or in the column on its left.
fn has_earlier_part(sheet: Sheet, piece: Piece) -> Bool {
  has_caption_type(sheet, piece) and sheet.pieces.any(other => {
    if not has_same_font(other, piece) or not is_short_text(other) { return false }
    is_on_left = other.area.left < piece.area.left
      and (other.area.top - piece.area.top).abs() <= sheet.slack()
      and sheet.pieces.any(
        upper => is_close_under(sheet, piece, upper) and is_close_under(sheet, other, upper)
      )
    (is_on_left or is_close_under(sheet, piece, other)) and not prose.ends_sentence(other.text)
  })
}

// Whether it's a byline with a name, in type that's too large to be a sure credit.
fn names_author(sheet: Sheet, piece: Piece) -> Bool {
  piece.byline is some(byline) and byline.has_name() and piece.style.size > sheet.ems(credit_scale)
}

// Whether a line such as "By Ann Lee" or "The Library Staff" could be a picture's, and no story's.
fn is_doubtful_byline(sheet: Sheet, piece: Piece) -> Bool {
  if not piece.is_kept_as(:byline) or not has_caption_type(sheet, piece) { return false }
  if piece.continued_from is not none or piece.continues_on is not none { return false }

  heads_story = sheet.below(piece.area).map(at => sheet.pieces[at]).any(under => {
    under.role is :byline | :photograph
      or under.role is :body | :subhead and under.style.size >= sheet.body.size
  })

  if not heads_story or piece.style.size <= sheet.ems(credit_scale) { return true }

  not names_author(sheet, piece) and sheet.above(piece.area).all(at => {
    upper = sheet.pieces[at]
    upper.role is :photograph
      or is_credit(sheet, upper) and not names_author(sheet, upper)
      or is_short_text(upper) and has_same_font(upper, piece)
  })
}

fn could_be_caption(sheet: Sheet, piece: Piece) -> Bool {
  is_doubtful_byline(sheet, piece)
    or is_short_text(piece)
      and not is_marked_as_story(sheet, piece)
      and (not starts_mid_sentence(piece.text) or has_earlier_part(sheet, piece))
}

// Type that's only larger than the body's is for a story that matters, and not for a caption.
fn has_caption_type(sheet: Sheet, piece: Piece) -> Bool {
  is_enlarged = piece.style.size > sheet.body.size
    and sheet.is_body_type(Style { ..piece.style, size: sheet.body.size })
  names_photo(piece.text) or not (sheet.is_body_type(piece.style) or is_enlarged)
}

fn column_width(sheet: Sheet) -> F64? {
  columns = sheet.pieces.filter(piece => piece.role is :body)
  (try columns.max_by(piece => piece.area.height())).area.width()
}

// Only the first column tells, since the others may start anywhere in a sentence.
fn has_text_running_on(sheet: Sheet, piece: Piece) -> Bool {
  under = sheet.below(piece.area).map(at => sheet.pieces[at])
  under.min_by(other => other.area.left) is some(first)
    and first.is_kept_as(:body)
    and not has_caption_type(sheet, first)
    and first.byline is none
    and first.continued_from is none
    and not flow.is_indented(first.text)
}

// A caption in body type is known by running the whole width of a picture of several columns.
fn spans_picture(sheet: Sheet, piece: Piece, photograph: Piece) -> Bool {
  piece.area.has_sides_of(photograph.area, sheet.slack())
    and column_width(sheet) is some(width)
    and piece.area.width() > width * 1.5
    and piece.text.trim_start() == piece.text
    and (prose.ends_sentence(piece.text) or not has_text_running_on(sheet, piece))
}

// A border between them parts them, unless it's just the picture's own, or the caption's. So does
// the editor's headline, which may be smaller than the gap under a picture.
fn is_parted_from(sheet: Sheet, piece: Piece, other: Piece) -> Bool {
  has_headline_between = sheet.pieces.any(line => {
    line.is_editors_headline
      and sheet.is_over(other.area, line.area)
      and sheet.is_over(line.area, piece.area)
      and other.area.gap_down_to(piece.area) > line.area.height() / 2.0
  })

  if has_headline_between { return true }
  if piece.frame == other.box or other.frame == piece.box { return false }
  if piece.has_border and sales.is_sales_copy(piece.text) and not other.has_border { return true }
  piece.frame != other.frame and not sheet.pieces.any(frame => {
    other.frame == frame.box
      and frame.frame == piece.frame
      and other.area.contains(frame.area, sheet.slack())
  })
}

fn is_close_under(sheet: Sheet, piece: Piece, upper: Piece) -> Bool {
  sheet.is_over(upper.area, piece.area)
    and upper.area.gap_down_to(piece.area) <= caption_gap(sheet)
    and not is_parted_from(sheet, piece, upper)
}

// Whether it's where a caption or a credit would be: close under a picture, or under a box that is.
pub fn is_under_picture(sheet: Sheet, piece: Piece) -> Bool {
  sheet.pieces.any(upper => {
    is_close_under(sheet, piece, upper)
      and (upper.role is :photograph
        or sheet.pieces.any(
          picture => picture.role is :photograph and is_close_under(sheet, upper, picture)
        ))
  })
}

// Whether the text is the next part of a figure, if `upper` is in one.
fn carries_on(sheet: Sheet, piece: Piece, upper: Piece) -> Bool {
  if not is_close_under(sheet, piece, upper) { return false }
  if upper.role is :photograph {
    return has_caption_type(sheet, piece) or spans_picture(sheet, piece, upper)
  }

  // A caption may have a credit over or under it, a title or a bold opening over it, or a second
  // paragraph.
  has_caption_type(sheet, piece)
    and (is_credit(sheet, piece)
      or is_credit(sheet, upper)
      or upper.role is :subhead | :headline
      or upper.style == piece.style
      or upper.style.is_bold and has_same_font(upper, piece))
}

// The parts of figures that match. `figures` has, for each piece, a photograph that it's known to
// go with. The lowest part doesn't hide the others, since pictures may overlap.
fn parts_above(
  sheet: Sheet,
  figures: [Size?],
  piece: Piece,
  matches: fn(Piece) -> Bool,
) -> List<Size> {
  sheet
    .find_all(upper => sheet.is_over(upper.area, piece.area))
    .filter(at => figures[at] is not none and matches(sheet.pieces[at]))
}

fn could_be_title(sheet: Sheet, piece: Piece) -> Bool {
  piece.is_kept_as(:headline)
    and not piece.is_editors_headline
    and not is_marked_as_story(sheet, piece)
    and piece.text.words().count() <= max_title_words
}

// A column that wraps around a box overlaps it too, but runs on below it.
fn is_printed_over(sheet: Sheet, piece: Piece, other: Piece) -> Bool {
  sheet.overlap(piece.area, other.area)
    and (piece.area.bottom - other.area.bottom).abs() <= sheet.slack()
}

// Whether the picture's caption is under it, or under a credit there, with no story's text
// alongside.
fn has_caption_under(sheet: Sheet, upper: Piece, picture: Area) -> Bool {
  claim terminates
  decreases sheet.count_below(upper.area.top)

  under = sheet.below(upper.area).map(at => sheet.pieces[at])
  top = under.map(piece => piece.area.top).min() else return false
  first = under.filter(piece => piece.area.top <= top + sheet.slack())
  captions =
    first.filter(piece => could_be_caption(sheet, piece) and has_caption_type(sheet, piece))
  prove every piece in captions {
    sheet.count_below(piece.area.top) < sheet.count_below(upper.area.top)
  }

  first.all(
    piece => captions.any(other => other.box == piece.box or is_printed_over(sheet, piece, other))
  )
    and captions.any(piece => {
      carries_on(sheet, piece, upper)
        and sheet.share_a_column(piece.area, picture)
        and (not is_credit(sheet, piece) or has_caption_under(sheet, piece, picture))
    })
}

// What large type is tied to as a caption's title, or nothing if it's a headline.
fn parts_above_title(sheet: Sheet, figures: [Size?], title: Piece) -> List<Size> {
  parts = parts_above(sheet, figures, title, upper => is_close_under(sheet, title, upper))

  // Only a credit may come between. Under a caption, it's the next story's headline.
  if parts.any(
    at => sheet.pieces[at].role is not :photograph and not is_credit(sheet, sheet.pieces[at])
  ) {
    return []
  }

  // Pictures that share the caption count as one.
  var picture = sheet.pieces[parts.first() else return []].area
  for at, figure in figures {
    if sheet.pieces[at].role is :photograph and parts.any(part => figures[part] == figure) {
      picture = picture.union(sheet.pieces[at].area)
    }
  }

  fits = title.area.width() <= picture.width() + sheet.slack()
  if fits and has_caption_under(sheet, title, picture) { parts } else { [] }
}

// Whether the text is on the picture, or runs along one of its sides.
fn borders_on(sheet: Sheet, piece: Piece, photograph: Piece) -> Bool {
  across = piece.area.shared_width(photograph.area)
  down = piece.area.shared_height(photograph.area)
  is_beside = across >= -caption_gap(sheet) and down >= piece.area.height() - sheet.slack()
  is_on_top = down >= -caption_gap(sheet) and across >= piece.area.width() - sheet.slack()
  has_own_headline = sheet.above(piece.area).any(at => {
    upper = sheet.pieces[at]
    upper.role is :headline | :byline and not sheet.share_a_column(upper.area, photograph.area)
  })

  (is_beside or is_on_top) and not has_own_headline and not is_parted_from(sheet, piece, photograph)
}

// Makes one figure of a caption and all that it's next to, which may be several photographs.
fn tie(edit figures: [Size?], caption: Size, parts: [Size]) {
  tied = parts.map(at => figures[at])
  figure = tied.first() else return
  for edit each in figures {
    if tied.has(each) { each = figure }
  }

  figures[caption] = figure
}

// Returns, for each piece that's in a figure, the photograph that leads it.
fn find_figures(sheet: Sheet) -> List<Size?> {
  photographs = sheet.find_all(piece => piece.is_kept_as(:photograph))
  var figures = List<Size?>.filled(sheet.pieces.size, none)
  for at in photographs { figures[at] = at }

  texts_and_titles =
    sheet.from_the_top(piece => could_be_caption(sheet, piece) or could_be_title(sheet, piece))
  for at in texts_and_titles {
    piece = sheet.pieces[at]
    parts = if piece.role is :headline {
      parts_above_title(sheet, figures, piece)
    } else {
      parts_above(sheet, figures, piece, upper => carries_on(sheet, piece, upper))
    }

    tie(edit figures, at, parts)
  }

  // Other places only count for a photograph that has no caption under it.
  texts = texts_and_titles.filter(at => sheet.pieces[at].role is not :headline)
  captioned = texts.filter(at => not is_credit(sheet, sheet.pieces[at])).map(at => figures[at])
  bare = photographs.filter(at => not captioned.has(figures[at]))
  for at in texts {
    piece = sheet.pieces[at]
    if figures[at] is not none or not has_caption_type(sheet, piece) { continue }
    parts = if piece.role is :byline or starts_mid_sentence(piece.text) {
      parts_above(sheet, figures, piece, upper => carries_on(sheet, piece, upper))
    } else {
      candidates = if is_credit(sheet, piece) { photographs } else { bare }
      candidates.filter(other => borders_on(sheet, piece, sheet.pieces[other]))
    }

    tie(edit figures, at, parts)
  }

  figures
}

pub fn attach(edit sheet: Sheet) {
  // A short notice stays in its own box, where it may yet go back to being text.
  claim sheet.pieces.size == old sheet.pieces.size
  claim every at, piece in sheet.pieces {
    piece.has_short_notice() == (old sheet).pieces[at].has_short_notice()
  }

  for at, figure in find_figures(sheet) {
    leader = figure else continue
    sheet.pieces[at].role = match sheet.pieces[at].role {
      :photograph => :photograph
      :headline => :caption
      else => if is_credit(sheet, sheet.pieces[at]) { :credit } else { :caption }
    }

    sheet.pieces[at].put_byline_back()
    sheet.attach(at, leader)

    // A story only follows its leaders' notices.
    if not sheet.pieces[at].has_short_notice() and sheet.pieces[leader].continues_on is none {
      sheet.pieces[leader].continues_on = sheet.pieces[at].continues_on.take()
    }
  }
}
