// Tells what each box is for from its type and its words.
import ./box_notices
import ./bylines { Byline }
import ./export { Issue, PageBox, Style }
import ./hindsight { Hindsight }
import ./ledger { Reason }
import ./prose
import ./sheet { Piece, Role, Sheet, body_style }

const headline_scale = 1.25
const max_byline_scale = 1.5
const max_headline_words = 30
const max_subhead_words = 10

fn text_role(text: Str, style: Style, body: Style) -> Role {
  word_count = text.words().count()
  if style.size >= body.size * headline_scale and word_count <= max_headline_words {
    return :headline
  }

  stands_out = style.is_bold or style.size > body.size * 1.1 or prose.is_in_capitals(text)
  is_label = word_count <= max_subhead_words
    and not prose.ends_sentence(text)
    and not prose.starts_in_lower_case(text)
    and not text.trim().ends_with("-")
  if stands_out and is_label { :subhead } else { :body }
}

fn role_of(piece: Piece, body: Style) -> Role {
  match (piece.text.is_blank(), piece.byline is not none) {
    (true, true) => :byline
    (true, false) => :notice
    (false, true) => :body
    (false, false) => text_role(piece.text, piece.style, body)
  }
}

fn reason_to_ignore(issue: Issue, box: PageBox) -> Reason? {
  page = issue.pages[box.page].area
  if box.area.shared_width(page) < 0.0 or box.area.shared_height(page) < 0.0 { return :off_page }
  if box.picture is none and box.text.is_empty() { return :empty }
  none
}

// Takes off the lines that are known by their own words: its full notices and its byline.
fn read_piece(issue: Issue, at: Size, sheet: Sheet, known: Hindsight) -> Piece {
  box = issue.boxes[at]
  var piece = Piece {
    box: at,
    leader: at,
    role: if box.picture is none { :body } else { :photograph },
    area: box.area,
    text: box.text,
    style: box.style,
    has_border: box.has_border,
    left_out: reason_to_ignore(issue, box),
  }

  if piece.role is :photograph { return piece }

  box_notices.take_full(issue, edit piece)
  if box.style.size < sheet.ems(max_byline_scale)
      and not known.false_bylines.has(at)
      and bylines.split_off(piece.text) is some((lines, rest)) {
    piece.byline = Byline { lines, may_be_text: sheet.is_body_type(box.style) }
    piece.text = rest
  }

  piece
}

// Whether it takes none of the known index lines for a notice.
spec fn heeds(sheet: Sheet, index_lines: Set<Size>) -> Bool {
  every piece in sheet.pieces {
    not (piece.has_short_notice() and index_lines.has(piece.box))
  }
}

// The keys of the pages that each continued-from notice leads from and to.
fn jumps_in(issue: Issue, sheets: [Sheet]) -> Set<(Text, Text)> {
  var jumps = Set<(Text, Text)>()
  for sheet in sheets {
    for piece in sheet.pieces {
      notice = piece.continued_from else continue
      _ = jumps.add((notice.page, issue.key_of_page(sheet.page)))
    }
  }

  jumps
}

// Takes off the short notices and cue lines, and then gives each text its role by what's left. A
// short notice needs one of the `jumps` to the page that it names. Whether that continuation fits
// is only known later.
fn read_texts(issue: Issue, edit sheet: Sheet, jumps: Set<(Text, Text)>, known: Hindsight) {
  proved require heeds(sheet, known.index_lines)
  claim heeds(sheet, known.index_lines)

  here = issue.key_of_page(sheet.page)
  for edit piece in sheet.pieces {
    if piece.role is :photograph { continue }
    box = piece.box
    box_notices.take_doubtful(
      issue,
      edit piece,
      is_cued: _ => known.cue_lines.has(box),
      counts: short => not known.index_lines.has(box) and jumps.has((here, short.notice.page)),
    )

    piece.role = role_of(piece, sheet.body)
  }
}

// A small headline may be worded like a byline, as "By The Numbers" and "Library Hires New Staff"
// are. But an author isn't named under the end of a story, and a job's title needs a name over it.
fn is_headline_after_all(sheet: Sheet, piece: Piece) -> Bool {
  byline = piece.byline else return false
  if piece.style.size < sheet.ems(headline_scale) { return false }

  over = sheet.above(piece.area).map(at => sheet.pieces[at])
  if not byline.has_name() { return over.all(upper => upper.role is not :byline) }
  not over.is_empty()
    and over.all(upper => upper.role is :notice or sheet.is_body_type(upper.style))
}

fn restore_headlines(edit sheet: Sheet) {
  for at in sheet.find_all(piece => is_headline_after_all(sheet, piece)) {
    edit piece = sheet.pieces[at]
    piece.put_byline_back()
    piece.role = role_of(piece, sheet.body)
  }
}

// A job's title that's directly under a byline is part of it, though it has a box of its own.
fn confirm_job_titles(edit sheet: Sheet) {
  titles = sheet.find_all(piece => {
    piece.byline is some(byline)
      and byline.may_be_text
      and not byline.has_name()
      and sheet.above(piece.area).any(at => sheet.pieces[at].role is :byline)
  })

  for at in titles {
    if edit sheet.pieces[at].byline is some(title) { title.may_be_text = false }
  }
}

fn find_frames(edit sheet: Sheet) {
  bordered = sheet.find_all(piece => piece.has_border)
  for at in 0..sheet.pieces.size {
    area = sheet.pieces[at].area
    around = bordered.filter(other => {
      frame = sheet.pieces[other].area
      other != at and frame.size() >= area.size() and frame.contains(area, sheet.slack() / 2.0)
    })

    if around.min_by(other => sheet.pieces[other].area.size()) is some(smallest) {
      sheet.pieces[at].frame = sheet.pieces[smallest].box
    }
  }
}

// Returns a sheet for each page. Their pieces, one after another, are in the order of the boxes.
pub fn read_sheets(issue: Issue, known: Hindsight) -> List<Sheet> {
  claim every sheet in result {
    heeds(sheet, known.index_lines) and every piece in sheet.pieces {
      piece.box < issue.boxes.size and piece.headline_doubt is none
    }
  }

  body = body_style(issue)
  var sheets = List.filled_by(issue.pages.size, page => Sheet {
    page,
    area: issue.pages[page].area,
    body,
    pieces: [],
  })

  for at, box in issue.boxes {
    piece = read_piece(issue, at, sheets[box.page], known)
    sheets[box.page].pieces.push(piece)
  }

  jumps = jumps_in(issue, sheets)
  for edit sheet in sheets {
    read_texts(issue, edit sheet, jumps, known)
    restore_headlines(edit sheet)
    confirm_job_titles(edit sheet)
    find_frames(edit sheet)
  }

  sheets
}
