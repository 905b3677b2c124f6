// Removes what's printed on a page whatever the news is: the nameplate, folios and section names.
import unicode
import ./captions
import ./export { Issue }
import ./prose
import ./sheet { Piece, Sheet }

const margin_share = 0.06
const max_folio_words = 20

const weekdays: List<Text> = [
  "monday", "tuesday", "wednesday", "thursday", "friday", "saturday", "sunday",
]

const section_names: List<Text> = [
  "business",
  "classifieds",
  "community",
  "editorial",
  "letters",
  "letters to the editor",
  "lifestyle",
  "living",
  "local",
  "local news",
  "obituaries",
  "opinion",
  "schools",
  "sports",
]

// Spaces around each word let a phrase be found with `contains`.
fn phrase(text: Str) -> Text { " {prose.key_words(text).join(" ")} " }

fn without_numbers(text: Str) -> List<Text> {
  prose.key_words(text).filter(word => not word.bytes.any(c => c.is_digit()))
}

fn is_small_line(piece: Piece) -> Bool {
  (piece.is_kept_as(:body) or piece.is_kept_as(:subhead))
    and piece.continues_on is none
    and piece.text.lines().size <= 2
    and piece.text.words().count() <= max_folio_words
}

fn is_in_margin(issue: Issue, sheet: Sheet, piece: Piece) -> Bool {
  height = issue.pages[sheet.page].area.height()
  piece.area.bottom <= height * margin_share or piece.area.top >= height * (1.0 - margin_share)
}

fn paper_name(issue: Issue) -> Text { phrase(issue.paper).trim_prefix(" the ").trim() }

fn is_nameplate(issue: Issue, piece: Piece) -> Bool {
  piece.is_kept_as(:headline)
    and phrase(piece.text).trim_prefix(" the ").trim() == paper_name(issue)
}

// Whether a line says more than which paper, day and page it's on.
fn has_own_words(issue: Issue, words: [Text]) -> Bool {
  known = prose.key_words("the {issue.paper} {issue.date}")
  not words.has("page") and words.any(word => not known.has(word) and not weekdays.has(word))
}

fn is_line_of_column(sheet: Sheet, piece: Piece) -> Bool {
  unicode.words(piece.text).any(prose.starts_in_lower_case) and sheet.pieces.any(other => {
    other.box != piece.box
      and other.role is :body
      and other.style == piece.style
      and other.area.has_sides_of(piece.area, sheet.slack())
      and other.area.gap_to(piece.area) <= sheet.slack()
  })
}

// `running_lines` has the pages that each line in a margin is on.
fn is_folio(
  issue: Issue,
  sheet: Sheet,
  piece: Piece,
  running_lines: Map<List<Text>, Set<Size>>,
) -> Bool {
  if not is_small_line(piece) { return false }
  if prose.key_words(piece.text) is ["vol" | "volume", _, "no" | "number" | "issue", ..] {
    return true
  }

  if not is_in_margin(issue, sheet, piece) { return false }

  words = without_numbers(piece.text)
  if words is [] | ["page"] { return true }

  is_running = running_lines.get(words) is some(pages) and pages.size > 1
  names_issue = phrase(piece.text).contains(" {paper_name(issue)} ")
    or phrase(piece.text).contains(phrase(issue.date))
  if not is_running and not names_issue { return false }
  if not has_own_words(issue, words) { return true }

  // A credit may be on several pages, but a caption or a line of text only on one.
  if captions.is_under_picture(sheet, piece) {
    is_running and not captions.reads_as_credit(piece.text)
  } else {
    is_running or not is_line_of_column(sheet, piece)
  }
}

// "SCHOOLS" may be the cue over a continuation's deck, and then the story can't be joined without
// it.
fn is_jump_cue(issue: Issue, sheets: [Sheet], sheet: Sheet, name: Piece) -> Bool {
  page = issue.key_of_page(sheet.page)
  cue = prose.key_words(name.text)
  heads_continuation = sheet.below(name.area).any(deck => {
    sheet.below(sheet.pieces[deck].area).any(at => {
      sheet.pieces[at].continued_from is some(notice) and notice.cue.is_empty()
    })
  })

  heads_continuation and sheets.any(other => other.pieces.any(piece => {
    piece.continues_on is some(onward)
      and onward.form is not :short
      and onward.notice.page == page
      and onward.notice.cue == cue
  }))
}

// With text directly under it, as "Obituaries" may have, it's that text's headline. Lower on the
// page, it may also be the kicker or the first line of a headline that's no smaller.
fn is_section_name(issue: Issue, sheet: Sheet, piece: Piece) -> Bool {
  is_named = piece.is_kept_as(:headline)
    and piece.continued_from is none
    and section_names.has(prose.key_words(piece.text).join(" "))
  if not is_named { return false }

  under = sheet.below(piece.area).map(at => sheet.pieces[at])
  if piece.area.top <= issue.pages[sheet.page].area.height() * margin_share * 2.0 {
    return under.all(other => other.role is :headline | :photograph)
  }

  not under.is_empty()
    and under.all(other => other.role is :headline and other.style.size < piece.style.size)
}

pub fn remove(issue: Issue, edit sheets: [Sheet]) {
  var running_lines = Map<List<Text>, Set<Size>>()
  for sheet in sheets {
    for piece in sheet.pieces {
      if is_small_line(piece) and is_in_margin(issue, sheet, piece) {
        _ = running_lines.get_or_insert(without_numbers(piece.text), Set()).add(sheet.page)
      }
    }
  }

  for page in 0..sheets.size {
    sheet = sheets[page]
    found = sheet.find_all(piece => {
      is_nameplate(issue, piece)
        or is_folio(issue, sheet, piece, running_lines)
        or is_section_name(issue, sheet, piece) and not is_jump_cue(issue, sheets, sheet, piece)
    })

    for at in found { sheets[page].pieces[at].left_out = :furniture }
  }
}
