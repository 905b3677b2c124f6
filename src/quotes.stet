// Tells pull quotes from headlines.
import unicode
import ./flow
import ./prose
import ./sheet { HeadlineDoubt, Piece, Sheet }

const quote_scale = 1.15
const max_attribution_words = 12

const title_links: List<Text> = [
  "a", "an", "and", "at", "for", "in", "of", "on", "the", "to", "with",
]

const speech_verbs: List<Text> = ["added", "adds", "asked", "asks", "said", "says", "tells", "told"]

// Such as "— Mayor Ann Lee".
fn is_attribution(text: Str) -> Bool {
  unicode.trim(text).chars.first() is some('—' | '–' | '-')
    and not prose.starts_in_lower_case(unicode.trim_where(text, c => not unicode.is_letter(c)))
    and not prose.ends_sentence(text)
    and text.words().count() <= max_attribution_words
    and text.chars.list().count(prose.is_double_quote) % 2 == 0
}

// What an attribution has between its dash and any comma.
fn name_in(attribution: Str) -> Str {
  unicode.trim_where(attribution.cut(',').0, c => not unicode.is_letter(c))
}

// Whether an attribution only names someone, as "— Town clerk Ann Lee", "— Ann Lee, a farmer" and
// "— The mayor" do.
fn only_names(attribution: Str) -> Bool {
  match unicode.words(name_in(attribution)) {
    [_] => not attribution.has(',')
    ["The" | "A" | "An", _] => true
    [.., first, last] => prose.is_capitalized(first) and prose.is_capitalized(last)
    [] => false
  }
}

// Such as "— Jo Park Jr.". A single word, as in "— Yes.", may be a sentence.
fn is_name_with_period(text: Str) -> Bool {
  bare = unicode.trim(text).strip_suffix(".") else return false
  is_attribution(bare) and only_names(bare) and unicode.words(name_in(bare)).size > 1
}

// In body type, a line that opens with a dash may be an item of the story's own.
fn gives_speaker(sheet: Sheet, piece: Piece) -> Bool {
  if piece.is_editors_headline { return false }
  is_name_with_period(piece.text)
    or is_attribution(piece.text)
      and (only_names(piece.text) or not sheet.is_body_type(piece.style))
}

fn without_attribution(text: Str) -> Text {
  lines = text.lines()
  end = lines.find_last_where(line => is_attribution(line)) else return text
  if end > 0 and is_attribution(lines[end..].join(" ")) { lines[..end].join("\n") } else { text }
}

// Returns what a quote says, and the name that signs it, which is empty if there's none.
pub fn split_off_name(text: Str) -> (Text, Text) {
  bare = without_attribution(text)
  attribution = text.lines()[bare.lines().size..].join("\n")
  if only_names(attribution) { (bare, name_in(attribution)) } else { (text, "") }
}

// Hyphens are dropped, since the two copies of a quote break in different places.
fn without_hyphens(text: Str) -> Text {
  var closed = text.lines().map(line => unicode.trim(line)).join("\n")
  for hyphen in ["-", "\u{2010}", "\u{ad}"] {
    closed = closed.replace("{hyphen}\n", "").replace(hyphen, "")
  }

  closed
}

fn phrase(text: Str) -> Text { " {prose.key_words(without_hyphens(text)).join(" ")} " }

// Whether it looks like an excerpt, which is a sign of a quote, but isn't enough to remove one.
// Each stretch between quotation marks or ellipses has to be there, apart from punctuation. Outside
// the marks, as in "Lee said", the words only have to be there somewhere.
fn resembles(quote: Str, story: Str) -> Bool {
  said = phrase(story)
  text = without_attribution(quote).replace(". . .", "…").replace("...", "…")
  parts = unicode.split_where(text, prose.is_double_quote)
  for at, part in parts {
    is_found = if parts.size >= 3 and at % 2 == 0 {
      phrase(part).words().all(word => word is "said" | "says" or said.contains(" {word} "))
    } else {
      part.split_text("…")
        .map(stretch => phrase(stretch))
        .all(words => words.is_blank() or said.contains(words))
    }

    if not is_found { return false }
  }

  true
}

fn is_display_text(sheet: Sheet, piece: Piece) -> Bool {
  piece.role is :headline | :subhead | :body
    and piece.needs_story()
    and piece.style.size >= sheet.ems(quote_scale)
    and piece.text.words().count() >= 3
    and not piece.has_news_marks()
}

fn without_outer_marks(text: Str) -> Str {
  unicode.trim_where(text, c => c.is_space() or prose.is_double_quote(c) or prose.is_apostrophe(c))
}

fn ends_with_period(text: Str) -> Bool { without_outer_marks(text).ends_with(".") }

// After a capitalized word or one like "a.m.", a period may only mark an abbreviation.
fn ends_with_full_stop(text: Str) -> Bool {
  closed = without_hyphens(text)
  before = without_outer_marks(closed).strip_suffix(".") else return false
  (_, word) = unicode.split_suffix_where(without_outer_marks(before), c => {
    unicode.is_letter(c) or prose.is_apostrophe(c) or c == '.'
  })

  is_dotted = word.has('.') and word.split('.').all(part => part.char_count() == 1)
  word.ends_with(".") or not (prose.is_capitalized(word) or is_dotted)
}

// Whether the first words in quotation marks are a title or a nickname, and not speech. With a
// title's capitals they may end in a mark, as “Oklahoma!” does.
fn quotes_a_title(text: Str) -> Bool {
  [before, quoted, after, ..] = unicode.split_where(text, prose.is_double_quote) else return false
  words = unicode.words(quoted)
  has_title_case = words.all(word => not prose.starts_in_lower_case(word) or title_links.has(word))
    and (words.size == 1 or not prose.is_in_capitals(quoted))
  is_punctuated = [",", ".", "!", "?", "…"].any(mark => quoted.ends_with(mark))
  has_speaker =
    is_attribution(after) or prose.key_words("{before} {after}").any(word => speech_verbs.has(word))
  if has_title_case { return not (is_punctuated and has_speaker) }

  goes_on = prose.starts_in_lower_case(after) or prose.is_in_capitals(text)
  goes_on and not is_punctuated and not has_speaker
}

// Such as “Annie” opens Friday.
fn opens_with_title(text: Str) -> Bool {
  unicode.split_where(text, prose.is_double_quote) is [before, _, after, ..]
    and before.is_blank()
    and not prose.key_words(after).is_empty()
    and quotes_a_title(text)
}

// Puts speech that opens with a single mark in double ones. An apostrophe only closes it after
// punctuation, or as the last mark, so that the one in "the farmers’ market" doesn't.
pub fn with_double_marks(text: Str) -> Text {
  if unicode.trim(text).chars.first() is not some('‘' | '\'') { return text }

  chars = text.char_list()
  var doubled = "", is_inside = false
  for at, c in chars {
    before = chars.get(at - 1) else ' '
    opens = not is_inside and c is '‘' | '\'' and before.is_space()
    closes = is_inside
      and ends_word(chars, at)
      and (before is ',' | '.' | '!' | '?' | '…' or not has_closing_mark(chars[at + 1..]))
    doubled.push_char(if opens { '“' } else if closes { '”' } else { c })
    if opens or closes { is_inside = opens }
  }

  if is_inside or opens_with_title(doubled) { text } else { doubled }
}

fn ends_word(chars: [Char], at: Size) -> Bool {
  prose.is_apostrophe(chars[at])
    and not (chars.get(at + 1) is some(next) and unicode.is_letter(next))
}

fn has_closing_mark(chars: [Char]) -> Bool {
  for at in 0..chars.size {
    if ends_word(chars, at) { return true }
  }

  false
}

// A headline may be a quotation too, but then it's in bold, and it isn't a sentence.
fn is_marked_as_quote(piece: Piece, splits_sentence: Bool) -> Bool {
  if without_attribution(piece.text) != piece.text { return true }
  has_headline_type = piece.style.is_bold and not piece.style.is_italic
  unicode.trim(piece.text).chars.first() is some(c)
    and prose.is_double_quote(c)
    and (ends_with_period(piece.text) or splits_sentence or not has_headline_type)
}

fn reads_as_excerpt(sheet: Sheet, piece: Piece, splits_sentence: Bool) -> Bool {
  word_count = piece.text.words().count()
  if word_count >= 5 and piece.role is :headline {
    if ends_with_period(piece.text) or splits_sentence and not piece.text.has(':') { return true }
  }

  word_count >= 8 and resembles(piece.text, text_besides(sheet, piece))
}

// Whether the byline of some text under a quote only carries on the story that's `over` the quote.
// Under that story's headline, the text before it is in the column on the left.
fn resumes_story(sheet: Sheet, text: Piece, over: [Size]) -> Bool {
  not over.is_empty() and over.all(at => {
    upper = sheet.pieces[at]
    text.runs_on_from(upper)
      or upper.role is :headline and sheet.pieces.any(left => {
        text.runs_on_from(left)
          and sheet.is_over(upper.area, left.area)
          and sheet.is_left_of(left.area, text.area)
          and left.area.gap_to(text.area) <= sheet.near()
      })
  })
}

// Mistaking a headline for a quote would run two stories together, so it takes more than big type.
fn is_pull_quote(sheet: Sheet, piece: Piece) -> Bool {
  if not is_display_text(sheet, piece) { return false }

  over = sheet.above(piece.area).filter(at => sheet.pieces[at].needs_story())
  under = sheet.below(piece.area)
    .map(at => sheet.pieces[at])
    .filter(other => other.needs_story() and not gives_speaker(sheet, other))
  opens_story = under.any(other => {
    other.continued_from is not none
      or other.byline is not none and not resumes_story(sheet, other, over)
  })

  if opens_story { return false }

  // Only the first column tells, since a story's other columns may start anywhere in a sentence.
  splits_sentence = under.min_by(other => other.area.left) is some(first)
    and first.role is :body | :byline
    and prose.starts_in_lower_case(first.opening())
  neighbors = over + sheet.text_around(piece)
  is_set_in_text = neighbors.any(at => {
    sheet.pieces[at].role is :body and sheet.pieces[at].style.size < sheet.ems(quote_scale)
  })

  if not is_marked_as_quote(piece, splits_sentence) {
    return is_set_in_text and reads_as_excerpt(sheet, piece, splits_sentence)
  }

  // At the top of a story, it's the headline, or a first paragraph in larger type.
  is_set_in_text or under.is_empty() or piece.role is :headline and not over.is_empty()
}

fn text_besides(sheet: Sheet, piece: Piece) -> Text {
  sheet.pieces
    .filter(other => other.role is :body and other.box != piece.box)
    .map(other => other.text)
    .join("\n")
}

// The first column under a piece, past what may stand between a headline of that size and its text.
fn text_under(sheet: Sheet, piece: Piece, size: F64) -> Piece? {
  decreases sheet.count_below(piece.area.top)

  under = sheet.below_within(piece.area, sheet.reach_below(piece))
    .map(at => sheet.pieces[at])
    .filter(other => other.needs_story())
    .sorted_by(other => other.area.left)
  first = try under.first()
  is_between = first.role is :photograph | :byline | :subhead
    or first.role is :headline and first.style.size < size
  if is_between and text_under(sheet, first, size) is some(text) { return text }
  try under.first_where(other => other.role is :body)
}

// A last line with no word in lower case may be a signature.
fn breaks_off(piece: Piece) -> Bool {
  piece.role is :body
    and piece.continues_on is none
    and not (prose.ends_sentence(piece.text) or ends_with_period(piece.text))
    and unicode.trim(piece.text).lines().last() is some(line)
    and unicode.words(line).any(prose.starts_in_lower_case)
}

// A capital doesn't tell by itself, since the sentence above may go on with a name.
fn has_new_sentence_under(sheet: Sheet, piece: Piece, text: Piece) -> Bool {
  over = sheet.above(piece.area)
  runs_on = not over.is_empty() and over.all(at => breaks_off(sheet.pieces[at]))
  not prose.starts_in_lower_case(text.text) and (flow.is_indented(text.text) or not runs_on)
}

// The box that a pull quote could be the headline of, if nothing on its page rules that out.
fn may_head(sheet: Sheet, quote: Piece) -> Size? {
  is_sure = quote.role is :body
    or ends_with_full_stop(quote.text)
    or without_attribution(quote.text) != quote.text
    or is_marked_as_quote(quote, false) and not opens_with_title(quote.text)
  if is_sure { return none }

  text = try text_under(sheet, quote, quote.style.size)
  if has_new_sentence_under(sheet, quote, text) { text.box } else { none }
}

fn is_quote_in_double_marks(sheet: Sheet, piece: Piece) -> Bool {
  if not is_display_text(sheet, piece) { return false }
  text = with_double_marks(piece.text)
  text != piece.text and is_pull_quote(sheet, Piece { ..piece, text })
}

fn doubt_about(sheet: Sheet, quote: Piece) -> HeadlineDoubt? {
  if is_pull_quote(sheet, quote) {
    return HeadlineDoubt { may_head: try may_head(sheet, quote) }
  }

  // Directly under a larger headline, the text that follows it already has one.
  is_under_headline = sheet.above(quote.area).any(at => {
    sheet.pieces[at].is_kept_as(:headline) and sheet.pieces[at].style.size > quote.style.size
  })

  HeadlineDoubt {
    may_head: if is_under_headline { none } else { may_head(sheet, quote) },
    has_only_single_marks: true,
  }
}

// Settles it for a quote that may head the text under it. `paragraph` is the first of that text,
// and `elsewhere` is the rest of the story that the quote would be in.
pub fn is_headline(text: Str, paragraph: Str, elsewhere: Str) -> Bool {
  // The words around a title are no speaker's, so they have to be repeated in order too.
  words = if quotes_a_title(text) {
    unicode.split_where(text, prose.is_double_quote).join("")
  } else {
    copy text
  }

  (ends_with_period(text) or quotes_a_title(text) or resembles(text, paragraph))
    and not resembles(words, elsewhere)
}

// `false_quotes` has the boxes that are known not to be quotes.
pub fn find(edit sheet: Sheet, false_quotes: Set<Size>) {
  claim sheet.pieces.size == old sheet.pieces.size
  claim every at, piece in sheet.pieces {
    piece.headline_doubt == (old sheet).pieces[at].headline_doubt
      or not false_quotes.has((old sheet).pieces[at].box)
  }

  found = sheet
    .find_all(piece => {
      not false_quotes.has(piece.box)
        and (is_pull_quote(sheet, piece) or is_quote_in_double_marks(sheet, piece))
    })
    .map(at => (at, doubt_about(sheet, sheet.pieces[at])))
  for (at, doubt) in found {
    if sheet.pieces[at].role is :attribution { continue }
    sheet.pieces[at].role = :quote
    sheet.pieces[at].headline_doubt = doubt
    for under in sheet.below(sheet.pieces[at].area) {
      speaker = sheet.pieces[under]
      if speaker.needs_story() and gives_speaker(sheet, speaker) {
        sheet.pieces[under].role = :attribution
        sheet.attach(under, at)
      }
    }
  }
}
