// Reads the quotation marks and periods of large type.
import unicode
import ./excerpts
import ./prose
import ./signatures

const title_links: List<Text> = [
  "a", "an", "and", "at", "for", "in", "of", "on", "the", "to", "with",
]

const speech_verbs: List<Text> = ["added", "adds", "asked", "asks", "said", "says", "tells", "told"]

fn unquoted(text: Str) -> Str {
  unicode.trim_where(text, c => c.is_space() or prose.is_double_quote(c) or prose.is_apostrophe(c))
}

pub fn ends_with_period(text: Str) -> Bool { unquoted(text).ends_with(".") }

// After a capitalized word or one like "a.m.", a period may only mark an abbreviation.
pub fn ends_with_full_stop(text: Str) -> Bool {
  closed = excerpts.without_hyphens(text)
  before = unquoted(closed).strip_suffix(".") else return false
  (_, word) = unicode.split_suffix_where(unquoted(before), c => {
    unicode.is_letter(c) or prose.is_apostrophe(c) or c == '.'
  })

  is_dotted = word.has('.') and word.split('.').all(part => part.char_count() == 1)
  word.ends_with(".") or not (prose.is_capitalized(word) or is_dotted)
}

// Whether the first words in quotation marks are a title or a nickname, and not speech. With a
// title's capitals they may end in a mark, as “Oklahoma!” does.
pub fn quotes_a_title(text: Str) -> Bool {
  [before, quoted, after, ..] = unicode.split_where(text, prose.is_double_quote) else return false
  words = unicode.words(quoted)
  has_title_case = words.all(word => not prose.starts_in_lower_case(word) or title_links.has(word))
    and (words.size == 1 or not prose.is_in_capitals(quoted))
  is_punctuated = [",", ".", "!", "?", "…"].any(mark => quoted.ends_with(mark))
  has_speaker = signatures.is_attribution(after)
    or prose.key_words("{before} {after}").any(word => speech_verbs.has(word))
  if has_title_case { return not (is_punctuated and has_speaker) }

  goes_on = prose.starts_in_lower_case(after) or prose.is_in_capitals(text)
  goes_on and not is_punctuated and not has_speaker
}

// Such as “Annie” opens Friday.
pub fn opens_with_title(text: Str) -> Bool {
  unicode.split_where(text, prose.is_double_quote) is [before, _, after, ..]
    and before.is_blank()
    and not prose.key_words(after).is_empty()
    and quotes_a_title(text)
}

// Puts speech that opens with a single mark in double ones. An apostrophe only closes it after
// punctuation, or as the last mark, so that the one in "the farmers’ market" doesn't.
pub fn with_double_marks(text: Str) -> Text {
  if unicode.trim(text).chars.first() is not some('‘' | '\'') { return text }

  chars = text.char_list()
  var doubled = "", is_inside = false
  for at, c in chars {
    before = chars.get(at - 1) else ' '
    opens = not is_inside and c is '‘' | '\'' and before.is_space()
    closes = is_inside
      and ends_word(chars, at)
      and (before is ',' | '.' | '!' | '?' | '…' or not has_closing_mark(chars[at + 1..]))
    doubled.push_char(if opens { '“' } else if closes { '”' } else { c })
    if opens or closes { is_inside = opens }
  }

  if is_inside or opens_with_title(doubled) { text } else { doubled }
}

fn ends_word(chars: [Char], at: Size) -> Bool {
  prose.is_apostrophe(chars[at])
    and not (chars.get(at + 1) is some(next) and unicode.is_letter(next))
}

fn has_closing_mark(chars: [Char]) -> Bool {
  for at in 0..chars.size {
    if ends_word(chars, at) { return true }
  }

  false
}
