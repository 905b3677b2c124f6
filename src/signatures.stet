// Reads the line after a dash that says who said a quote.
import unicode
import ./prose
import ./sheet { Piece, Sheet }

const max_attribution_words = 12

// Such as "— Mayor Ann Lee".
pub fn is_attribution(text: Str) -> Bool {
  unicode.trim(text).chars.first() is some('—' | '–' | '-')
    and not prose.starts_in_lower_case(unicode.trim_where(text, c => not unicode.is_letter(c)))
    and not prose.ends_sentence(text)
    and text.words().count() <= max_attribution_words
    and text.chars.list().count(prose.is_double_quote) % 2 == 0
}

// What an attribution has between its dash and any comma.
fn name_in(attribution: Str) -> Str {
  unicode.trim_where(attribution.cut(',').0, c => not unicode.is_letter(c))
}

// Whether an attribution only names someone, as "— Town clerk Ann Lee", "— Ann Lee, a farmer" and
// "— The mayor" do.
fn only_names(attribution: Str) -> Bool {
  match unicode.words(name_in(attribution)) {
    [_] => not attribution.has(',')
    ["The" | "A" | "An", _] => true
    [.., first, last] => prose.is_capitalized(first) and prose.is_capitalized(last)
    [] => false
  }
}

// Such as "— Jo Park Jr.". A single word, as in "— Yes.", may be a sentence.
fn is_name_with_period(text: Str) -> Bool {
  bare = unicode.trim(text).strip_suffix(".") else return false
  is_attribution(bare) and only_names(bare) and unicode.words(name_in(bare)).size > 1
}

// In body type, a line that opens with a dash may be an item of the story's own.
pub fn gives_speaker(sheet: Sheet, piece: Piece) -> Bool {
  if piece.is_editors_headline { return false }
  is_name_with_period(piece.text)
    or is_attribution(piece.text)
      and (only_names(piece.text) or not sheet.is_body_type(piece.style))
}

pub fn without_attribution(text: Str) -> Text {
  lines = text.lines()
  end = lines.find_last_where(line => is_attribution(line)) else return text
  if end > 0 and is_attribution(lines[end..].join(" ")) { lines[..end].join("\n") } else { text }
}

pub fn is_signed(text: Str) -> Bool { without_attribution(text) != text }

// Returns what a quote says, and the name that signs it, which is empty if there's none.
pub fn split_off_name(text: Str) -> (Text, Text) {
  bare = without_attribution(text)
  attribution = text.lines()[bare.lines().size..].join("\n")
  if only_names(attribution) { (bare, name_in(attribution)) } else { (text, "") }
}
