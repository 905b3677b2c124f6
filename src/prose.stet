// Small questions about English text.
import unicode

// These end with a period, but seldom end a sentence.
const titles: List<Text> = [
  "Mr", "Mrs", "Ms", "Dr", "St", "Mt", "Rev", "Gov", "Sen", "Rep", "Sgt", "Lt", "Capt", "No",
]

pub fn is_apostrophe(c: Char) -> Bool { c is '\'' | '’' }
pub fn is_double_quote(c: Char) -> Bool { c is '"' | '“' | '”' }
fn is_closing_mark(c: Char) -> Bool { c is '"' | '\'' | '”' | '’' | ')' | ']' or c.is_space() }

// The words of a text, without case or punctuation, for comparing it with another.
pub fn key_words(text: Str) -> List<Text> {
  folded = unicode.fold_full(text).replace("'", "").replace("’", "")
  unicode
    .split_where(folded, c => not (unicode.is_letter(c) or c.is_digit()))
    .filter(word => not word.is_empty())
    .map(word => copy word)
}

pub fn starts_in_lower_case(text: Str) -> Bool {
  unicode.trim(text).chars.first() is some(c) and unicode.is_lower(c)
}

pub fn is_capitalized(word: Str) -> Bool { word.chars.first() is some(c) and unicode.is_upper(c) }

pub fn is_in_capitals(text: Str) -> Bool {
  text.chars.any(unicode.is_upper) and not text.chars.any(unicode.is_lower)
}

pub fn ends_sentence(text: Str) -> Bool {
  (bare, _) = unicode.split_suffix_where(text, is_closing_mark)
  if bare.strip_suffix(".") is some(before) {
    (_, last_word) = unicode.split_suffix_where(before, unicode.is_letter)
    return not titles.any(title => title == last_word)
  }

  ["!", "?", "…"].any(mark => bare.ends_with(mark))
}

expect key_words("“We CAN’T wait,” he said (twice).")
  == ["we", "cant", "wait", "he", "said", "twice"]

expect starts_in_lower_case(" école")
  and not starts_in_lower_case("The")
  and not starts_in_lower_case("")

expect ends_sentence("“It fell.”\n") and ends_sentence("Why?")
expect not ends_sentence("according to Mrs.") and not ends_sentence("the") and not ends_sentence("")
