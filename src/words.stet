// The supplied word list, and what it says about a hyphen at the end of a line.
import unicode
import ./prose

// `hyphenated` has each two parts that an entry joins, so "son-in-law" gives "son-in" and "in-law".
// `written` has the entries with their own capitals.
pub type WordList { words: Set<Text>, hyphenated: Set<Text>, written: Set<Text> }

fn spelling_key(word: Str) -> Text { unicode.fold_full(word).replace("’", "'") }

pub fn WordList.new(list: Str) -> WordList {
  var words = Set<Text>(), hyphenated = Set<Text>(), written = Set<Text>()
  for entry in unicode.words(unicode.nfc(list.trim_prefix("\u{feff}"))) {
    _ = written.add(entry.replace("’", "'"))
    parts = spelling_key(entry).split('-').map(part => copy part)
    if parts is [word] { _ = words.add(word) }
    for at in 1..parts.size { _ = hyphenated.add("{parts[at - 1]}-{parts[at]}") }
  }

  WordList { words, hyphenated, written }
}

fn is_listed(entries: Set<Text>, word: Str) -> Bool {
  key = spelling_key(word)
  entries.has(key) or entries.has(key.trim_suffix("'s"))
}

pub fn WordList.has(self, word: Str) -> Bool { is_listed(@words, word) }

// A capital after a small letter has to be in the list too, or "Lee-Ward" would pass for "leeward".
fn WordList.has_closed_up(self, left: Str, right: Str) -> Bool {
  word = closed_up(left, right)
  has_inner_capital = prose.is_capitalized(right) and not prose.is_in_capitals(left)
  @has(word) and (not has_inner_capital or @written.has(word.replace("’", "'").trim_suffix("'s")))
}

pub type Hyphen =
  | typesetters  // it only marks where the line broke
  | writers      // it's part of the word
  | doubtful     // the list has both spellings, or neither

pub fn WordList.judge(self, left: Str, right: Str) -> Hyphen {
  // A hyphen is only taken out to make a word that's in the list.
  claim if result is :typesetters { @has(closed_up(left, right)) }

  match (@has_closed_up(left, right), is_listed(@hyphenated, "{left}-{right}")) {
    (true, false) => :typesetters
    (false, true) => :writers
    else => :doubtful
  }
}

// Whether these are two parts of a word, and the list has it neither with a hyphen nor without.
pub fn WordList.has_neither(self, left: Str, right: Str) -> Bool {
  not left.is_empty()
    and not right.is_empty()
    and not @has(closed_up(left, right))
    and not is_listed(@hyphenated, "{left}-{right}")
}

pub fn closed_up(left: Str, right: Str) -> Text {
  claim result == left + right

  "{left}{right}"
}

fn is_in_word(c: Char) -> Bool {
  unicode.is_letter(c) or c.is_digit() or prose.is_apostrophe(c)
}

// These leave out a single quotation mark on the word's outer side, which looks like an apostrophe.
// The digits of "1st" are part of its word, but there's no word at the hyphen of "1985-86".
pub fn last_word(text: Str) -> Str {
  (_, run) = unicode.split_suffix_where(text, is_in_word)
  word = unicode.split_prefix_where(run, prose.is_apostrophe).1
  if word.bytes.last() is some(c) and c.is_digit() { "" } else { word }
}

pub fn first_word(text: Str) -> Str {
  (run, _) = unicode.split_prefix_where(text, is_in_word)
  word = unicode.split_suffix_where(run, prose.is_apostrophe).0
  if word.bytes.first() is some(c) and c.is_digit() { "" } else { word }
}
