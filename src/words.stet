// The supplied word list, and what it says about a hyphen at the end of a line.
import unicode
import ./prose

// `hyphenated` has each two parts that an entry joins, so "son-in-law" gives "son-in" and "in-law".
pub type WordList { words: Set<Text>, hyphenated: Set<Text> }

fn spelling_key(word: Str) -> Text { unicode.fold_full(word).replace("’", "'") }

pub fn WordList.new(list: Str) -> WordList {
  var words = Set<Text>(), hyphenated = Set<Text>()
  for entry in unicode.words(unicode.nfc(list.trim_prefix("\u{feff}"))) {
    parts = spelling_key(entry).split('-').map(part => copy part)
    if parts is [word] { _ = words.add(word) }
    for at in 1..parts.size { _ = hyphenated.add("{parts[at - 1]}-{parts[at]}") }
  }

  WordList { words, hyphenated }
}

fn is_listed(entries: Set<Text>, word: Str) -> Bool {
  key = spelling_key(word)
  entries.has(key) or entries.has(key.trim_suffix("'s"))
}

pub fn WordList.has(self, word: Str) -> Bool { is_listed(@words, word) }

pub type Hyphen =
  | typesetters  // it only marks where the line broke
  | writers      // it's part of the word
  | doubtful     // the list has both spellings, or neither

pub fn WordList.judge(self, left: Str, right: Str) -> Hyphen {
  // A hyphen is only taken out to make a word that's in the list.
  claim if result is :typesetters { @has(closed_up(left, right)) }

  match (@has(closed_up(left, right)), is_listed(@hyphenated, "{left}-{right}")) {
    (true, false) => :typesetters
    (false, true) => :writers
    else => :doubtful
  }
}

// Whether these are two parts of a word, and the list has it neither with a hyphen nor without.
pub fn WordList.has_neither(self, left: Str, right: Str) -> Bool {
  not left.is_empty()
    and not right.is_empty()
    and not @has(closed_up(left, right))
    and not is_listed(@hyphenated, "{left}-{right}")
}

pub fn closed_up(left: Str, right: Str) -> Text {
  claim result == left + right

  "{left}{right}"
}

fn is_in_word(c: Char) -> Bool { unicode.is_letter(c) or prose.is_apostrophe(c) }

// These leave out a single quotation mark on the word's outer side, which looks like an apostrophe.
pub fn last_word(text: Str) -> Str {
  (_, word) = unicode.split_suffix_where(text, is_in_word)
  unicode.split_prefix_where(word, prose.is_apostrophe).1
}

pub fn first_word(text: Str) -> Str {
  (word, _) = unicode.split_prefix_where(text, is_in_word)
  unicode.split_suffix_where(word, prose.is_apostrophe).0
}
