// Reads text as the words that a reader of its web page would see, to compare it with other text.
// Case and the marks around a word are ignored. Those inside it aren't, so "re-sign", "we'll" and
// "$2,500" differ from "resign", "well" and "$2".
import unicode
import ./flow { Flow }
import ./prose
import ./words { WordList }

// The two spellings differ if a line broke in a word that the list knows nothing of, since the
// hyphen that's published may then be the typesetter's.
pub data Word { published: Text, closed: Text, is_capitalized: Bool = false }

// `speakers` has the words that go with each "said" or "says".
pub data Paragraph { words: List<Word>, speakers: List<List<Word>> }

// Flow treats both hyphens alike, so this one is kept for those that end a line.
const line_end_hyphen = "\u{2010}"

fn with_line_ends_marked(text: Str) -> Text {
  lines = text.replace(line_end_hyphen, "-").lines().map(line => {
    (printed, _) = unicode.split_suffix_where(line, c => c.is_space())
    if printed.strip_suffix("-") is some(before) { before + line_end_hyphen } else { copy line }
  })

  lines.join("\n")
}

// Gives each dash, ellipsis and apostrophe one spelling.
fn with_plain_marks(text: Str) -> Text {
  text
    .replace("-{line_end_hyphen}", "—")
    .replace("--", "—")
    .replace(". . .", "…")
    .replace("...", "…")
    .replace("\u{2011}", "-")
    .replace("\u{ad}", "")
    .replace("’", "'")
}

// Joins a pull quote's lines, for `words_of`.
pub fn joined(text: Str, list: WordList) -> Text {
  var flow = Flow()
  with_plain_marks(flow.one_line(with_line_ends_marked(text), list))
}

fn is_outer_mark(c: Char) -> Bool {
  c is '.' | ',' | ';' | ':' | '!' | '?' | '\'' | '‘' | '-' | '–' | '\u{2010}'
}

// The sign of "-5" and the point of ".5" are part of the number.
fn without_outer_marks(word: Str) -> Text {
  (front, rest) = unicode.split_prefix_where(word, is_outer_mark)
  (bare, _) = unicode.split_suffix_where(rest, is_outer_mark)
  is_number = bare.chars.first() is some(c) and c.is_digit()
  (_, sign) = unicode.split_suffix_where(front, c => is_number and c is '-' | '–' | '.')
  sign + bare
}

fn closed_spelling(word: Str, list: WordList) -> Text {
  parts = word.split_text(line_end_hyphen).list()
  var closed = copy parts[0]
  for part in parts[1..] {
    if not list.has_neither(words.last_word(closed), words.first_word(part)) { closed.add("-") }
    closed.add(part)
  }

  closed
}

fn parts_words(c: Char) -> Bool {
  c.is_space() or prose.is_double_quote(c) or c is '—' | '…' | '(' | ')' | '[' | ']'
}

pub fn words_of(text: Str, list: WordList) -> List<Word> {
  unicode.split_where(text, parts_words).filter_map(printed => {
    bare = without_outer_marks(printed)
    if bare.is_empty() { return none }
    folded = unicode.fold_full(bare)
    Word {
      published: folded.replace(line_end_hyphen, "-"),
      closed: closed_spelling(folded, list),
      is_capitalized: prose.is_capitalized(bare),
    }
  })
}

pub fn Word.is_speech_verb(self) -> Bool { @published is "said" | "says" }

// The speaker comes before the verb, unless that begins its clause, as in “No,” said Ann Lee.
fn speakers_in(text: Str, list: WordList) -> List<List<Word>> {
  clauses =
    unicode.split_where(text, c => prose.is_double_quote(c) or c is ',' | '.' | ';' | '!' | '?')
  clauses.filter_map(clause => {
    clause_words = words_of(clause, list)
    verb = try clause_words.find_where(word => word.is_speech_verb())
    if verb == 0 { copy clause_words[1..] } else { copy clause_words[..verb] }
  })
}

// `boxes` are an article's running text, in reading order.
pub fn paragraphs_of(boxes: [Text], list: WordList) -> List<Paragraph> {
  var flow = Flow()
  for box in boxes { flow.add_text(with_line_ends_marked(box), list) }
  flow.blocks.map(block => {
    text = with_plain_marks(block.text)
    Paragraph { words: words_of(text, list), speakers: speakers_in(text, list) }
  })
}
