// Decides whether an article already says what a pull quote does, so that the quote can be removed.
import unicode
import ./prose
import ./quotes
import ./wording { Paragraph, Word }
import ./words { WordList }

// A pull quote's words, in the stretches that its ellipses leave. If it has quotation marks,
// they're also divided into the stretches inside those and the names outside, as in “No,” Lee said.
pub data Quote { whole: List<List<Word>>, quoted: List<List<Word>>, names: List<List<Word>> }

fn stretches_of(text: Str, list: WordList) -> List<List<Word>> {
  text.split_text("…").map(stretch => wording.words_of(stretch, list))
}

pub fn Quote.new(printed: Str, list: WordList) -> Quote {
  text = wording.joined(quotes.without_attribution(printed), list)
  parts = unicode.split_where(text, prose.is_double_quote)
  var quote = Quote { whole: stretches_of(text, list), quoted: [], names: [] }
  for at, part in parts {
    if parts.size < 3 or at % 2 == 1 {
      quote.quoted.append(stretches_of(part, list))
      continue
    }

    name = wording.words_of(part, list).filter(word => not word.is_speech_verb())
    if not name.is_empty() { quote.names.push(name) }
  }

  quote
}

fn is_same(a: Word, b: Word) -> Bool {
  a.published == b.published
    or a.published == b.closed
    or a.closed == b.published
    or a.closed == b.closed
}

fn is_at(said: [Word], stretch: [Word], at: Int) -> Bool {
  if at < 0 or at > said.size - stretch.size { return false }
  for offset, word in stretch {
    if not is_same(said[at + offset], word) { return false }
  }

  true
}

// Returns where the stretch first ends, if it starts no sooner than `from`.
fn find_end(said: [Word], stretch: [Word], from: Size) -> Size? {
  for at in from..=said.size {
    if is_at(said, stretch, at) { return at + stretch.size }
  }

  none
}

fn has_in_order(said: [Word], stretches: [List<Word>]) -> Bool {
  var from: Size = 0
  for stretch in stretches { from = find_end(said, stretch, from) else return false }
  true
}

// "Lee" names "Mayor Ann Lee", but not "a friend of Lee".
fn is_named(speaker: [Word], name: [Word]) -> Bool {
  start = speaker.size - name.size
  is_at(speaker, name, start) and speaker[..start].all(word => word.is_capitalized)
}

fn is_only_speaker(paragraph: Paragraph, name: [Word]) -> Bool {
  not paragraph.speakers.is_empty() and paragraph.speakers.all(speaker => is_named(speaker, name))
}

pub fn is_repeated(quote: Quote, story: [Paragraph]) -> Bool {
  said = story.flat_map(paragraph => paragraph.words)
  if has_in_order(said, quote.whole) { return true }
  if quote.names.is_empty() { return has_in_order(said, quote.quoted) }

  story.any(paragraph => {
    has_in_order(paragraph.words, quote.quoted)
      and quote.names.all(name => is_only_speaker(paragraph, name))
  })
}
