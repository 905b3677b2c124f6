// Decides whether an article already says what a pull quote does, so that the quote can be removed.
import unicode
import ./prose
import ./quote_marks
import ./sheet { Piece }
import ./signatures
import ./wording { Paragraph, Word }
import ./words { WordList }

// A pull quote's words, in the stretches that its ellipses leave. If it has quotation marks,
// they're also divided into the stretches inside those and the names outside, as in “No,” Lee said.
pub data Quote {
  whole: List<List<Word>>,
  quoted: List<List<Word>>,
  names: List<List<Word>>,
  signer: Word?,  // the last word of the name after its dash
}

fn stretches_of(text: Str, list: WordList) -> List<List<Word>> {
  text.split_text("…").map(stretch => wording.words_of(stretch, list))
}

pub fn Quote.new(printed: Str, list: WordList) -> Quote {
  (said, signature) = signatures.split_off_name(printed)
  signer = wording.words_of(wording.joined(signature, list), list).last()
  text = wording.joined(quote_marks.with_double_marks(said), list)
  parts = unicode.split_where(text, prose.is_double_quote)
  var quote = Quote { whole: stretches_of(text, list), quoted: [], names: [], signer }
  for at, part in parts {
    if parts.size < 3 or at % 2 == 1 {
      quote.quoted.append(stretches_of(part, list))
      continue
    }

    name = wording.words_of(part, list).filter(word => not word.is_speech_verb())
    if not name.is_empty() { quote.names.push(name) }
  }

  quote
}

pub fn body_of(pieces: [Piece], boxes: [Size], list: WordList) -> List<Paragraph> {
  texts = boxes.filter(box => pieces[box].role is :body).map(box => pieces[box].text)
  wording.paragraphs_of(texts, list)
}

// A pull quote with the line under it, if that's a box of its own.
pub fn quote_at(pieces: [Piece], box: Size, list: WordList) -> Quote {
  under = pieces.filter(piece => piece.leader == box and piece.role is :attribution)
  Quote(([pieces[box].text] + under.map(piece => piece.text)).join("\n"), list)
}

spec fn is_same_word(a: Word, b: Word) -> Bool {
  any spelling in [a.published, a.closed] { spelling == b.published or spelling == b.closed }
}

spec fn stands_at(said: [Word], stretch: [Word], at: Int) -> Bool {
  0 <= at <= said.size - stretch.size
    and every offset, word in stretch { is_same_word(said[at + offset], word) }
}

// Whether the stretches are all there, one after another, by the position `end`.
spec fn come_in_order(said: [Word], stretches: [List<Word>], end: Int) -> Bool {
  last = stretches.last() else return end >= 0
  any at in 0..=end - last.size {
    stands_at(said, last, at) and come_in_order(said, stretches[..stretches.size - 1], at)
  }
}

spec fn says(said: [Word], stretches: [List<Word>]) -> Bool {
  come_in_order(said, stretches, said.size)
}

spec fn is_speaker(paragraph: Paragraph, name: [Word]) -> Bool {
  paragraph.speakers.size > 0
    and every speaker in paragraph.speakers { stands_at(speaker, name, speaker.size - name.size) }
}

fn is_same(a: Word, b: Word) -> Bool {
  claim result == is_same_word(a, b)

  a.published == b.published
    or a.published == b.closed
    or a.closed == b.published
    or a.closed == b.closed
}

fn is_at(said: [Word], stretch: [Word], at: Int) -> Bool {
  claim result == stands_at(said, stretch, at)

  if at < 0 or at > said.size - stretch.size { return false }
  for offset, word in stretch {
    if not is_same(said[at + offset], word) { return false }
  }

  true
}

// Returns where the stretch first ends, if it starts no sooner than `from`.
fn find_end(said: [Word], stretch: [Word], from: Size) -> Size? {
  claim if result is some(end) {
    end - stretch.size >= from and stands_at(said, stretch, end - stretch.size)
  }

  claim every at in from..=said.size {
    if stands_at(said, stretch, at) { result is some(end) and end <= at + stretch.size }
  }

  for at in from..=said.size {
    if is_at(said, stretch, at) { return at + stretch.size }
  }

  none
}

proof fn first_ones_come_too(
  said: [Word],
  stretches: [List<Word>],
  count: Int,
  end: Int,
  by_end: Int,
) {
  require 0 <= count <= stretches.size, end <= by_end
  claim if come_in_order(said, stretches, end) { come_in_order(said, stretches[..count], by_end) }
  decreases stretches.size

  if count < stretches.size {
    prove every at in 0..=end {
      if come_in_order(said, stretches[..stretches.size - 1], at) {
        come_in_order(said, stretches[..count], by_end)
      }
    } by {
      first_ones_come_too(said, stretches[..stretches.size - 1], count, at, by_end)
    }
  }
}

fn has_in_order(said: [Word], stretches: [List<Word>]) -> Bool {
  claim result == says(said, stretches)

  var from: Size = 0
  for done, stretch in stretches {
    invariant every end in 0..=said.size {
      come_in_order(said, stretches[..done], end) == (end >= from)
    }

    proof first_ones_come_too(said, stretches, done + 1, said.size, said.size)
    from = find_end(said, stretch, from) else return false
  }

  true
}

// "Lee" names "Mayor Ann Lee", but not "a friend of Lee".
fn is_named(speaker: [Word], name: [Word]) -> Bool {
  start = speaker.size - name.size
  is_at(speaker, name, start) and speaker[..start].all(word => word.is_capitalized)
}

fn is_only_speaker(paragraph: Paragraph, name: [Word]) -> Bool {
  claim if result { is_speaker(paragraph, name) }

  not paragraph.speakers.is_empty() and paragraph.speakers.all(speaker => is_named(speaker, name))
}

spec fn all_words(story: [Paragraph]) -> [Word] { story.flat_map(paragraph => paragraph.words) }

spec fn is_same_name(a: Word, b: Word) -> Bool {
  any one in [a.published, a.closed] {
    any other in [b.published, b.closed] { one.trim_suffix("'s") == other.trim_suffix("'s") }
  }
}

spec fn has_signer(said: [Word], quote: Quote) -> Bool {
  quote.signer is not some(name) or any word in said { is_same_name(word, name) }
}

fn without_possessive(word: Word) -> Word {
  Word { published: word.published.trim_suffix("'s"), closed: word.closed.trim_suffix("'s") }
}

fn mentions(said: [Word], name: Word) -> Bool {
  claim result == any word in said { is_same_name(word, name) }

  bare = without_possessive(name)
  said.any(word => is_same(without_possessive(word), bare))
}

pub fn is_repeated(quote: Quote, story: [Paragraph]) -> Bool {
  // The story has all of its words in order. Or else it has the quoted ones, and if the quote names
  // a speaker, they're in a paragraph in which nobody else speaks.
  claim if result {
    says(all_words(story), quote.whole)
      or quote.names.is_empty() and says(all_words(story), quote.quoted)
      or any paragraph in story {
        says(paragraph.words, quote.quoted)
          and every name in quote.names { is_speaker(paragraph, name) }
      }
  }

  // It has the last word of any name that signs the quote, give or take a final 's.
  claim if result { has_signer(all_words(story), quote) }

  // A plain excerpt is then always found.
  claim if says(all_words(story), quote.whole) and has_signer(all_words(story), quote) { result }

  said = story.flat_map(paragraph => paragraph.words)
  if quote.signer is some(name) and not mentions(said, name) { return false }
  if has_in_order(said, quote.whole) { return true }
  if quote.names.is_empty() { return has_in_order(said, quote.quoted) }

  story.any(paragraph => {
    has_in_order(paragraph.words, quote.quoted)
      and quote.names.all(name => is_only_speaker(paragraph, name))
  })
}
