// Turns printed lines back into paragraphs, and repairs the words that were broken across them.
import unicode
import ./prose
import ./words { WordList }

const soft_hyphen = "\u{ad}"

pub data Block { text: Text, is_subhead: Bool = false }

// `doubts` has the broken words that the list couldn't settle. They keep their hyphens.
pub type Flow {
  pub readonly blocks: List<Block> = [],
  pub readonly doubts: Set<Text> = Set(),
  uses_indents: Bool = false,
}

pub fn Flow.new() -> Flow { Flow {} }

// Such as "and second-grade", after "first-". Without the second hyphen, "or" is more likely the
// end of a name such as "Pryor".
fn follows_suspended_hyphen(line: Str) -> Bool {
  unicode.words(line) is ["and" | "or", next, ..]
    and next.cut('-').1 is some(rest)
    and not words.first_word(rest).is_empty()
}

// A soft hyphen is invisible unless it ends the line.
fn tidied(line: Str) -> Text {
  visible = unicode.words(line.replace(soft_hyphen, "")).join(" ")
  if line.ends_with(soft_hyphen) { visible + soft_hyphen } else { visible }
}

fn before_hyphen(text: Str) -> Str? {
  claim if result is some(before) { text == before + "-" or text == before + "\u{2010}" }

  text.strip_suffix("-") else text.strip_suffix("\u{2010}")
}

// Whether a hyphen between the two has part of a word on each side.
spec fn breaks_word(before: Str, line: Str) -> Bool {
  not words.last_word(before).is_empty() and not words.first_word(line).is_empty()
}

// Adds the next tidied line to a paragraph. Returns the broken word if it's in doubt.
fn add_line(edit paragraph: Text, line: Str, list: WordList) -> Text? {
  // Nothing is lost but a soft hyphen, or a hyphen whose two sides make a word that's in the list.
  // Nothing is added but a space.
  claim paragraph == old paragraph + line
    or paragraph == old paragraph + " " + line
    or (old paragraph).strip_suffix(soft_hyphen) is some(before) and paragraph == before + line
    or before_hyphen(old paragraph) is some(before)
      and paragraph == before + line
      and list.has(words.closed_up(words.last_word(before), words.first_word(line)))

  // A space is never put into a broken word without a warning.
  claim if before_hyphen(old paragraph) is some(before) and breaks_word(before, line) {
    result is not none or paragraph == old paragraph + line or paragraph == before + line
  }

  var doubt: Text? = none
  if paragraph.strip_suffix(soft_hyphen) is some(before) {
    paragraph.truncate(before.size)
  } else if before_hyphen(paragraph) is some(before) {
    left = copy words.last_word(before)
    right = words.first_word(line)
    if not left.is_empty() and not right.is_empty() {
      match list.judge(left, right) {
        :typesetters => paragraph.truncate(before.size)
        :writers => {}
        :doubtful if follows_suspended_hyphen(line) => {
          paragraph.add(" ")
          doubt = "{left}- {right}"
        }
        :doubtful => doubt = "{left}-{right}"
      }
    } else if before.ends_with(" ") or before.ends_with(" -") {
      paragraph.add(" ")
    }
  } else if not paragraph.is_empty() and not ends_with_closed_mark(paragraph) {
    paragraph.add(" ")
  }

  paragraph.add(line)
  doubt
}

// A dash or a slash with no space before it has none after it.
fn ends_with_closed_mark(text: Str) -> Bool {
  ["—", "–", "/"].any(mark => text.strip_suffix(mark) is some(before) and not before.ends_with(" "))
}

// Given a whole box, it also says whether that opens with a blank line. Either begins a paragraph.
pub fn is_indented(line: Str) -> Bool { line.chars.first() is some(c) and c.is_space() }

// Joins all the lines of a headline or a caption into one.
pub fn Flow.one_line(edit self, text: Str, list: WordList) -> Text {
  var joined = ""
  for line in text.lines().map(line => unicode.trim(line)) {
    if not line.is_empty() and add_line(edit joined, tidied(line), list) is some(doubt) {
      _ = @doubts.add(doubt)
    }
  }

  joined
}

pub fn Flow.add_subhead(edit self, text: Str, list: WordList) {
  joined = @one_line(text, list)
  @blocks.push(Block { text: joined, is_subhead: true })
}

// Adds a box of running text. An indent or a blank line begins a paragraph. So does the top of the
// box, if the story has no indents to go by and the text before it ended a sentence.
pub fn Flow.add_text(edit self, text: Str, list: WordList) {
  lines = text.lines()
  if lines.any(line => is_indented(line) and not line.is_blank()) { @uses_indents = true }
  var starts_paragraph = match @blocks.last() {
    some(last) if not last.is_subhead =>
      prose.ends_sentence(last.text) and not prose.starts_in_lower_case(text) and not @uses_indents
    else => true
  }

  for printed in lines {
    line = unicode.trim(printed)
    if line.is_empty() {
      starts_paragraph = true
      continue
    }

    if @blocks.is_empty() or ((starts_paragraph or is_indented(printed)) and not @is_mid_word()) {
      @blocks.push(Block { text: "" })
    }

    starts_paragraph = false
    if add_line(edit @blocks[@blocks.size - 1].text, tidied(line), list) is some(doubt) {
      _ = @doubts.add(doubt)
    }
  }
}

// No paragraph ends in half a word, even if the next line is indented, as it is beside a picture.
fn Flow.is_mid_word(self) -> Bool {
  last = @blocks.last() else return false
  not last.is_subhead and ["-", "\u{2010}", soft_hyphen].any(hyphen => {
    last.text.strip_suffix(hyphen) is some(before) and not words.last_word(before).is_empty()
  })
}
