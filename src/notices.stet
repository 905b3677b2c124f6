// Reads a notice such as "See BRIDGE, page 4" or "Continued from page 1".
import unicode
import ./export { Page, page_key }
import ./prose

pub type Direction = continues_on | continued_from

// `page` is a page_key, and `cue` is in key words. It's empty if the notice prints none.
pub data Notice { direction: Direction, page: Text, cue: List<Text> }

const max_notice_words = 14
const max_cue_words = 4

const number_words: List<Text> = [
  "one", "two", "three", "four", "five", "six", "seven", "eight", "nine", "ten", "eleven", "twelve",
  "thirteen", "fourteen", "fifteen", "sixteen", "seventeen", "eighteen", "nineteen", "twenty",
]

fn is_continued(word: Str) -> Bool { word is "continued" | "continues" | "contd" | "cont" }

// Splits a page_key such as "a4" into its section and its number.
fn key_parts(key: Str) -> (Str, Str) { unicode.split_prefix_where(key, unicode.is_letter) }

// Reads "4", "A4", "4-A" or "Four".
fn read_number(words: [Text]) -> Text? {
  if words is [word] and number_words.find(word) is some(at) { return "{at + 1}" }
  if words.size > 2 or words.count(word => word.bytes.any(c => c.is_digit())) != 1 { return none }
  key = page_key(words.join(""))
  (section, number) = key_parts(key)
  if section.size <= 1 and not number.is_empty() { key } else { none }
}

// In a paper with sections, a bare number is in the notice's own section.
fn in_section(key: Str, pages: [Page], here: Size) -> Text {
  if not key_parts(key).0.is_empty() or pages.any(page => page_key(page.label) == key) {
    return key
  }

  "{key_parts(page_key(pages[here].label)).0}{key}"
}

fn neighbor(pages: [Page], here: Size, step: i8) -> Text? {
  key = page_key(pages[here].label)
  (section, digits) = key_parts(key)
  number = try digits.to_int()
  "{section}{try number.checked_add(step)}"
}

// Reads words that name a page and nothing else, as "page 4, column 2" and "the back page" do.
fn read_page(words: [Text], pages: [Page], here: Size) -> Text? {
  match words {
    ["the", ..] => read_page(words[1..], pages, here)
    [_, .., "col" | "column", _] => read_page(words[..words.size - 2], pages, here)
    ["front" | "first", "page"] => in_section("1", pages, here)
    ["back" | "last", "page"] => page_key(pages[pages.size - 1].label)
    ["next", "page"] => neighbor(pages, here, 1)
    ["previous" | "preceding", "page"] => neighbor(pages, here, -1)
    ["page" | "pg" | "p", ..] => in_section(try read_number(words[1..]), pages, here)
    // Without the word "page", only a section's letter tells a page from any other number.
    else => {
      key = try read_number(words)
      if key_parts(key).0.is_empty() { none } else { key }
    }
  }
}

// Reads the words that come before the page, and returns the cue among them.
fn read_lead(words: [Text]) -> (Direction, [Text])? {
  size = words.size
  match words {
    ["please", "see"] => (:continues_on, words[..0])
    ["please", ..] => read_lead(words[1..])
    [.., verb, "from"] if is_continued(verb) => (:continued_from, words[..size - 2])
    [.., "from"] => (:continued_from, words[..size - 1])
    ["see", _, .., verb, "on"] if is_continued(verb) => (:continues_on, words[1..size - 2])
    ["story" | "article", verb, "on"] if is_continued(verb) => (:continues_on, words[..0])
    [.., verb, "on" | "to"] if is_continued(verb) => (:continues_on, words[..size - 2])
    [.., verb] if is_continued(verb) => (:continues_on, words[..size - 1])
    ["see", _, .., "on"] => (:continues_on, words[1..size - 1])
    ["see", _, ..] => (:continues_on, words[1..])
    ["turn", "to", _, .., "on"] => (:continues_on, words[2..size - 1])
    ["turn", "to", ..] => (:continues_on, words[2..])
    else => none
  }
}

// A cue is capitalized, which tells "See BRIDGE, page 4" from "See the results, page 4".
fn is_cue(cue: [Text], line: Str) -> Bool {
  capitalized = unicode
    .split_where(line, c => not (unicode.is_letter(c) or c.is_digit() or prose.is_apostrophe(c)))
    .filter(word => not prose.starts_in_lower_case(word))
    .flat_map(prose.key_words)
  cue.size <= max_cue_words and not cue.has("related") and cue.all(word => capitalized.has(word))
}

// Reads "See Page 3". With a comma, as in "See PAGE, A3", that word is a cue.
fn read_see_page(line: Str, pages: [Page], here: Size) -> Text? {
  words = prose.key_words(line)
  ["see", ..] = words else return none
  if prose.key_words(line.cut(',').0) is ["see", "page"] { return none }
  read_page(words[1..], pages, here)
}

// Reads a whole line such as "BRIDGE, Page 2" or "See Page 3", which an index may have too.
pub fn read_short(line: Str, pages: [Page], here: Size) -> Notice? {
  if prose.starts_in_lower_case(line)
      or prose.ends_sentence(line)
      or prose.key_words(line).size > max_notice_words {
    return none
  }

  if read_see_page(line, pages, here) is some(page) {
    return Notice { direction: :continues_on, page, cue: [] }
  }

  (front, some(back)) = line.cut(',') else return none
  cue = prose.key_words(front)
  if cue.is_empty() or not is_cue(cue, front) { return none }
  Notice { direction: :continues_on, page: try read_page(prose.key_words(back), pages, here), cue }
}

// "I-95" and "4-H" read as pages too. So if the issue has no such page, the line has to say "page",
// or open as only a notice does.
fn means_a_page(line: Str, words: [Text], page: Str, pages: [Page]) -> Bool {
  words.any(word => word is "page" | "pg" | "p")
    or pages.any(each => page_key(each.label) == page)
    or words is [first, ..]
      and (first is "see" | "please" or is_continued(first))
      and not prose.starts_in_lower_case(line)
}

// Returns none unless the whole line is a full notice. It's printed on `pages[here]`.
pub fn read(line: Str, pages: [Page], here: Size) -> Notice? {
  words = prose.key_words(line)
  if words.size > max_notice_words { return none }
  if prose.starts_in_lower_case(line) and not words.any(word => is_continued(word)) { return none }

  // The cue may come last, as in "Continued on page 4, see BRIDGE".
  end = words.find_last_where(word => word == "see") else 0
  (front, last_cue) = if end > 0 and words[..end].any(word => is_continued(word)) {
    (words[..end], words[end + 1..])
  } else {
    (words[..], words[..0])
  }

  for start in 1..front.size {
    page = read_page(front[start..], pages, here) else continue
    (direction, first_cue) = read_lead(front[..start]) else continue
    if read_see_page(line, pages, here) is not none { return none }
    if not means_a_page(line, words, page, pages) { return none }
    cue = if first_cue.is_empty() { last_cue } else { first_cue }
    return if is_cue(cue, line) { Notice { direction, page, cue } } else { none }
  }

  none
}

// A box's text without its notices.
pub data Parted {
  continued_from: Notice?,
  text: Text,
  continues_on: Notice?,
  has_run_in_notice: Bool = false,  // continues_on shared a line with the text
}

// Takes a notice out of `lines`, from the first of the ranges that holds one.
fn take_out(
  edit lines: List<Str>,
  ranges: [(Int, Int)],
  direction: Direction,
  read_line: fn(Str) -> Notice?,
) -> Notice? {
  for (start, end) in ranges {
    if start < 0 or end > lines.size { continue }
    notice = read_line(lines[start..end].join(" ")) else continue
    if notice.direction != direction { continue }

    // The space under it is the notice's own, and doesn't begin a paragraph.
    blanks = lines[end..].find_where(line => not line.is_blank()) else lines.size - end
    lines.remove_range(start, end + blanks)
    return notice
  }

  none
}

fn printed_lines(text: Str) -> List<Str> {
  var lines = unicode.split_suffix_where(text, c => c.is_space()).0.lines()
  while lines.first() is some(line) and line.is_blank() { _ = lines.remove(0) }
  lines
}

// In a box of two lines, a first one in capitals is the cue.
fn whole_box(lines: [Str]) -> List<(Int, Int)> {
  has_cue_line =
    lines is [first, _] and prose.is_in_capitals(first) and not prose.ends_sentence(first)
  if has_cue_line { [(0, 2)] } else { [] }
}

fn last_lines(lines: [Str]) -> List<(Int, Int)> {
  [(lines.size - 1, lines.size), (lines.size - 2, lines.size)]
}

// Whether the words are a continued-on notice such as "(Continued on page 2)", and no more.
fn is_in_parentheses(notice: Str, pages: [Page], here: Size) -> Bool {
  printed_lines(notice).size <= 2
    and notice.cut(')').1 is some(after)
    and prose.key_words(after).is_empty()
    and prose.key_words(notice) is ["continued" | "contd" | "cont", ..]
    and read(notice, pages, here)?.direction == :continues_on
}

// Breaks the line before a notice in parentheses that ends the text, unless the words there are its
// cue.
fn with_notice_on_own_line(text: Str, pages: [Page], here: Size) -> Text {
  (front, some(back)) = text.cut_last('(') else return text
  notice = "({back}"
  if not is_in_parentheses(notice, pages, here) { return text }

  (earlier, words) = unicode.split_suffix_where(front, c => c != '\n')
  has_cue = (prose.is_in_capitals(words) or earlier.is_blank())
    and read(words + notice, pages, here) is not none
  if has_cue or prose.key_words(words).is_empty() { text } else { "{front.trim_end()}\n{notice}" }
}

// Closes up a continued-from notice that wraps before its column, as "(Continued from Page 1," over
// "Column 1)" does. Its first line would read as all of it.
fn with_column_unwrapped(text: Str, pages: [Page], here: Size) -> Text {
  lines = printed_lines(text)
  for at in 1..min(lines.size, 4) {
    upper = unicode.trim(lines[at - 1])
    is_unfinished = upper.ends_with(",") or upper.has('(') and not upper.has(')')
    if is_unfinished
        and prose.key_words(lines[at]) is ["col" | "column", _]
        and read(upper, pages, here)?.direction == :continued_from {
      return "{lines[..at].join("\n")} {lines[at..].join("\n")}"
    }
  }

  text
}

// A notice takes one or two lines. It's at the top or the bottom of its box, or under a jump
// headline that's in the same box. One line is tried first, so that no text is taken for a cue.
pub fn split_off(text: Str, pages: [Page], here: Size) -> Parted {
  unwrapped = with_column_unwrapped(text, pages, here)
  printed = with_notice_on_own_line(unwrapped, pages, here)
  var lines = printed_lines(printed)
  both = whole_box(lines)
  under_headline: List<(Int, Int)> = if lines.size <= 3 {
    [(lines.size - 1, lines.size)]
  } else {
    []
  }

  top = both + [(0, 1)] + under_headline + [(0, 2)]
  continued_from = take_out(edit lines, top, :continued_from, line => read(line, pages, here))
  bottom = both + last_lines(lines)
  continues_on = take_out(edit lines, bottom, :continues_on, line => read(line, pages, here))

  if continued_from is none and continues_on is none {
    return Parted { continued_from, text, continues_on }
  }

  Parted {
    continued_from,
    text: lines.join("\n"),
    continues_on,
    has_run_in_notice: printed != unwrapped,
  }
}

// Returns the rest of a box that ends with a short notice, and the notice.
pub fn split_off_short(text: Str, pages: [Page], here: Size) -> (Text, Notice)? {
  var lines = printed_lines(text)
  bottom = whole_box(lines) + last_lines(lines)
  notice = try take_out(edit lines, bottom, :continues_on, line => read_short(line, pages, here))
  (lines.join("\n"), notice)
}
