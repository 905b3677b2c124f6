// Recognizes a byline, in a box of its own or at the top of a column.
import unicode
import ./prose { is_capitalized }

const max_line_words = 9
const name_links: List<Text> = ["and", "&", "with", "de", "la", "van", "von", "der", "the"]

const job_titles: List<Text> = [
  "writer", "writers", "editor", "reporter", "correspondent", "columnist", "publisher", "staff",
  "contributor", "press",
]

// "By Ann Lee" and "By Ann Lee, staff writer" are bylines, and "By Tuesday, the river" isn't.
fn names_author(line: Str) -> Bool {
  (names, job) = line.cut(',')
  words = unicode.words(names)
  ["By" | "BY" | "by", _, _, ..] = words else return false
  words.size <= max_line_words
    and is_capitalized(words[words.size - 1])
    and words[1..].all(word => is_capitalized(word) or name_links.any(link => link == word))
    and (job is not some(rest)
      or ends_in_job_title(rest)
      or unicode.words(rest).all(is_capitalized))
}

fn ends_in_job_title(text: Str) -> Bool {
  prose.key_words(text).last() is some(last) and job_titles.has(last)
}

// Such as "Staff Writer" or "Special to the Courier".
fn gives_job(line: Str) -> Bool {
  words = unicode.words(line)
  words.size <= 5
    and is_capitalized(unicode.trim(line))
    and not prose.ends_sentence(line)
    and (prose.key_words(line).starts_with(["special", "to"])
      or ends_in_job_title(line) and (words.size == 2 or words.all(is_capitalized)))
}

// `lines` are as they're printed. One in body type `may_be_text` of the story instead.
pub data Byline { lines: Text, may_be_text: Bool }

pub fn Byline.on_one_line(self) -> Text {
  @lines.lines().map(line => unicode.words(line).join(" ")).join(", ")
}

// Whether it names its author, and doesn't only give a job.
pub fn Byline.has_name(self) -> Bool { prose.key_words(@lines) is ["by", ..] }

pub fn Byline.has_capital_by(self) -> Bool {
  @has_name() and not prose.starts_in_lower_case(@lines)
}

// Returns the lines of the byline that a box begins with, and the rest of the box.
pub fn split_off(text: Str) -> (Text, Text)? {
  lines = text.lines()
  first = try lines.first()
  if not names_author(first) and not (lines.size == 1 and gives_job(first)) { return none }

  end = if lines.get(1) is some(second) and gives_job(second) { 2 } else { 1 }
  rest = lines[end..].join("\n")
  is_unfinished = unicode.trim(lines[end - 1]).ends_with(",") and not rest.is_blank()
  if is_unfinished or prose.starts_in_lower_case(rest) { return none }
  (lines[..end].join("\n").trim_end(), rest)
}

expect split_off("By Ann Lee\nStaff writer") == ("By Ann Lee\nStaff writer", "")

expect Byline { lines: "By Ann Lee\nStaff writer", may_be_text: false }.on_one_line()
  == "By Ann Lee, Staff writer"

expect split_off("BY ANN LEE and JO DE LA CRUZ\n  It fell.")
  == ("BY ANN LEE and JO DE LA CRUZ", "  It fell.")

expect split_off("By Ann Lee, staff writer") == ("By Ann Lee, staff writer", "")
expect split_off("Special to the Courier") == ("Special to the Courier", "")
expect split_off("By Tuesday, the river had\nMain Street awash.") is none
expect split_off("By Labor Day, the river had\nMain Street awash.") is none
expect split_off("By Labor Day\nthe river fell.") is none
