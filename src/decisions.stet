// Reads the file of the editor's decisions. README.md describes it.
import unicode
import ./export { Issue }

// A box is named by its position in the issue.
pub type Action =
  | headline
  | news
  | publish(words: Text)
  | place(other: Size)
  | join(other: Size)
  | drop

pub data Decision { line: Int, box: Size, action: Action }

pub fn Decision.named(self) -> List<Size> {
  if @action is :place(other) | :join(other) { [@box, other] } else { [@box] }
}

pub fn Decision.changes_stories(self) -> Bool { @action is :publish(_) | :place(_) | :join(_) }

// `lines` has the line that's at fault, or all those that conflict.
pub data Refusal { lines: List<Int>, problem: Text }

pub fn Refusal.new(decisions: [Decision], problem: Str) -> Refusal {
  Refusal { lines: Set.of(decisions.map(decision => decision.line)).keys().sorted(), problem }
}

pub fn Refusal.message(self) -> Text {
  "{@lines.map(line => "line {line}").join(" and ")}: {@problem}"
}

// A line that's being read. `rest` has no space at either end.
data Line { number: Int, rest: Text }

fn Line.refusal(self, problem: Str) -> Refusal { Refusal { lines: [@number], problem } }

fn Line.take_word(edit self) -> Text {
  (word, rest) = unicode.split_prefix_where(copy @rest, c => not c.is_space())
  @rest = unicode.trim(rest)
  word
}

// Only a quotation mark that ends a word closes the id, so an id may have others.
fn Line.take_quoted(edit self) -> Text {
  inside = copy @rest[1..]
  for at, byte in inside.bytes {
    if byte != '"' { continue }
    after = inside[at + 1..]
    if after.chars.first() is some(c) and not c.is_space() { continue }
    @rest = unicode.trim(after)
    return inside[..at]
  }

  fail @refusal("an id's double quotes aren't closed")
}

fn Line.take_box(edit self, positions: Map<Text, Size>) -> Size {
  if @rest.is_empty() { fail @refusal("a box's id is missing") }
  id = if @rest.starts_with("\"") { @take_quoted() } else { @take_word() }
  positions.get(id) else fail @refusal("the export has no box \"{id}\"")
}

fn plain_words(text: Str) -> Text { unicode.words(unicode.nfc(text)).join(" ") }

fn Line.take_headline(edit self) -> Text {
  if @rest.is_empty() { fail @refusal("the headline's words are missing") }
  plain_words(replace(edit @rest, ""))
}

fn read_decision(take line: Line, positions: Map<Text, Size>) -> Decision {
  word = line.take_word()
  (box, action) = match word {
    "headline" => (line.take_box(positions), Action.headline)
    "news" => (line.take_box(positions), Action.news)
    "publish" => (line.take_box(positions), Action.publish(line.take_headline()))
    "place" => (line.take_box(positions), Action.place(line.take_box(positions)))
    "join" => (line.take_box(positions), Action.join(line.take_box(positions)))
    "drop" => (line.take_box(positions), Action.drop)
    else => fail line.refusal("\"{word}\" isn't a decision")
  }

  if not line.rest.is_empty() { fail line.refusal("\"{line.rest}\" is left over at the end") }
  Decision { line: line.number, box, action }
}

fn check_date(take line: Line, issue: Issue) {
  if line.take_word() != "issue" or plain_words(line.rest) != plain_words(issue.date) {
    fail line.refusal("for this export, the file has to begin with \"issue {issue.date}\"")
  }
}

pub fn read(file: Str, issue: Issue) -> List<Decision> {
  var lines = List<Line>()
  for at, written in file.trim_prefix("\u{feff}").lines() {
    rest = unicode.trim(written)
    if not rest.is_empty() and not rest.starts_with("#") {
      lines.push(Line { number: at + 1, rest })
    }
  }

  check_date(lines.first() else Line { number: 1, rest: "" }, issue)

  var positions = Map<Text, Size>()
  for at, box in issue.boxes { positions[box.id] = at }
  lines[1..].map(line => read_decision(line, positions))
}
