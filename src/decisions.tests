import ./decided { refusal }
import ./layouts { body, cell, issue_of }
import ./samples { story }

fn issue_with(ids: [Str]) -> Issue { issue_of([ids.map(id => body(id, cell(0, 1, 100, 200)))]) }

test "comments and blank lines are skipped, but count as lines" {
  file = "\u{feff}# Week 11\r\n\r\n issue  March 12,  1987 \r\n  # drop a\r\n\tdrop  b \r\n"
  expect read(file, issue_with(["a", "b"])) == [Decision { line: 5, box: 1, action: :drop }]
}

test "an id may be in double quotes" {
  id = each("a", "span cap", " a  b ", `6"-nail`, `a "b"`, "#1", "né e")
  expect read("issue March 12, 1987\ndrop \"{id}\"", issue_with(["x", id]))[0].box == 1
}

test "the file has to begin with the export's date" {
  file = each("", "# Nothing", "issue", "issue March 19, 1987", "issue March 12", "drop a")
  expect read(file, issue_with(["a"])) fails Refusal { lines: [1], .. }
}

test "a line that isn't a decision is refused" {
  pages = [story("a", 0, "One")]
  expect refusal(pages, "\nremove a") == `line 3: "remove" isn't a decision`
  expect refusal(pages, "drop z") == `line 2: the export has no box "z"`
  expect refusal(pages, "drop") == "line 2: a box's id is missing"
  expect refusal(pages, "drop a A") == `line 2: "A" is left over at the end`
  expect refusal(pages, `drop "a`) == "line 2: an id's double quotes aren't closed"
}

test "any line is read or refused" (start: Bool, line: Text) {
  file = "issue March 12, 1987\n{if start { "drop \"" } else { "" }}{line}"
  _ = read(file, issue_with(["a"])) catch Refusal(refused) {
    expect refused.lines is [number] and 2 <= number <= file.lines().size
    return
  }
}
