import ./article { Article }
import ./edition { assemble }
import ./geometry { Area }
import ./layouts { body, caption, cell, edition_of, headline, issue_of, outline, picture }

test "an initial goes back on the front of its paragraph" {
  (initial, text, expected) = each(
    ("T", "he vote passed.", "The vote passed."),
    ("“A", "nother vote.”", "“Another vote.”"),
    ("A", "bridge fell.", "A bridge fell."),
  )

  edition = edition_of([
    [
      headline("h", cell(0, 1, 100, 130)),
      headline("i", Area(20.0, 133.0, 25.0, 35.0), initial, 36.0),
      body("a", cell(0, 1, 135, 300), text),
    ],
  ])

  [article] = edition.articles else panic("expected one article")
  expect article.body[0].text == expected and article.boxes == ["h", "i", "a"]
}

test "an initial goes with its text when that turns out to be a caption" {
  expect outline([
    [
      picture("p", cell(0, 1, 100, 300)),
      headline("i", Area(20.0, 302.0, 15.0, 20.0), "T"),
      caption("c", cell(0, 1, 302, 330), "he span."),
    ],
  ]) == ["p", "i", "c"].map(id => "{id}: lone_photograph")
}

fn opened_with(initial: Str, text: Str, list: Str) -> Article {
  issue = issue_of([
    [
      headline("h", cell(0, 1, 100, 130)),
      headline("i", Area(20.0, 133.0, 25.0, 35.0), initial, 36.0),
      body("a", cell(0, 1, 135, 300), text),
    ],
  ])

  copy assemble(issue, WordList(list)).articles[0]
}

test "the word A isn't run into a name or a number" {
  text = each("Millbrook man won.", "45-year-old man won.", "$2 million bond passed.")
  article = opened_with("A", text, "man")
  expect article.body[0].text == "A {text}" and article.warnings.is_empty()
}

test "the editor is told if an initial can be read both ways" {
  expect opened_with("A", "new library opened.", "new anew").warnings.map(warning => warning.text)
    == [`the word list doesn't settle whether a space follows the large initial in "Anew"`]
  expect opened_with("A", " new library opened.", "new anew").body[0].text
    == "A new library opened."
}

// Each is printed with its first letter as an initial. `is_clear` says that the list below, or the
// opening's own spelling, leaves one reading.
table Opening | text: Str         | is_clear: Bool {
  the         | "The vote"        | true
  after       | "After the vote"  | true
  lead_in     | "AFTER THE VOTE"  | true
  it          | "It"              | true
  i_am        | "I’m told it"     | true
  i_think     | "I think it"      | true
  i_95        | "I-95"            | true
  initials    | "A.J. Lee"        | true
  bridge      | "A bridge"        | true
  place       | "A Millbrook man" | true
  number      | "A 45-year-old"   | true
  price       | "A $2 fee"        | true
  quoted      | "A “new” bridge"  | true
  a_new       | "A new bridge"    | false
  about       | "About half"      | false
  unlisted    | "A tornado"       | false
  name        | "Ann Lee"         | false
}

test "an opening comes back as it was written, or else is noted" (
  opening: Opening,
  is_indented: Bool,
) {
  written = "{opening.text} fell."
  text = (if is_indented { "    " } else { "" }) + written[1..].trim()
  article = opened_with(written[..1], text, "t it after think bridge new anew bout about")
  expect article.warnings.is_empty() == opening.is_clear
  if opening.is_clear { expect article.body[0].text == written }
}
