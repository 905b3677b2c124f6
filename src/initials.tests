import ./geometry { Area }
import ./layouts { body, caption, cell, edition_of, headline, outline, picture }

test "an initial goes back on the front of its paragraph" {
  (initial, text, expected) = each(
    ("T", "he vote passed.", "The vote passed."),
    ("“A", "nother vote.”", "“Another vote.”"),
    ("A", "bridge fell.", "A bridge fell."),
  )

  edition = edition_of([
    [
      headline("h", cell(0, 1, 100, 130)),
      headline("i", Area(20.0, 133.0, 25.0, 35.0), initial, 36.0),
      body("a", cell(0, 1, 135, 300), text),
    ],
  ])

  [article] = edition.articles else panic("expected one article")
  expect article.body[0].text == expected and article.boxes == ["h", "i", "a"]
}

test "an initial goes with its text when that turns out to be a caption" {
  expect outline([
    [
      picture("p", cell(0, 1, 100, 300)),
      headline("i", Area(20.0, 302.0, 15.0, 20.0), "T"),
      caption("c", cell(0, 1, 302, 330), "he span."),
    ],
  ]) == ["p", "i", "c"].map(id => "{id}: lone_photograph")
}
