import ./layouts { body, cell, edition_of, headline, outline }

test "a story becomes an article, with its words repaired across the columns" {
  edition = edition_of([
    [],
    [
      body("b", cell(1, 1, 135, 300), "cil met in Mill-\nbrook.\n  It voted."),
      body("a", cell(0, 1, 135, 300), "  On Monday night, for an-\nother time, the coun-"),
      headline("h", cell(0, 2, 100, 130), "Vote on\nbridge"),
    ],
  ])

  [article] = edition.articles else panic("expected one article")
  expect article.headline == "Vote on bridge" and article.pages == ["2"]
  expect article.body.map(block => block.text)
    == ["On Monday night, for another time, the council met in Mill-brook.", "It voted."]
  expect article.warnings == [`the word list doesn't settle the hyphen in "Mill-brook"`]
}

test "a story with loose ends has warnings" {
  edition = edition_of([
    [headline("h", cell(0, 1, 100, 130)), body("a", cell(0, 1, 135, 300), "was all that the")],
  ])

  expect edition.articles[0].warnings
    == ["the text starts in the middle of a sentence", "the text stops in the middle of a sentence"]
}

test "a headline alone and a column alone are reported" {
  expect outline([[headline("h", cell(0, 1, 100, 130)), body("a", cell(2, 1, 500, 600))]])
    == ["h: no_story", "a: no_headline"]
}

test "an issue may be empty" { expect outline([]).is_empty() and outline([[]]).is_empty() }
