import random
import unicode
import ./export { PageBox, Style }
import ./geometry { Area }
import ./jumbles { Thrown, boxes_for, expect_removed_quotes_are_repeated, throw_all }
import ./layouts {
  body, body_type, cell, edition_of, frame, headline, outline, reason_for, styled, warnings_of,
}
import ./report

test "a story becomes an article, with its words repaired across the columns" {
  edition = edition_of([
    [],
    [
      body("b", cell(1, 1, 135, 300), "cil met in Mill-\nbrook.\n  It voted."),
      body("a", cell(0, 1, 135, 300), "  On Monday night, for an-\nother time, the coun-"),
      headline("h", cell(0, 2, 100, 130), "Vote on\nbridge"),
    ],
  ])

  [article] = edition.articles else panic("expected one article")
  expect article.headline == "Vote on bridge" and article.pages == ["2"]
  expect article.body.map(block => block.text)
    == ["On Monday night, for another time, the council met in Mill-brook.", "It voted."]
  expect warnings_of(article) == [`the word list doesn't settle the hyphen in "Mill-brook" (box h)`]
}

test "a story with loose ends has warnings" {
  edition = edition_of([
    [headline("h", cell(0, 1, 100, 130)), body("a", cell(0, 1, 135, 300), "was all that the")],
  ])

  expect warnings_of(edition.articles[0]) == [
    "the text starts in the middle of a sentence (box h)",
    "the text stops in the middle of a sentence (box h)",
  ]
}

test "a headline alone and a column alone are reported" {
  expect outline([[headline("h", cell(0, 1, 100, 130)), body("a", cell(2, 1, 500, 600))]])
    == ["h: no_story", "a: no_headline"]
}

test "an issue may be empty" { expect outline([]).is_empty() and outline([[]]).is_empty() }

// All that a reader of the article is shown, and the jump headlines.
fn shown(article: Article) -> Text {
  figures = article.figures.flat_map(figure => figure.pictures + [figure.caption, figure.credit])
  lines = article.kickers
    + [article.headline]
    + article.decks
    + article.bylines
    + article.jump_headlines
    + article.body.map(block => block.text)
    + article.quotes
    + figures
  lines.join(" ").replace(".jpg", " ") + " "
}

test "whatever the layout, each box and its words are in just one place" (thrown: List<Thrown>) {
  pages = throw_all(thrown)
  edition = edition_of(pages)
  for box in pages[0] + pages[1] {
    homes = edition.articles.flat_map(article => article.boxes).count(id => id == box.id)
    expect homes + edition.unplaced.count(entry => entry.id == box.id) == 1
    if box.picture is none and not box.text.contains(box.id) { continue }

    for article in edition.articles {
      times = shown(article).replace(",", " ").words().list().count(word => word == box.id)
      expect times == if article.boxes.has(box.id) { 1 } else { 0 }
    }
  }
}

test "whatever is around it, a caption and its title stay with their photograph" (
  thrown: List<Thrown>,
) {
  edition = edition_of(throw_all(thrown))
  for at, one in thrown {
    if one.kind is not :photograph | :titled_photograph { continue }
    photograph = "Q{at}Z"
    for words in boxes_for(photograph, one)[1..].map(box => box.id) {
      expect reason_for(edition, photograph) == reason_for(edition, words)
      for article in edition.articles {
        expect article.boxes.has(photograph) == article.boxes.has(words)
        for figure in article.figures {
          expect figure.pictures.has("{photograph}.jpg") == figure.caption.contains(words)
        }
      }
    }
  }
}

test "whatever the layout, the report points out each quote that's kept" (thrown: List<Thrown>) {
  edition = edition_of(throw_all(thrown))
  kept = edition.articles.flat_map(article => article.quotes)
  listed = report.as_text(edition).lines().filter(line => line.contains("possibly a headline"))
  expect listed.size == kept.size
  for at, quote in kept {
    expect listed[at].cut_text(" (box ").0.ends_with("\"{unicode.truncate(quote, 60)}\"")
  }
}

test "whatever the layout, a quote is only removed if an article has its words" (
  thrown: List<Thrown>,
) {
  expect_removed_quotes_are_repeated(edition_of(throw_all(thrown)))
}

// The report lists its boxes in the export's order, so that's the one thing that may differ.
fn is_same_edition(a: Edition, b: Edition) -> Bool {
  a.articles == b.articles
    and a.unplaced.sorted_by(entry => entry.id) == b.unplaced.sorted_by(entry => entry.id)
}

test "the order of the boxes changes nothing" (thrown: List<Thrown>, seed: u64) {
  var pages = throw_all(thrown), rng = random.new(seed)
  edition = edition_of(pages)
  for edit boxes in pages { rng.shuffle(edit boxes) }
  expect is_same_edition(edition_of(pages), edition)
}

test "the order of boxes that tie changes nothing" {
  top = headline("h", cell(0, 1, 100, 130))
  column = cell(0, 1, 135, 300)
  boxes: List<PageBox> = each(
    // Two frames of one size that overlap.
    [
      top,
      body("a", column),
      body("b", cell(0, 1, 305, 380)),
      frame("f", Area(18.0, 98.0, 144.0, 250.0)),
      frame("g", Area(18.0, 133.0, 144.0, 250.0)),
    ][..],
    // A notice that's printed over another box.
    [top, body("a", column), body("n", column, "It fell.\nSee BRIDGE, page 2")][..],
    // Two fonts that have as much of the text.
    [
      top,
      body("a", column, "It fell down."),
      styled("b", cell(1, 1, 135, 300), "It fell down.", Style { ..body_type, font: "Bell" }),
    ][..],
  )

  expect is_same_edition(edition_of([boxes]), edition_of([boxes.reversed()]))
}
