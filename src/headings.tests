import ./export { PageBox }
import ./layouts { body, bold, cell, edition_of, headline, outline, styled }

test "a kicker, a deck and a byline go with their headline" {
  edition = edition_of([
    [
      headline("h1", cell(0, 2, 100, 130)),
      body("a", cell(0, 1, 135, 300), "By Jo Cruz\nStaff Writer\n  The story above this one."),
      styled("k", cell(0, 1, 315, 327), "TOWN HALL", bold),
      headline("h2", cell(0, 2, 330, 360), "Council votes"),
      headline("h3", cell(0, 2, 361, 390), "on bridge"),
      headline("d", cell(0, 2, 392, 410), "Work starts in May", 14.0),
      styled("by", cell(0, 1, 415, 427), "By Ann Lee", bold),
      body("b", cell(0, 1, 430, 600)),
      body("c", cell(1, 1, 430, 600)),
    ],
  ])

  [first, second] = edition.articles else panic("expected two articles")
  expect first.boxes == ["h1", "a"] and first.bylines == ["By Jo Cruz, Staff Writer"]
  expect first.body.map(block => block.text) == ["The story above this one."]
  expect second.boxes == ["k", "h2", "h3", "d", "by", "b", "c"]
  expect second.kickers == ["TOWN HALL"] and second.headline == "Council votes on bridge"
  expect second.decks == ["Work starts in May"] and second.bylines == ["By Ann Lee"]
}

test "a sidebar's headline under a banner isn't a deck" {
  expect outline([
    [
      headline("k", cell(0, 1, 80, 98), "Flood", 14.0),
      headline("banner", cell(0, 4, 100, 140), size: 36.0),
      body("a", cell(0, 1, 145, 400)),
      headline("side", cell(3, 1, 145, 170), size: 16.0),
      body("b", cell(3, 1, 175, 400)),
    ],
  ]) == ["k banner a", "side b"]
}

test "a bold line that closes a story isn't the next one's kicker" {
  expect outline([
    [
      headline("h1", cell(0, 1, 100, 130)),
      body("a", cell(0, 1, 135, 300)),
      styled("signed", cell(0, 1, 301, 312), "Ann Lee, Millbrook", bold),
      headline("h2", cell(0, 1, 325, 350), "By Any Means"),
      body("b", cell(0, 1, 355, 400)),
    ],
  ]) == ["h1 a signed", "h2 b"]
}

test "a small headline that reads like a byline still opens its story" {
  title = each("Library Hires New Staff", "By The Numbers")
  edition = edition_of([
    [
      headline("h1", cell(0, 1, 100, 130)),
      body("a", cell(0, 1, 135, 300)),
      headline("h2", cell(0, 1, 310, 325), title, 13.0),
      body("b", cell(0, 1, 330, 500)),
    ],
  ])

  expect edition.articles.map(article => article.headline) == ["News", title]
}

test "a sentence that opens with By isn't a byline" {
  text = "  By Christmas Eve,\nMain Street was dark."
  article = edition_of([
    [headline("h", cell(0, 1, 100, 130)), body("a", cell(0, 1, 135, 300), text)],
  ]).articles[0]
  expect article.body[0].text == "By Christmas Eve, Main Street was dark."
}

table Title | text: Str {
  plain     | "Library adds hours"
  staff     | "Library Hires New Staff"
  editor    | "New editor"
  special   | "Special to the Fair"
  numbers   | "By The Numbers"
  two_lines | "By Any Means\nSays the Board"
}

type TitleSize = Int where 12 <= it <= 20
type BylineSize = Int where 8 <= it <= 13
data Item { title: Title, size: TitleSize, byline_size: BylineSize?, gives_job: Bool }
type Items = List<Item> where it.size <= 4

test "whatever their wording and size, stacked stories keep their headlines and bylines" (
  items: Items,
) {
  var page: List<PageBox> = [headline("h", cell(0, 1, 100, 130)), body("a", cell(0, 1, 135, 195))]
  var expected: List<(Text, List<Text>)> = [("News", [])]
  for at, item in items {
    var top = 230 + at * 200, bylines = List<Text>()
    page.push(headline("h{at}", cell(0, 1, top - 30, top - 2), item.title.text, F64(item.size)))
    if item.byline_size is some(size) {
      bylines = if item.gives_job { ["By Ann Lee", "Staff Writer"] } else { ["By Ann Lee"] }
      for line in bylines {
        page.push(headline("{line} {at}", cell(0, 1, top, top + 14), line, F64(size)))
        top += 15
      }
    }

    page.push(body("a{at}", cell(0, 1, top, 395 + at * 200), "Some text. ".repeat(20)))
    expected.push((item.title.text.replace("\n", " "), bylines))
  }

  expect edition_of([page]).articles.map(article => (article.headline, article.bylines)) == expected
}
