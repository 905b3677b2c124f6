import ./export { PageBox }
import ./layouts { body, caption, cell, edition_of, headline, outline, picture, summary }

test "the nameplate and the line under it aren't a story" {
  expect outline([
    [
      headline("name", cell(0, 5, 20, 90), "MILLBROOK COURIER", 60.0),
      body("volume", cell(0, 5, 92, 104), "Vol. 41, No. 11    25 cents"),
      headline("h", cell(0, 5, 110, 140), "Millbrook Courier wins prize"),
      body("a", cell(0, 1, 145, 1170)),
    ],
  ]) == ["h a", "name: furniture", "volume: furniture"]
}

test "a folio isn't the end of the story over it" {
  text =
    each("Page 2", "2", "The Millbrook Courier", "Thursday, March 12, 1987", "Serving the valley")
  expect outline([
    [body("f", cell(0, 1, 1175, 1185), "Serving the valley")],
    [
      headline("h", cell(0, 1, 110, 140)),
      body("a", cell(0, 1, 145, 1150)),
      body("last", cell(0, 1, 1152, 1170), "It ended."),
      body("folio", cell(0, 1, 1175, 1185), text),
    ],
  ]).filter(line => not line.starts_with("f:")) == ["h a last", "folio: furniture"]
}

test "a section's name is only a headline if text comes under it" {
  expect outline([
    [
      headline("s", cell(0, 5, 40, 80), "SPORTS", 36.0),
      headline("h", cell(0, 5, 85, 115)),
      body("a", cell(0, 1, 120, 300)),
    ],
    [headline("o", cell(0, 1, 40, 80), "Obituaries"), body("b", cell(0, 1, 85, 300))],
  ]) == ["h a", "o b", "s: furniture"]
}

test "the first obituary and the first letter have their own headlines" {
  pages: List<List<PageBox>> = [
    [
      headline("obituaries", cell(0, 2, 300, 328), "Obituaries"),
      headline("h1", cell(0, 1, 332, 349), "Harold Brandt", 13.0),
      body(
        "t1",
        cell(0, 1, 352, 385),
        "  He farmed east of the river for\nfifty years, and died at home on\nSaturday at the age of 84.",
      ),
      headline("h2", cell(1, 1, 332, 349), "Edna Cruz", 13.0),
      body(
        "t2",
        cell(1, 1, 352, 385),
        "  She taught the third grade for\nthirty years, and died on Monday\nat the county hospital.",
      ),
    ],
    [
      headline("letters", cell(0, 2, 60, 88), "Letters to the editor"),
      headline("h3", cell(0, 1, 92, 109), "Fix the bridge", 13.0),
      body(
        "t3",
        cell(0, 1, 112, 145),
        "  We have waited ten years for\nthe council to act, and that is\nlong enough.",
      ),
      headline("h4", cell(1, 1, 92, 109), "Thank you, firemen", 13.0),
      body(
        "t4",
        cell(1, 1, 112, 145),
        "  They came within five minutes,\nand we still have a home because\nof them.",
      ),
    ],
  ]

  articles = edition_of(pages).articles
  expect articles.map(article => article.headline)
    == ["Harold Brandt", "Edna Cruz", "Fix the bridge", "Thank you, firemen"]
  expect articles.all(article => article.decks.is_empty())
  expect summary(pages) == "4 articles, 0 boxes not placed, 2 removed, 0 to check"
}

test "lower on a page, a section's name stays unless only smaller headlines are under it" {
  under: List<PageBox> = each(
    [headline("h", cell(0, 2, 332, 360), size: each(24.0, 30.0))],
    [headline("h", cell(0, 1, 332, 360), size: 13.0), body("b", cell(1, 1, 332, 400))],
  )

  page = under + [headline("s", cell(0, 2, 300, 328), "Community"), body("a", cell(0, 1, 365, 400))]
  expect edition_of([page]).unplaced.is_empty()
}

test "a section's name over a continuation only stays if it's the story's cue" {
  (cue, expected) = each(("SCHOOLS", "h a s j b"), ("BUDGET", "h a j b, s: furniture"))

  top = each(40, 300)
  expect outline([
    [headline("h", cell(0, 1, 100, 130)), body("a", cell(0, 1, 135, 300), "It\nSee {cue}, page 2")],
    [
      headline("s", cell(0, 1, top, top + 28), "Schools"),
      headline("j", cell(0, 1, top + 32, top + 50), "Budget is cut", 13.0),
      body("b", cell(0, 1, top + 54, 500), "Continued from page 1\nwas cut."),
    ],
  ]).join(", ") == expected
}

table Section | text: Str {
  obituaries  | "OBITUARIES"
  sports      | "Sports"
  local_news  | "Local News"
  letters     | "Letters"
  to_editor   | "Letters to\nthe Editor"
}

type Top = Int where 0 <= it <= 900
type ItemCount = Int where 1 <= it <= 4
type ItemSize = Int where 12 <= it <= 23

data Department {
  section: Section,
  top: Top,
  count: ItemCount,
  size: ItemSize,
  is_under_story: Bool,
}

test "wherever a section is, its items have only their own headlines" (department: Department) {
  top = department.top + if department.is_under_story { 200 } else { 0 }
  var page: List<PageBox> = [
    headline("name", cell(0, department.count, top, top + 28), department.section.text),
  ]
  var expected = List<Text>()
  if department.is_under_story {
    page.push(headline("h", cell(0, 1, top - 200, top - 170)))
    page.push(body("a", cell(0, 1, top - 165, top - 5), "One.\nTwo.\nThree."))
    expected.push("h a")
  }

  for at in 0..department.count {
    page.push(headline("h{at}", cell(at, 1, top + 32, top + 56), "Item {at}", F64(department.size)))
    page.push(body("a{at}", cell(at, 1, top + 60, top + 100)))
    expected.push("h{at} a{at}")
  }

  expect outline([page]) == expected + ["name: furniture"]
}

// A story whose picture ends near the foot of the page.
fn at_foot(id: Str, under: List<PageBox>) -> List<PageBox> {
  [
    headline("{id}h", cell(0, 2, 900, 930)),
    body("{id}a", cell(0, 1, 935, 1135), "  Some text. ".repeat(20)),
    picture("{id}p", cell(1, 1, 935, 1130)),
  ] + under
}

test "a caption, a credit or a story's last line at the foot of a page isn't a folio" {
  named = caption("c", cell(1, 1, 1133, 1148), "The Millbrook Courier turns 100.")
  expect outline([at_foot("", [named])]) == ["h p c a"]

  last = body("b", cell(0, 1, 1137, 1160), "Send entries to the Millbrook Courier\nby Friday.")
  expect outline([at_foot("", [last])]) == ["h p a b"]

  credited =
    ["1", "2"].map(id => at_foot(id, [caption(id, cell(1, 1, 1133, 1143), "Photo by Ann Lee")]))
  expect outline(credited) == ["1h 1p 1 1a", "2h 2p 2 2a"]
}

table Mention | text: Str {
  paper       | "Lee joins the Millbrook Courier."
  date        | "The span fell on March 12, 1987."
  unfinished  | "Readers of the Millbrook Courier"
}

table Folio | text: Str {
  paper     | "The Millbrook Courier"
  date      | "Thursday, March 12, 1987"
  page      | "Page 2, The Millbrook Courier, Millbrook, N.Y."
}

type Credit = absent | photo_by | slashed
type Lift = Int where 0 <= it <= 80
type PageCount = Int where 1 <= it <= 3

test "however near the foot of the page its story ends, only the folio is removed" (
  mention: Mention,
  folio: Folio,
  credit: Credit,
  lift: Lift,
  page_count: PageCount,
) {
  end = 1170 - lift
  pages = List.filled_by(page_count, page => {
    own = "Lee ".repeat(page)
    var boxes: List<PageBox> = [
      headline("{page}h", cell(0, 2, 900, 930)),
      body("{page}a", cell(0, 1, 935, end - 13), "  Some text. ".repeat(20)),
      body("{page}b", cell(0, 1, end - 11, end), "And {own}{mention.text}"),
      picture("{page}p", cell(1, 1, 935, end - 26)),
      caption("{page}c", cell(1, 1, end - 24, end - 12), own + mention.text),
      body("folio {page}", cell(0, 2, 1175, 1185), folio.text),
    ]

    line = if credit is :slashed { "Ann Lee/Millbrook Courier" } else { "Photo by Ann Lee" }
    if credit is not :absent {
      boxes.push(caption("{page}r", cell(1, 1, end - 10, end), line))
    }

    boxes
  })

  expect edition_of(pages).unplaced.map(entry => "{entry.id}: {entry.reason.name}")
    == List.filled_by(page_count, page => "folio {page}: furniture")
}
