// Notices in a box of their own that's laid over the foot of a column.
import ./export { PageBox }
import ./geometry { Area }
import ./layouts {
  body, bold, caption, cell, edition_of, headline, outline, picture, styled, summary,
}
import ./samples { bridge_rest, bridge_text, tall_story }

test "a notice that's laid over the foot of its column is followed" {
  pages: List<List<PageBox>> = [
    [
      headline("h", cell(0, 2, 100, 122), "Bridge to close", 18.0),
      body("a", cell(0, 1, 126, 426), bridge_text),
      body("b", cell(1, 1, 126, 426), "  It needs a new deck and rails."),
      styled("on", cell(1, 1, 415, 426), "See BRIDGE, page 2", bold),
    ],
    bridge_rest,
  ]

  expect summary(pages) == "1 article, 0 boxes not placed, 0 removed, 0 to check"
  expect edition_of(pages).articles[0].pages == ["1", "2"]
}

test "a short notice over a column's foot is followed, and one that leads nowhere marks its story" {
  pages: List<List<PageBox>> = [
    tall_story("a", 0, "Bridge to close", bridge_text)
      + tall_story("b", 2, "Library adds hours", "  The library will stay open late.")
      + [
        styled("on", cell(0, 1, 379, 390), "BRIDGE, Page 2", bold),
        styled("on2", cell(2, 1, 389, 400), "See LIBRARY, page 3", bold),
      ],
    bridge_rest,
  ]

  expect summary(pages) == "2 articles, 0 boxes not placed, 0 removed, 1 to check"
  expect edition_of(pages).articles.map(article => (article.pages, article.missing_page))
    == [(["1", "2"], none), (["1"], "3")]
}

table Pointer | text: Str {
  full        | "See BRIDGE, page 2"
  two_lines   | "BRIDGE\n(Continued on page 2)"
  cue_only    | "BRIDGE, Page 2"
  page_only   | "See Page 2"
  astray      | "See BRIDGE, page 3"
}

type Underneath = nothing | text | next_story | photograph | quote
type Rise = Int where -1 <= it <= 22
type Height = Int where 8 <= it <= 22

// Where a notice's box is in a column that ends at 400, and what comes under it.
data Laid {
  pointer: Pointer,
  rise: Rise,
  height: Height,
  is_short_column: Bool,
  underneath: Underneath,
}

fn Laid.pages(self, foot: Int, notice: Area) -> List<List<PageBox>> {
  top = if @is_short_column { 340 } else { 135 }
  under: List<PageBox> = match @underneath {
    :nothing => []
    :text => [body("u", cell(0, 1, 404, 500), "Mayor Lee.")]
    :next_story => [
      headline("t", cell(0, 1, 404, 440), "Fire damages home on Elm St.", 18.0),
      body("u", cell(0, 1, 444, 500), "Nobody was hurt."),
    ]
    :photograph => [picture("p", cell(0, 1, 404, 480)), caption("c", cell(0, 1, 482, 500))]
    :quote => [headline("q", cell(0, 1, 404, 440), "“It is old.”", 14.0)]
  }

  [
    [
      headline("h", cell(0, 1, top - 35, top - 5), "Bridge to close"),
      body("a", cell(0, 1, top, foot), bridge_text.trim_suffix(" summer.")),
      styled("on", notice, @pointer.text, bold),
    ] + under,
    bridge_rest,
  ]
}

test "a notice over its column's foot gives the edition that it would directly under it" (
  laid: Laid,
) {
  bottom = 400 - laid.rise
  edition = edition_of(laid.pages(400, cell(0, 1, bottom - laid.height, bottom)))
  expect edition.articles[0].pages.has("2") == (laid.pointer is not :astray)
  expect (edition.articles[0].missing_page == "3") == (laid.pointer is :astray)
  expect edition == edition_of(laid.pages(387, cell(0, 1, 389, 400)))
}

test "a notice is only on a column's foot if it ends within 2.5 ems of it, and is alone in its box" {
  (area, text, is_followed) = each(
    (Area(20.0, 366.5, 140.0, 11.0), "See BRIDGE, page 2", true),
    (Area(20.0, 366.0, 140.0, 11.0), "See BRIDGE, page 2", false),
    (Area(90.0, 385.0, 70.0, 30.0), "See BRIDGE, page 2", true),
    (Area(155.0, 385.0, 140.0, 11.0), "See BRIDGE, page 2", false),
    (Area(20.0, 378.0, 140.0, 22.0), "It is old.\nSee BRIDGE, page 2", false),
  )

  front = tall_story("a", 0, "Bridge to close", bridge_text) + [styled("on", area, text, bold)]
  expect outline([front, bridge_rest])[0] == if is_followed { "A on a xh xf x" } else { "A a" }
}

test "a notice that's laid over two stories' columns is reported, and neither gets its ending" {
  pointer = each(Pointer.all)
  other: List<PageBox> = each(
    tall_story("b", 1, "Library adds hours", bridge_text),
    [headline("B", cell(1, 1, 300, 330)), body("b", cell(1, 1, 335, 400))],
    [headline("B", cell(1, 1, 100, 130)), body("b", cell(1, 1, 135, 386))],
    [body("b", cell(1, 1, 200, 400))],
  )

  notice = styled("on", cell(0, 2, 388, 399), pointer.text, bold)
  edition =
    edition_of([tall_story("a", 0, "Bridge to close", bridge_text) + other + [notice], bridge_rest])
  expect edition.articles.all(article => article.pages == ["1"])
  expect edition.unplaced.any(entry => entry.id == "on" and entry.reason is :several_stories)
}

test "a short notice over two stories' columns is a rival to a short one, but not to a full one" {
  (last_line, pages) = each(("BRIDGE, Page 2", "1"), ("See BRIDGE, page 2", "1 2"))
  front = tall_story("a", 0, "One", bridge_text)
    + tall_story("b", 1, "Two", bridge_text)
    + tall_story("c", 3, "Three", "  It fell.\n{last_line}")
    + [styled("on", cell(0, 2, 388, 399), "BRIDGE, Page 2", bold)]
  expect edition_of([front, bridge_rest]).articles[2].pages.join(" ") == pages
}

test "a notice that's laid over two columns of one story is followed" {
  front: List<PageBox> = [
    headline("h", cell(0, 2, 100, 130), "Bridge to close"),
    body("a", cell(0, 1, 135, 400), bridge_text),
    body("b", cell(1, 1, 135, 400)),
    styled("on", cell(0, 2, 388, 399), each("See BRIDGE, page 2", "See Page 2"), bold),
  ]

  expect outline([front, bridge_rest]) == ["h on a b xh xf x"]
}
