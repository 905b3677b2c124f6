// Continuations that are printed under another story's headline.
import ./export { PageBox }
import ./layouts { body, bold, cell, edition_of, headline, outline, styled, summary }
import ./samples { bridge_text, tall_story }

test "a story keeps its headline and byline when a continuation is under that headline too" {
  (top, has_border) = (each(126, 180), each(false, true))
  rest = body("e", cell(1, 1, top, 320), "BRIDGE, continued from page 1\n  It reopens in the fall.")
  pages: List<List<PageBox>> = [
    tall_story(
      "a",
      0,
      "Bridge to close",
      "  The council will close it in May.\nSee BRIDGE, page 2",
    ),
    [
      headline("sh", cell(0, 2, 100, 122), "School board hires a principal", 18.0),
      body("s", cell(0, 1, 126, 326), "By Ann Lee\n  The board hired Jo Park."),
      PageBox { ..rest, has_border },
    ],
  ]

  expect summary(pages) == "2 articles, 0 boxes not placed, 0 removed, 0 to check"
  expect outline(pages) == ["A a e", "sh s"]
  expect edition_of(pages).articles.map(article => article.bylines) == [[], ["By Ann Lee"]]
}

type Opening = in_box | own_box | under_title | over_title | in_title
type Width = Int where 2 <= it <= 5
type Fall = Int where 0 <= it <= 70

// A continuation in a later column of another story's headline.
data Tucked {
  width: Width,
  column: u8,
  fall: Fall,
  opening: Opening,
  has_large_title: Bool,
  has_byline: Bool,
}

// The ids of the continuation's boxes begin with x.
fn Tucked.page(self) -> List<PageBox> {
  (column, top) = (1 + Int(@column) % (@width - 1), 140 + @fall)
  (first, second) = (cell(column, 1, top, top + 22), cell(column, 1, top + 24, top + 46))
  (from, size) = ("Continued from page 1", if @has_large_title { 24.0 } else { 14.0 })
  opening: List<PageBox> = match @opening {
    :in_box => [body("x1", first, "BRIDGE from page 1\n  It is old.")]
    :own_box => [styled("x1", first, "BRIDGE from page 1", bold)]
    :under_title => [headline("x1", first, "Bridge", size), styled("x2", second, from, bold)]
    :over_title => [styled("x1", first, from, bold), headline("x2", second, "Bridge", size)]
    :in_title => [headline("x1", first, "Bridge\n{from}", size)]
  }

  var page: List<PageBox> = [headline("h", cell(0, @width, 100, 122), "School hires", 18.0)]
  if @has_byline {
    page.push(styled("by", cell(0, 1, 126, 137), "By Ann Lee", bold))
  }

  for at in 0..column { page.push(body("s{at}", cell(at, 1, 140, 400), bridge_text)) }
  page + opening + [body("x", cell(column, 1, top + 24 * opening.size, 400), "  It reopens.")]
}

test "however a continuation opens under another story's headline, each keeps its own boxes" (
  tucked: Tucked,
) {
  page = tucked.page()
  ids = page.map(box => box.id)
  articles =
    edition_of([tall_story("a", 0, "Span", "  It fell.\nSee BRIDGE, page 2"), page]).articles
  expect articles.map(article => article.headline) == ["Span", "School hires"]
  expect articles[0].boxes == ["A", "a"] + ids.filter(id => id.starts_with("x"))
  expect articles[1].boxes == ids.filter(id => not id.starts_with("x"))
}
