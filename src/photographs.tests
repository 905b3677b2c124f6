import ./export { PageBox }
import ./layouts { body, caption, cell, headline, outline, picture }

// A headline, whose id is the name in capitals, over one box of text.
fn story(name: Str, column: Int, span: Int, top: Int, bottom: Int) -> List<PageBox> {
  [
    headline(name.upper_ascii(), cell(column, span, top, top + 30)),
    body(name, cell(column, span, top + 35, bottom)),
  ]
}

fn figure(column: Int, span: Int, top: Int, bottom: Int) -> List<PageBox> {
  [
    picture("p", cell(column, span, top, bottom - 20)),
    caption("c", cell(column, span, bottom - 17, bottom)),
  ]
}

test "a picture over a headline goes with it, and not with the story above or beside it" {
  expect outline([
    story("a", 0, 4, 100, 300)
      + figure(0, 3, 310, 500)
      + story("b", 0, 3, 510, 700)
      + story("s", 3, 1, 310, 700),
  ]) == ["A a", "S s", "p c B b"]
}

test "a picture that's set into a story stays there, whatever is under it" {
  expect outline([
    [
      headline("A", cell(0, 3, 100, 130)),
      body("a", cell(0, 1, 135, 500)),
      body("x", cell(1, 2, 135, 300)),
    ]
      + figure(1, 2, 310, 500)
      + story("b", 1, 2, 505, 700),
  ]) == ["A p c a x", "B b"]
}

test "a picture beside a story of its own height goes with it" {
  expect outline([figure(0, 2, 100, 400) + story("a", 2, 2, 100, 400) + story("b", 0, 4, 410, 600)])
    == ["p c A a", "B b"]
}

test "between two stacked stories, the nearer one has the picture" {
  around = story("a", 0, 2, 100, 300) + story("b", 0, 2, 520, 700)
  expect outline([around + figure(0, 2, 305, 500)]) == ["A p c a", "B b"]
  expect outline([around + figure(0, 2, 320, 515)]) == ["A a", "p c B b"]
}

test "a picture that two stories have an equal claim to is reported with its caption" {
  boxes = each(
    story("a", 0, 2, 100, 300) + figure(0, 2, 310, 510) + story("b", 0, 2, 520, 700),
    story("a", 0, 1, 100, 400) + figure(1, 2, 100, 400) + story("b", 3, 1, 100, 400),
    story("a", 1, 2, 100, 400) + figure(0, 1, 100, 400) + story("b", 0, 1, 411, 600),
    story("a", 0, 1, 410, 600) + figure(0, 2, 100, 400) + story("b", 1, 1, 410, 600),
  )

  expect outline([boxes]) == ["A a", "B b", "p: several_stories", "c: several_stories"]
}

test "text wraps under a picture that's beside its headline" {
  expect outline([
    story("a", 0, 1, 100, 600) + figure(1, 2, 100, 400) + [body("x", cell(1, 1, 405, 600))],
  ]) == ["A p c a x"]
}

test "a picture with a headline is an article" {
  expect outline([[headline("h", cell(0, 2, 100, 130))] + figure(0, 2, 135, 400)]) == ["h p c"]
}
