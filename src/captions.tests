import ./article { Figure }
import ./export { PageBox }
import ./layouts { body, caption, cell, edition_of, headline, outline, picture }

// A headline over three columns, with text in the first.
fn story_with(boxes: List<PageBox>) -> List<PageBox> {
  [headline("h", cell(0, 3, 100, 130)), body("a", cell(0, 1, 135, 900))] + boxes
}

fn figures_of(boxes: List<PageBox>) -> List<Figure> {
  edition = edition_of([story_with(boxes)])
  expect edition.unplaced.is_empty()
  edition.articles[0].figures
}

test "a caption and a credit go with the picture over them, and the text runs on under them" {
  boxes = [
    body("b", cell(1, 1, 345, 500), "Two."),
    caption("c", cell(1, 2, 312, 340), "The coun-\ncil meets."),
    caption("credit", cell(2, 1, 301, 310), "Staff photo by Ann Lee"),
    picture("p", cell(1, 2, 135, 300)),
  ]

  expect figures_of(boxes) == [
    Figure { pictures: ["p.jpg"], caption: "The council meets.", credit: "Staff photo by Ann Lee" },
  ]
  expect edition_of([story_with(boxes)]).articles[0].body.size == 2
}

test "a caption under two pictures keeps both" {
  expect figures_of([
    picture("right", cell(2, 1, 134, 300)),
    picture("left", cell(1, 1, 135, 300)),
    caption("c", cell(1, 2, 303, 330), "Before and after."),
  ]) == [Figure { pictures: ["left.jpg", "right.jpg"], caption: "Before and after." }]
}

test "a picture that overlaps another doesn't take its caption away" {
  expect figures_of([
    picture("p", cell(1, 2, 135, 300)),
    picture("inset", cell(2, 1, 250, 312)),
    caption("c", cell(1, 2, 304, 330), "Here."),
  ]) == [Figure { pictures: ["p.jpg", "inset.jpg"], caption: "Here." }]
}

test "stacked pictures keep their own captions" {
  expect figures_of([
    picture("p", cell(1, 2, 135, 300)),
    caption("c", cell(1, 2, 303, 320), "One."),
    picture("q", cell(1, 2, 322, 500)),
    caption("d", cell(1, 2, 503, 520), "Two."),
  ]).map(figure => (figure.pictures[0], figure.caption)) == [("p.jpg", "One."), ("q.jpg", "Two.")]
}

test "a caption may be beside its picture, on it or over it" {
  area = each(cell(2, 1, 250, 300), cell(1, 1, 270, 300), cell(1, 1, 133, 148))
  expect figures_of([picture("p", cell(1, 1, 150, 300)), caption("c", area, "Here.")])
    == [Figure { pictures: ["p.jpg"], caption: "Here." }]
}

test "body type is only a caption if it spans a wide picture" {
  wide = [picture("p", cell(1, 2, 135, 300)), body("c", cell(1, 2, 303, 330), "Here.")]
  narrow = [picture("p", cell(1, 1, 135, 300)), body("c", cell(1, 1, 303, 330), "Here.")]
  expect figures_of(wide)[0].caption == "Here." and figures_of(narrow)[0].caption == ""
}

test "a photograph with no story is reported with its caption" {
  expect outline([
    story_with([picture("p", cell(3, 2, 950, 1050)), caption("c", cell(3, 2, 1053, 1070))]),
  ]) == ["h a", "p: lone_photograph", "c: lone_photograph"]
}
