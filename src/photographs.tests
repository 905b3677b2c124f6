import ./layouts { body, cell, headline, outline }
import ./samples { figure_in, story_in }

test "a picture over a headline goes with it, and not with the story above or beside it" {
  expect outline([
    story_in("a", cell(0, 4, 100, 300))
      + figure_in("p", cell(0, 3, 310, 500))
      + story_in("b", cell(0, 3, 510, 700))
      + story_in("s", cell(3, 1, 310, 700)),
  ]) == ["A a", "S s", "p p-cap B b"]
}

test "a picture that's set into a story stays there, whatever is under it" {
  expect outline([
    [
      headline("A", cell(0, 3, 100, 130)),
      body("a", cell(0, 1, 135, 500)),
      body("x", cell(1, 2, 135, 300)),
    ]
      + figure_in("p", cell(1, 2, 310, 500))
      + story_in("b", cell(1, 2, 505, 700)),
  ]) == ["A p p-cap a x", "B b"]
}

test "a picture beside a story of its own height goes with it" {
  expect outline([
    figure_in("p", cell(0, 2, 100, 400))
      + story_in("a", cell(2, 2, 100, 400))
      + story_in("b", cell(0, 4, 410, 600)),
  ]) == ["p p-cap A a", "B b"]
}

test "between two stacked stories, the nearer one has the picture" {
  around = story_in("a", cell(0, 2, 100, 300)) + story_in("b", cell(0, 2, 520, 700))
  expect outline([around + figure_in("p", cell(0, 2, 305, 500))]) == ["A p p-cap a", "B b"]
  expect outline([around + figure_in("p", cell(0, 2, 320, 515))]) == ["A a", "p p-cap B b"]
}

test "a picture that two stories have an equal claim to is reported with its caption" {
  boxes = each(
    story_in("a", cell(0, 2, 100, 300))
      + figure_in("p", cell(0, 2, 310, 510))
      + story_in("b", cell(0, 2, 520, 700)),
    story_in("a", cell(0, 1, 100, 400))
      + figure_in("p", cell(1, 2, 100, 400))
      + story_in("b", cell(3, 1, 100, 400)),
    story_in("a", cell(1, 2, 100, 400))
      + figure_in("p", cell(0, 1, 100, 400))
      + story_in("b", cell(0, 1, 411, 600)),
    story_in("a", cell(0, 1, 410, 600))
      + figure_in("p", cell(0, 2, 100, 400))
      + story_in("b", cell(1, 1, 410, 600)),
  )

  expect outline([boxes]) == ["A a", "B b", "p: several_stories", "p-cap: several_stories"]
}

test "text wraps under a picture that's beside its headline" {
  expect outline([
    story_in("a", cell(0, 1, 100, 600))
      + figure_in("p", cell(1, 2, 100, 400))
      + [body("x", cell(1, 1, 405, 600))],
  ]) == ["A p p-cap a x"]
}

test "a picture with a headline is an article" {
  expect outline([[headline("h", cell(0, 2, 100, 130))] + figure_in("p", cell(0, 2, 135, 400))])
    == ["h p p-cap"]
}
