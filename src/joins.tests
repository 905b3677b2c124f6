import ./decided { decide, decided_outline, refusal }
import ./export { PageBox }
import ./layouts { body, bold_line, cell, edition_of, warnings_of }
import ./report
import ./samples { bridge_text, continuation, figure, library_text, more_text, story }

// Either story on the first page could end with `j` or with `k`.
fn two_doubtful_stories() -> List<List<PageBox>> {
  [
    story("a", 0, "Bridge to close", "{bridge_text}\n(Continued on page 2)")
      + story("b", 2, "Library adds hours", "{library_text}\n(Continued on page 2)"),
    [
      bold_line("jf", 0, 100, "(Continued from page 1)"),
      body("j", cell(0, 1, 114, 214), "  The reading room opens in June."),
      bold_line("kf", 2, 100, "(Continued from page 1)"),
      body("k", cell(2, 1, 114, 214), "  The detour is four miles long."),
    ],
  ]
}

// Each of the two stories on the first page leads to one on the second.
fn two_joined_stories(opening: Str = "From page 1\n") -> List<List<PageBox>> {
  [
    story("a", 0, "One", "{bridge_text}\nSee BRIDGE, page 2")
      + story("b", 2, "Two", "{library_text}\nSee LIBRARY, page 2"),
    story("x", 0, "Bridge", "{opening}It ends.") + story("y", 2, "Library", "From page 1\nSo."),
  ]
}

test "joining one of two doubtful stories doesn't settle the other" {
  pages = two_doubtful_stories()
  line = "join {each("a", "A")} {each("k", "kf")}"
  expect decided_outline(pages, line)
    == ["A a kf k", "B b", "jf: ambiguous_continuation", "j: ambiguous_continuation"]

  edition = decide(pages, "{line}\njoin a k")
  expect report.summary(edition) == "2 articles, 2 boxes not placed, 0 removed, 1 to check"
  expect edition.articles.map(warnings_of)
    == [[], ["incomplete: more than one reading fits its notice for page 2 (box b)"]]
  expect decided_outline(pages, "join b j\n{line}") == ["A a kf k", "B b jf j"]
}

test "a join undoes the other joins at both of its ends" {
  expect decided_outline(two_joined_stories(), "join a y")
    == ["A a Y y", "B b", "X: stray_continuation", "x: stray_continuation"]
  expect decide(two_joined_stories(), "join a y").articles.map(warnings_of)
    == [[], ["incomplete: no continuation fits its notice for page 2 (box b)"]]
  expect decided_outline(two_joined_stories(""), "join a y") == ["A a Y y", "B b", "X x"]
}

test "a join that's already so changes nothing, not even a warning" {
  pages = two_joined_stories(each("", "From page 1\n"))
  expect decide(pages, "join a x\njoin B Y") == edition_of(pages)
}

test "any story can continue another, under a jump headline" {
  pages = [story("x", 0, "Later") + figure("p", 3, 500), story("a", 0, "One")]
  edition = decide(pages, "join a x\npublish p Words\njoin x p-cap")
  [article] = edition.articles else panic("expected one article")
  expect article.headline == "One" and article.jump_headlines == ["Later", "Words"]
  expect article.pages == ["2", "1"] and article.warnings.is_empty()
}

test "the editor's own headline can be a jump headline" {
  pages = [
    story("a", 0, "One"),
    story("b", 0, "Two") + [bold_line("s", 0, 230, "More"), body("c", cell(0, 1, 243, 300))],
  ]

  expect decided_outline(pages, "join a c\nheadline s") == ["A a s c", "B b"]
}

test "text in no story can continue one, and be added to and followed" {
  pages = [
    story("a", 0, "One"),
    [
      body("x", cell(0, 1, 100, 200)),
      body("y", cell(0, 1, 204, 300), "It goes on.\nSee FAIR, page 3"),
    ],
    story("z", 0, "Fair", "From page 2\nIt ends."),
  ]

  expect decided_outline(pages, "join a x")[..2] == ["A a x", "y: no_headline"]
  expect decided_outline(pages, "place y x\njoin a x") == ["A a x y Z z"]
  expect decided_outline(pages, "join x y\njoin a x") == ["A a x y Z z"]
}

test "an article is still incomplete if the joined story's own notice leads nowhere" {
  pages = [story("a", 0, "One"), continuation("FAIR", "{more_text}\nSee FAIR, page 3")]
  expect decide(pages, "join a j").articles.map(warnings_of)
    == [["incomplete: no continuation fits its notice for page 3 (box j)"]]
}

test "what can't be joined is refused" {
  var pages = two_joined_stories()
  pages[1].append(figure("p", 0, 600) + [body("t", cell(4, 1, 800, 900))])
  for (lines, expected) in [
    ("join a", "line 2: a box's id is missing"),
    ("join t x", "line 2: box t is in no story"),
    ("join a p", "line 2: box p is in no story"),
    ("join a x\njoin A y", "line 2 and line 3: two joins are at one end of a story"),
    ("join a x\njoin b X", "line 2 and line 3: two joins are at one end of a story"),
    ("join a A", "line 2: stories are joined in a circle"),
    ("join x a", "line 2: stories are joined in a circle"),
    ("join x b\njoin y a", "line 2 and line 3: stories are joined in a circle"),
    (
      "join a y\njoin x t",
      "line 3: box x ends up in no article (continuation that no article leads to)",
    ),
    ("join a t\ndrop t", "line 2 and line 3: box t is dropped, so no other decision can name it"),
    ("join a t\ndrop A", "line 2 and line 3: box a ends up in no article (dropped by the editor)"),
  ] {
    expect refusal(pages, lines) == expected
  }
}
