import ./decided { decide, decided_outline }
import ./layouts { body, bold_line, cell, headline, warnings_of }
import ./report
import ./samples { bridge_text, continuation, figure, library_text, quoted_story, story }

test "a dropped headline takes its article along, and a quote that's no longer repeated is kept" {
  pages = [
    quoted_story("  “We cannot wait for another winter,”\nLee said.")
      + story("c", 3, "Library adds hours", "{library_text}\nSee LIBRARY, page 2"),
    continuation("LIBRARY", "  The reading room opens in June."),
  ]

  edition = decide(pages, "drop b\ndrop C")
  expect report.summary(edition) == "1 article, 0 boxes not placed, 6 removed, 1 to check"
  expect edition.articles[0].quotes == ["“We cannot wait for another winter.”"]
  expect report.as_text(edition).count(": dropped by the editor") == 6
}

test "a picture and its caption are dropped together, as are a quote and its signature" {
  page = story("a", 0, "One") + figure("p", 0, 230) + [
    headline("q", cell(0, 1, 310, 340), "“It is not there.”", 14.0),
    body("s", cell(0, 1, 342, 353), "— Ann Lee"),
    body("b", cell(0, 1, 357, 400)),
  ]

  expect decided_outline([page], "drop {each("p", "p-cap")}\ndrop {each("q", "s")}")
    == ["A a b", "p: dropped", "p-cap: dropped", "q: dropped", "s: dropped"]
}

test "a jump headline is dropped alone, and a headline may be left with no story" {
  pages = [
    story("a", 0, "One", "{bridge_text}\nSee BRIDGE, page 2") + story("b", 2, "Two"),
    continuation("BRIDGE", "  It ends."),
  ]

  expect decided_outline(pages, "drop jh\ndrop b\ndrop b")
    == ["A a jf j", "B: no_story", "b: dropped", "jh: dropped"]
}

test "a story is still incomplete when its notice, or one of its two candidates, is dropped" {
  pages = [
    story("a", 0, "One") + [bold_line("n", 0, 230, "See BRIDGE, page 2")],
    story("x", 0, "Bridge", "From page 1\nIt ends.") + story("y", 2, "Bridge", "From page 1\nSo."),
  ]

  expect decide(pages, each("drop n", "drop X\ndrop x")).articles.map(warnings_of)
    == [["incomplete: more than one reading fits its notice for page 2 (box n)"]]
}

test "a part that's dropped takes its page and its warning along" {
  pages = [story("a", 0, "One", "{bridge_text}\nSee BRIDGE, page 2"), story("x", 0, "Bridge")]
  expect decide(pages, "drop X").articles[0].warnings.size == 1

  article = decide(pages, "drop X\ndrop x").articles[0]
  expect article.pages == ["1"] and article.warnings.is_empty()
}
