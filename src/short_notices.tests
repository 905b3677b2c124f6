import ./edition { assemble }
import ./export { PageBox }
import ./layouts {
  body, bold, caption, cell, edition_of, headline, issue_of, outline, picture, styled, summary,
}
import ./samples { continuation }
import ./words { WordList }

const bridge_ending: List<PageBox> = [
  headline("j", cell(0, 1, 100, 130), "BRIDGE"),
  body(
    "x",
    cell(0, 1, 135, 300),
    "Continued from Page 1\n  It ends, in the type that most of the issue is in.",
  ),
]

fn bridge_story(text: Str) -> List<PageBox> {
  [headline("h", cell(0, 1, 100, 130), "Bridge to close"), body("a", cell(0, 1, 135, 300), text)]
}

test "short notices are followed, and aren't shown" {
  pages: List<List<PageBox>> = [
    [
      headline("bridge-head", cell(0, 1, 120, 142), "Bridge to close", 18.0),
      body(
        "bridge-1",
        cell(0, 1, 146, 179),
        "  The bridge will close in April,\nand the repairs will need the\napproval of",
      ),
      styled("bridge-on", cell(0, 1, 182, 193), "BRIDGE, Page 2", bold),
      headline("levy-head", cell(2, 1, 120, 142), "Levy passes", 18.0),
      body(
        "levy-1",
        cell(2, 1, 146, 179),
        "  The school levy passed by nine\nvotes on Tuesday, and it will pay\nfor a new",
      ),
      styled("levy-on", cell(2, 1, 182, 193), "See Page 3", bold),
    ],
    continuation("BRIDGE", "voters at a special meeting.", "bridge-2"),
    continuation("Levy", "roof on the gymnasium.", "levy-2"),
  ]

  expect summary(pages) == "2 articles, 0 boxes not placed, 0 removed, 0 to check"
  articles = edition_of(pages).articles
  expect articles.map(article => article.pages) == [["1", "2"], ["1", "3"]]
  expect articles.flat_map(article => article.body.map(block => block.text)) == [
    "The bridge will close in April, and the repairs will need the approval of voters at a "
      + "special meeting.",
    "The school levy passed by nine votes on Tuesday, and it will pay for a new roof on the "
      + "gymnasium.",
  ]
}

test "a short notice with two candidates joins neither" {
  pages: List<List<PageBox>> = [
    [
      headline("bridge-head", cell(0, 1, 120, 142), "Bridge to close", 18.0),
      body(
        "bridge-1",
        cell(0, 1, 146, 190),
        "  The bridge will close in April,\nand the repairs will need the\n"
          + "approval of the voters.\nBRIDGE, Page 2",
      ),
    ],
    continuation("BRIDGE", "  They will meet on March 30.", "left")
      + continuation("BRIDGE", "  The card club meets at noon.", "right", 2),
  ]

  edition = edition_of(pages)
  expect edition.articles[0].missing_page == "2"
  expect edition.unplaced.all(entry => entry.reason is :ambiguous_continuation)
  expect summary(pages) == "1 article, 6 boxes not placed, 0 removed, 1 to check"
}

test "a short line isn't joined to a headline with no continued-from notice" {
  other = [headline("k", cell(2, 1, 100, 130), "FAIR"), body("y", cell(2, 1, 135, 300))]
  pages = [bridge_story("  It fell.\nFAIR, Page 2"), bridge_ending + other]
  expect outline(pages) == ["h a", "k y", "j: stray_continuation", "x: stray_continuation"]
  expect edition_of(pages).articles[0].body[0].text == "It fell. FAIR, Page 2"
}

test "an index doesn't get the ending of text that has lost its headline" {
  expect outline([
    bridge_story("BRIDGE, Page 2") + [body("b", cell(3, 1, 600, 700), "It\nSee BRIDGE, page 2")],
    bridge_ending,
  ]) == ["h a", "b: no_headline", "j: stray_continuation", "x: stray_continuation"]
}

test "text runs on under an index line, to a real notice" {
  expect outline([
    bridge_story("  It fell.\nPHOTOS, Page 2")
      + [body("b", cell(0, 1, 305, 400), "  Then\nSee Page 2")],
    bridge_ending,
  ]) == ["h a b j x"]
}

test "a caption that ends with a short line stays whole, and with its photograph" {
  figure = [
    picture("p", cell(0, 1, 305, 400)),
    caption("c", cell(0, 1, 402, 425), "The span.\nBRIDGE, Page 2"),
  ]
  article = edition_of([bridge_story("  It fell.") + figure, bridge_ending]).articles[0]
  expect article.figures.map(figure_shown => figure_shown.caption) == ["The span. BRIDGE, Page 2"]
}

test "a short notice in the margin isn't a folio" {
  expect outline([
    [
      headline("h", cell(0, 1, 100, 130), "Bridge to close"),
      body("a", cell(0, 1, 135, 1150)),
      styled("n", cell(0, 1, 1152, 1163), "See Page 2", bold),
    ],
    bridge_ending + [styled("f", cell(3, 1, 1152, 1163), "See Page 1", bold)],
  ])[0] == "h n a j x"
}

test "a short notice goes by a headline that was first taken for a quote" {
  above: List<PageBox> = [
    headline("o", cell(0, 1, 20, 50), "Levy passes"),
    body("b", cell(0, 1, 55, 95)),
  ]
  story = [
    headline("h", cell(0, 1, 100, 130), "Bridge to close on Elm St."),
    body("a", cell(0, 1, 135, 300), "  It fell.\nSee Page 2"),
  ]

  expect outline([above + story, bridge_ending]) == ["o b", "h a j x"]
}

// The front page has drawn stories that end in a line about page 2, which has drawn continuations.
// A plain model says what each article should then be. With few topics, they often compete.
type Topic = bridge | school | harvest
type Form = full | cue_only | page_only | with_period
data Start { topic: Topic, form: Form, has_own_box: Bool }
data Rest { topic: Topic, is_from_front: Bool }
type Starts = List<Start> where it.size <= 4
type Rests = List<Rest> where it.size <= 4

fn Start.line(self, section: Str) -> Text {
  match @form {
    :full => "See {@topic.name.upper_ascii()}, Page {section}2"
    :cue_only => "{@topic.name.upper_ascii()}, Page {section}2"
    :page_only => "See Page {section}2"
    :with_period => "See Page {section}2."
  }
}

fn Start.boxes(self, at: Int, section: Str) -> List<PageBox> {
  title = headline("h{at}", cell(at, 1, 200, 230), "The {@topic.name} vote")
  text = "  Story {at} begins here, in the type that most of the issue is in."
  if not @has_own_box {
    return [title, body("a{at}", cell(at, 1, 235, 400), "{text}\n{@line(section)}")]
  }

  [
    title,
    body("a{at}", cell(at, 1, 235, 400), text),
    styled("n{at}", cell(at, 1, 403, 414), @line(section), bold),
  ]
}

fn Rest.boxes(self, at: Int) -> List<PageBox> {
  from = if @is_from_front { 1 } else { 3 }
  [
    headline("j{at}", cell(at, 1, 200, 230), @topic.name.upper_ascii()),
    body("b{at}", cell(at, 1, 235, 400), "Continued from Page {from}\n  Rest {at} ends here."),
  ]
}

fn Start.fits(self, rest: Rest) -> Bool { rest.is_from_front and rest.topic == @topic }

fn Start.is_notice(self, starts: [Start], rests: [Rest]) -> Bool {
  match @form {
    :full => true
    :with_period => false
    :cue_only | :page_only => rests.any(rest => {
      @fits(rest) and not starts.any(other => other.form is :full and other.fits(rest))
    })
  }
}

test "a story is whole or marked, and an index line is only text" (
  starts: Starts,
  rests: Rests,
  has_sections: Bool,
) {
  section = if has_sections { "A" } else { "" }
  var issue = issue_of([
    List.filled_by(starts.size, at => starts[at].boxes(at, section)).flat_map(boxes => boxes),
    List.filled_by(rests.size, at => rests[at].boxes(at)).flat_map(boxes => boxes),
  ])

  for edit page in issue.pages { page.label = "{section}{page.label}" }
  articles = assemble(issue, WordList("")).articles
  expect articles.size == starts.size

  notices = starts.filter(start => start.is_notice(starts, rests))
  for at, start in starts {
    is_notice = start.is_notice(starts, rests)
    is_joined = is_notice
      and rests.count(rest => start.fits(rest)) == 1
      and notices.count(other => other.topic == start.topic) == 1
    text = articles[at].body.map(block => block.text).join(" ")
    expect text.contains(start.line(section)) == not is_notice
    expect (articles[at].missing_page is not none) == (is_notice and not is_joined)
    for other, rest in rests {
      expect text.contains("Rest {other}") == (is_joined and start.fits(rest))
    }
  }
}
