// Runs the command on small issues in which several rules meet.
import json
import server/scenarios { CommandResult, read_file, run_command, write_file }
import ./export { Issue, Page, PageBox }
import ./geometry { Area }
import ./layouts {
  body, caption, cell, frame, headline, issue_of, picture, quote_type, small, styled,
}
import ./tool { command, export_of, with_tool, written }

// Its pages are 630 by 900.
fn with_issue(pages: [List<PageBox>], scene: fn(), labels: [Str] = ["1", "2"]) {
  area = Area(0.0, 0.0, 630.0, 900.0)
  issue = Issue {
    ..issue_of(pages),
    pages: labels[..pages.size].map(label => Page { label, area }),
  }

  with_tool([("issue.json", export_of(issue))], scene)
}

fn expect_summary(summary: Str, options: Str = "") {
  expect run_command("{command} {options}".trim()) == CommandResult { stdout: "{summary}\n" }
}

// Each article's paragraphs, with a bar between them.
fn texts() -> List<Text> {
  document = json.parse(written("articles.json"))
  document.at("articles").items().list().map(article => {
    article.at("body").items().list().map(block => block.at("text").text()).join("|")
  })
}

// The report's lines, less its headings.
fn reported() -> List<Text> {
  written("report.txt").lines().filter_map(line => line.strip_prefix("  ")).map(line => copy line)
}

test "one issue can have a cue line, a false byline, an index line and a headline that ends in St."
    with scenarios {
  pages: List<List<PageBox>> = [
    [
      headline("h1", cell(0, 1, 100, 122), "Council to close span", 18.0),
      body("a", cell(0, 1, 126, 226), "  It will close in May.\nBRIDGE\nContinued on page 2"),
      headline("h2", cell(2, 2, 100, 122), "Library adds hours", 18.0),
      body("b", cell(2, 1, 126, 226), "  The plan was opposed"),
      body("c", cell(3, 1, 126, 226), "by Mayor Ann Lee.\nPHOTOS, Page 2"),
      headline("h3", cell(0, 2, 400, 422), "Levy passes", 18.0),
      body("d", cell(0, 2, 426, 476), "  The school levy passed by nine votes on Tuesday."),
      headline("h4", cell(0, 2, 486, 508), "Fire damages home on Elm St.", 18.0),
      body("e", cell(0, 2, 512, 562), "  It began in the kitchen, and\nFIRE, Page 2"),
    ],
    [
      body("x", cell(0, 1, 100, 200), "BRIDGE from page 1\n  It reopens in the fall."),
      body("y", cell(2, 1, 100, 200), "FIRE from page 1\nnobody was hurt."),
    ],
  ]

  with_issue(pages, () => {
    expect_summary("4 articles, 0 boxes not placed, 0 removed, 1 to check")
    expect texts() == [
      "It will close in May.|It reopens in the fall.",
      "The plan was opposed by Mayor Ann Lee. PHOTOS, Page 2",
      "The school levy passed by nine votes on Tuesday.",
      "It began in the kitchen, and nobody was hurt.",
    ]

    expect reported()
      == [`page 1, "Library adds hours": the text stops in the middle of a sentence (box h2)`]
  })
}

test "a bare page number is in its notice's section, and a word is repaired across the jump"
    with scenarios {
  pages: List<List<PageBox>> = [
    [],
    [body("x", cell(0, 1, 100, 200), "FAIR from page 1\n  The judges meet on Friday.")],
    [
      headline("h", cell(0, 2, 100, 122), "Fair opens", 18.0),
      body("a", cell(0, 1, 126, 226), "  The prizes come from the coun-\nSee FAIR, page 2"),
    ],
    [body("y", cell(0, 1, 100, 200), "FAIR from page 1\ncil and the grange.")],
  ]

  with_issue(pages, labels: ["A1", "A2", "B1", "B2"], () => {
    expect_summary("1 article, 1 box not placed, 0 removed, 0 to check")
    expect texts() == ["The prizes come from the council and the grange."]
    expect reported()[0].starts_with("page A2, box x: continuation that no article leads to")
  })
}

test "an initial and a hyphen that the word list reads both ways are listed to check"
    with scenarios {
  page: List<PageBox> = [
    headline("h", cell(0, 2, 100, 122), "Coach stays", 18.0),
    headline("i", Area(20.0, 126.0, 20.0, 28.0), "A", 30.0),
    body(
      "a",
      cell(0, 1, 126, 226),
      "new coach told the coun-\ncil that she will re-\nsign in May.",
    ),
  ]

  with_issue([page], () => {
    write_file("words.txt", "council\nnew\nanew\nresign\nre-sign\n")
    expect_summary("1 article, 0 boxes not placed, 0 removed, 2 to check")
    expect reported().map(line => line.split('"').get(3) else "") == ["Anew", "re-sign"]
  })
}

test "what isn't news is removed, and a photograph between two stories is reported" with scenarios {
  page: List<PageBox> = [
    headline("name", cell(0, 4, 20, 70), "The Millbrook Courier", 40.0),
    headline("h1", cell(0, 2, 100, 122), "Bridge to close", 18.0),
    body("a", cell(0, 2, 126, 226), "  The council will close it in May, the town engineer said."),
    picture("p", cell(0, 2, 236, 336)),
    caption("c", cell(0, 2, 339, 349), "Main Street at noon."),
    headline("h2", cell(0, 2, 359, 381), "Paving begins", 18.0),
    body("b", cell(0, 2, 385, 485), "  The work will take six weeks."),
    body("blank", cell(2, 1, 600, 650), ""),
    body("spare", Area(700.0, 100.0, 140.0, 50.0), "  This was cut."),
    small("folio", cell(0, 1, 870, 880), "Page 1"),
  ]

  with_issue([page], () => {
    expect_summary("2 articles, 2 boxes not placed, 4 removed, 0 to check")
    expect reported() == [
      "page 1, box p: could belong to more than one story: picture p.jpg",
      `page 1, box c: could belong to more than one story: "Main Street at noon."`,
      `page 1, box name: nameplate, folio or section name: "The Millbrook Courier"`,
      "page 1, box blank: empty box",
      `page 1, box spare: outside the page: "This was cut."`,
      `page 1, box folio: nameplate, folio or section name: "Page 1"`,
    ]
  })
}

test "news brings back a page that has a label by its border" with scenarios {
  text = "  The board hired Jo Park, who\nhas taught in Dover for ten years."
  page: List<PageBox> = [
    frame("rule", Area(10.0, 60.0, 610.0, 780.0)),
    headline("h", cell(0, 2, 100, 122), "School hires a principal", 18.0),
    body("a", cell(0, 1, 126, 226), text),
    picture("p", cell(2, 2, 670, 820)),
    small("m", cell(2, 2, 824, 832), "Advertisement"),
  ]

  with_issue([page], () => {
    write_file("decisions.txt", "issue March 12, 1987\nnews a\ndrop p\ndrop m\n")
    expect_summary(
      "1 article, 0 boxes not placed, 3 removed, 0 to check",
      "--decisions decisions.txt",
    )
    expect texts() == ["The board hired Jo Park, who has taught in Dover for ten years."]
  })
}

fn pictured_story(column: Int, title: Str, file: Str) -> List<PageBox> {
  [
    headline("h{column}", cell(column, 1, 100, 122), title, 18.0),
    PageBox { ..picture("p{column}", cell(column, 1, 126, 206)), picture: file },
    caption("c{column}", cell(column, 1, 209, 219), "A view."),
    body("a{column}", cell(column, 1, 225, 325), "  The work starts on Monday."),
  ]
}

test "a picture that's in the folder is copied, and those that aren't are listed" with scenarios {
  page = pictured_story(0, "Bridge to close", "span.jpg")
    + pictured_story(1, "Paving begins", "gone.jpg")
    + pictured_story(2, "Fair opens", "../words.txt")
  with_issue([page], () => {
    write_file("scans/span.jpg", "span")
    expect_summary("3 articles, 0 boxes not placed, 0 removed, 2 to check", "--pictures scans")
    expect written("pictures/span.jpg") == "span" and read_file("site/words.txt") is none
    expect reported() == [
      `page 1, "Paving begins": the picture "gone.jpg" isn't in the pictures folder (box p1)`,
      `page 1, "Fair opens": the picture "../words.txt" isn't in the pictures folder (box p2)`,
    ]
  })
}

test "a headline in single marks that its story doesn't repeat opens an article" with scenarios {
  page: List<PageBox> = [
    headline("h", cell(0, 1, 100, 122), "Bridge to close", 18.0),
    body("a", cell(0, 1, 126, 226), "  The council will close it in May."),
    styled("q", cell(0, 1, 236, 272), "‘We will rebuild’", quote_type),
    body("b", cell(0, 1, 276, 376), "  The Cruz barn burned on Sunday."),
  ]

  with_issue([page], () => {
    expect_summary("2 articles, 0 boxes not placed, 0 removed, 0 to check")
    expect texts() == ["The council will close it in May.", "The Cruz barn burned on Sunday."]
  })
}

test "an id that's on two pages is refused, and nothing is written" with scenarios {
  pages: List<List<PageBox>> = [
    [
      headline("h", cell(0, 1, 100, 122), "Bridge to close", 18.0),
      body("a", cell(0, 1, 126, 226), "  It closes in May."),
    ],
    [body("a", cell(0, 1, 126, 226), "  It reopens in the fall.")],
  ]

  with_issue(pages, () => {
    expect run_command(command) == CommandResult {
      exit_code: 1,
      stderr: "articles: issue.json: \"pages[1].boxes[0].id\": is also an earlier box's id\n",
    }

    expect read_file("site/written.json") is none and read_file("site/articles.json") is none
  })
}
