// These tests run the real main on a simulated machine.
import json
import sim
import tasks
import server/scenarios { CommandResult, read_file, run_command, start_command, write_file }
import ./export { PageBox }
import ./inventory { Inventory, Item, Items, file_with }
import ./jumbles { Thrown, throw_all }
import ./layouts { issue_of }
import ./ledger { Reason }
import ./tool { Inputs, command, export_of, with_tool, written }

const small_issue = """
  \{"paper": "Courier", "date": "March 12, 1987", "pages": [
    \{"page": 1, "width": 790, "height": 1200, "boxes": [
      \{"id": "h", "x": 20, "y": 100, "width": 140, "height": 30, "size": 24, "text": "Bridge vote"},
      \{"id": "a", "x": 20, "y": 135, "width": 140, "height": 99, "size": 9,
        "text": "The coun-\\ncil met in Mill-\\nbrook."},
      \{"id": "p", "x": 20, "y": 240, "width": 140, "height": 99, "picture": "bridge.jpg"},
      \{"id": "c", "x": 20, "y": 341, "width": 140, "height": 12, "size": 7, "text": "The span."},
      \{"id": "b", "x": 400, "y": 600, "width": 140, "height": 99, "size": 9, "text": "Stray\\nwords."},
      \{"id": "e", "x": 400, "y": 900, "width": 140, "height": 99, "text": ""}]}]}
  """

const small_files: Inputs = [
  ("issue.json", small_issue),
  ("scans/bridge.jpg", "a photograph"),
  ("scans/1987/old.jpg", "another"),
]

test "writes the articles and the report" with scenarios {
  with_tool(small_files, () => {
    expect run_command(command)
      == CommandResult { stdout: "1 article, 1 box not placed, 1 removed, 1 to check\n" }

    expect written("report.txt") == """
      Courier, March 12, 1987

      Boxes that could not be placed (1)
        page 1, box b: no headline found for it: "Stray words."

      To check in the articles (1)
        page 1, "Bridge vote": the word list doesn't settle the hyphen in "Mill-brook" (box h)

      Boxes removed on purpose (1)
        page 1, box e: empty box

      """

    expect written("index.html").contains(`<a href="./01-bridge-vote.html">Bridge vote</a>`)
    expect written("01-bridge-vote.html").contains("<p>The council met in Mill-brook.</p>")

    document = json.parse(written("articles.json"))
    expect document.at("articles").item(0).at("body").item(0).at("text").text()
      == "The council met in Mill-brook."
    expect document.at("articles").item(0).at("warnings").item(0).text()
      == `the word list doesn't settle the hyphen in "Mill-brook"`
    expect document.at("unplaced").item(0).at("reason").text() == "no_headline"
  })
}

const sample_issue: [u8] = embed "../sample/issue.json"
const sample_words: [u8] = embed "../sample/words.txt"

test "the sample gives the report that README.md shows" with scenarios {
  with_tool(small_files, () => {
    write_file("issue.json", sample_issue)
    write_file("words.txt", sample_words)
    expect run_command(command).stdout == "2 articles, 2 boxes not placed, 6 removed, 2 to check\n"
    expect written("report.txt").starts_with("""
      The Millbrook Courier, March 12, 1987

      Boxes that could not be placed (2)
        page 2, box geese-photo: photograph, or its caption, with no story: picture geese.svg
        page 2, box geese-caption: photograph, or its caption, with no story: "The first geese of spring pass over Miller’s Pond."

      To check in the articles (2)
        page 1, "Science fair draws 60": incomplete: no continuation fits its notice for page 3 (box fair-1)
        page 1, "Science fair draws 60": the word list doesn't settle the hyphen in "Kowal-czyk" (box fair-head)

      Boxes removed on purpose (6)
        page 1, box nameplate: nameplate, folio or section name: "The Millbrook Courier"
      """)

    expect written("01-council-votes-to-close-span.html")
      .contains("must be borrowed, and that needs the approval of voters at a special meeting")
  })
}

const sample_decisions: [u8] = embed "../sample/decisions.txt"

test "the sample's decisions settle its lone photograph" with scenarios {
  with_tool(small_files, () => {
    write_file("issue.json", sample_issue)
    write_file("words.txt", sample_words)
    write_file("decisions.txt", sample_decisions)
    expect run_command("{command} --decisions decisions.txt").stdout
      == "3 articles, 0 boxes not placed, 6 removed, 2 to check\n"
    expect written("03-spring-comes-early.html").contains("The first geese of spring")
  })
}

test "copies the pictures that the articles use" with scenarios {
  name = each("bridge.jpg", "1987/old.jpg")
  with_tool(small_files, () => {
    write_file("issue.json", small_issue.replace("bridge.jpg", name))
    expect run_command("{command} --pictures scans").stdout.ends_with("1 to check\n")
    expect written("pictures/{name}") == read_file("scans/{name}")
  })
}

test "lists what it writes" with scenarios {
  with_tool(small_files, () => {
    write_file("issue.json", small_issue.replace("bridge.jpg", "1987/old.jpg"))
    expect run_command("{command} --pictures scans").exit_code == 0
    listed = json.decode<Inventory>(written("written.json"))
    expect (listed.paper, listed.date) == ("Courier", "March 12, 1987")

    var items = Items.of_pairs([("pictures", Item.folder), ("pictures/1987", Item.folder)])
    for name in [
      "articles.json", "report.txt", "01-bridge-vote.html", "index.html", "pictures/1987/old.jpg",
    ] {
      items[name] = file_with(written(name))
    }

    expect listed.items == items
  })
}

test "a picture that isn't in the folder is reported, and nothing else is copied for it"
    with scenarios {
  name = each("gone.jpg", "../words.txt", "/words.txt", "1987", "bridge.jpg/x")
  with_tool(small_files, () => {
    write_file("issue.json", small_issue.replace("bridge.jpg", name))
    expect run_command("{command} --pictures scans").stdout.ends_with("2 to check\n")
    expect written("report.txt")
      .contains("the picture \"{name}\" isn't in the pictures folder (box p)\n")
    expect read_file("site/words.txt") is none and read_file("site/pictures/words.txt") is none
  })
}

test "a folder that's in use is left alone" with scenarios {
  with_tool(small_files, () => {
    _ = run_command(command)
    write_file("site/report.txt", "corrected")
    expect run_command(command) == CommandResult {
      exit_code: 2,
      stderr: "articles: site isn't empty, so name a new folder for --out\n",
    }

    expect written("report.txt") == "corrected"
  })
}

test "two issues that are written to one folder at once aren't mixed" with scenarios {
  with_tool(small_files, () => {
    write_file("other.json", small_issue.replace("Courier", "Herald"))
    simulate(except: sim.FaultKind.all, () => {
      first = start_command(command)
      second = start_command(command.replace("issue", "other"))
      codes = [first.wait_for_exit(1m), second.wait_for_exit(1m)]
      expect codes.count(code => code == 0) == 1
      paper = if codes[0] == 0 { "Courier" } else { "Herald" }
      expect written("report.txt").contains(paper) and written("articles.json").contains(paper)
    })
  })
}

test "whatever fails, a folder with an index is complete" with scenarios {
  with_tool(small_files, () => {
    var exit_code = 0
    simulate(() => {
      exit_code = run_command("{command} --pictures scans").exit_code
    })

    if exit_code == 0 or read_file("site/index.html") is not none {
      expect written("index.html").ends_with("</html>\n")
      expect written("01-bridge-vote.html").ends_with("</html>\n")
      expect written("report.txt").ends_with("empty box\n")
      expect written("pictures/bridge.jpg") == "a photograph"
    }
  })
}

test "input that can't be used is refused before anything is written" with scenarios {
  with_tool(small_files, () => {
    expect run_command(command.replace("words.txt", "x"))
      == CommandResult { exit_code: 2, stderr: "articles: \"x\": no such file or folder\n" }

    write_file("issue.json", small_issue.replace("24", "-24"))
    expect run_command(command) == CommandResult {
      exit_code: 1,
      stderr: "articles: issue.json: \"pages[0].boxes[0].size\": must be more than 0\n",
    }

    expect read_file("site/articles.json") is none
  })
}

test "decisions are read from a file, and nothing is written if they're refused" with scenarios {
  deciding = "{command} --decisions decisions.txt"
  with_tool(small_files, () => {
    expect run_command(deciding) == CommandResult {
      exit_code: 2,
      stderr: "articles: \"decisions.txt\": no such file or folder\n",
    }

    write_file("decisions.txt", "issue March 19, 1987\ndrop b\n")
    expect run_command(deciding) == CommandResult {
      exit_code: 1,
      stderr: "articles: decisions.txt: line 1: "
        + "for this export, the file has to begin with \"issue March 12, 1987\"\n",
    }

    expect read_file("site/articles.json") is none

    write_file("decisions.txt", "issue March 12, 1987\ndrop b\n")
    expect run_command(deciding)
      == CommandResult { stdout: "1 article, 0 boxes not placed, 2 removed, 1 to check\n" }
    expect written("report.txt").contains(`page 1, box b: dropped by the editor: "Stray words."`)
  })
}

// Changes one byte of a valid export, or cuts it off there.
test "a damaged export is refused or assembled" (position: u16, new_byte: u8?) {
  var source = copy small_issue.bytes
  at = Int(position) % source.size
  if new_byte is some(byte) { source[at] = byte } else { source.truncate(at) }
  issue = export.read_issue(source) catch json.Error(_) { return }
  _ = tasks.isolated(
    limits: tasks.Limits { cpu: :total(1s), memory: 1 << 28 },
    () => report.as_text(assemble(issue, WordList(""))).size,
  )
}

// The <article> of each page that the index links to.
fn linked_articles() -> List<Text> {
  written("index.html").split_text(`<a href="./`).list()[1..].map(link => {
    copy written(link.cut('"').0).cut_text("<article>").1 else panic("a page has an article")
  })
}

// What a page has to have of a box, if that tells it from the others. A notice isn't shown.
fn trace_of(box: PageBox) -> Text? {
  if box.picture is some(name) { return "src=\"./pictures/{name}\"" }
  if not box.text.contains(box.id) { return none }
  box.text.lines().filter(line => not line.contains(" page ")).join(" ")
}

// A caption is also its pictures' description, which a reader doesn't see.
fn without_descriptions(html: Str) -> Text {
  parts = html.split_text(` alt="`).list()
  parts[0] + parts[1..].map(part => part.cut('"').1 else "").join("")
}

fn count_of_whole(html: Str, trace: Str) -> Int {
  html.count("{trace} ") + html.count("{trace}<") + html.count("{trace}>")
}

test "each box is on one web page or in report.txt" (thrown: List<Thrown>) with scenarios {
  pages = throw_all(thrown)
  with_tool(small_files, () => {
    write_file("issue.json", export_of(issue_of(pages)))
    expect run_command(command).exit_code == 0
    web_pages = linked_articles().map(html => without_descriptions(html))
    document = json.parse(written("articles.json"))
    articles = document.at("articles").items().list()
    expect web_pages.size == articles.size

    for page, boxes in pages {
      for box in boxes {
        start = "  page {page + 1}, box {box.id}: "
        listed = written("report.txt")
          .lines()
          .filter_map(line => line.strip_prefix(start))
          .map(rest => copy rest)
        homes = articles.map(
          article => article.at("boxes").items().list().count(id => id.text() == box.id)
        )
        expect listed.size + homes.sum() == 1
        expect listed.all(rest => Reason.all.any(reason => rest.starts_with(reason.text)))

        trace = trace_of(box) else continue
        for at, html in web_pages {
          is_hidden = articles[at].at("jump_headlines").items().any(line => line.text() == trace)
          expect count_of_whole(html, trace) == if is_hidden { 0 } else { homes[at] }
        }
      }
    }
  })
}
