// These tests run the real main on a simulated machine, into a folder that it has written before.
import file_details
import sim
import server/scenarios {
  CommandResult, check_concurrent, main_host, read_file, remove_file, run_command, write_file,
}
import ./tool { Inputs, with_tool }

const bridge_issue = """
  \{"paper": "The Millbrook Courier", "date": "March 12, 1987", "pages": [
    \{"page": 1, "width": 630, "height": 900, "boxes": [
      \{"id": "h", "x": 20, "y": 100, "width": 290, "height": 22,
        "text": "Bridge to close", "font": "Helvetica", "size": 18, "bold": true},
      \{"id": "a", "x": 20, "y": 126, "width": 140, "height": 100, "font": "Times", "size": 9,
        "text": "  The council will close the bridge\\nin May, and expects the repairs to\\ntake most of the summer."},
      \{"id": "b", "x": 170, "y": 126, "width": 140, "height": 100, "font": "Times", "size": 9,
        "text": "  There will be more to tell in next\\nweek’s paper, after the council has\\nmet again on Monday night."}]},
    \{"page": 2, "width": 630, "height": 900, "boxes": [
      \{"id": "geese", "x": 20, "y": 100, "width": 290, "height": 120, "picture": "geese.jpg"},
      \{"id": "geese-cap", "x": 20, "y": 223, "width": 290, "height": 10,
        "text": "The first geese pass over the pond.", "font": "Helvetica", "size": 8, "italic": true},
      \{"id": "span", "x": 320, "y": 400, "width": 290, "height": 120, "picture": "span.jpg"},
      \{"id": "span cap", "x": 320, "y": 523, "width": 290, "height": 10,
        "text": "The bridge was built in 1911.", "font": "Helvetica", "size": 8, "italic": true},
      \{"id": "logo", "x": 20, "y": 700, "width": 140, "height": 60, "picture": "logo.jpg"}]}]}
  """

const plain = "issue.json --words words.txt"
const with_geese = "{plain} --pictures scans --decisions first.txt"
const without_geese = "{plain} --pictures scans --decisions second.txt"
const geese_page = "02-spring-comes-early.html"

const bridge_files: Inputs = [
  ("issue.json", bridge_issue),
  ("scans/geese.jpg", "geese"),
  ("scans/span.jpg", "span"),
  ("scans/logo.jpg", "logo"),
  (
    "first.txt",
    "issue March 12, 1987\npublish geese Spring comes early\nplace span h\ndrop logo\n",
  ),
  ("second.txt", "issue March 12, 1987\ndrop geese\nplace span h\ndrop logo\n"),
  ("faulty.txt", "issue March 12, 1987\ndrop ducks\n"),
]

type Files = Map<Text, Text>

fn files_in(folder: Str) -> Files {
  var files = Files()
  for path in main_host().edit_disk(disk => disk.files.keys()).sorted() {
    name = path.strip_prefix("{folder}/") else continue
    files[name] = read_file(path) else panic("it's listed")
  }

  files
}

fn together(take files: Files, more: Files) -> Files {
  for path, text in more { files[path] = text }
  files
}

fn is_folder(path: Str) -> Bool { main_host().edit_disk(disk => disk.is_folder(path)) }

fn again(command: Str) -> CommandResult { run_command("{command} --again --out site") }

// What the command writes into a new folder, which has to be given a new name each time.
fn fresh(command: Str, folder: Str = "fresh") -> Files {
  expect run_command("{command} --out {folder}").exit_code == 0
  files_in(folder)
}

fn expect_refusal(arguments: Str, exit_code: Int, message: Str) {
  before = files_in("site")
  expect run_command("{arguments} --out site")
    == CommandResult { exit_code, stderr: "articles: {message}\n" }
  expect files_in("site") == before
}

test "an issue is settled over several runs into one folder" with scenarios {
  with_tool(bridge_files, () => {
    expect run_command("{plain} --pictures scans --out site")
      == CommandResult { stdout: "1 article, 5 boxes not placed, 0 removed, 0 to check\n" }
    expect again(with_geese)
      == CommandResult { stdout: "2 articles, 0 boxes not placed, 1 removed, 0 to check\n" }
    expect files_in("site") == fresh(with_geese, "first")
    expect files_in("site").has(geese_page) and read_file("site/pictures/geese.jpg") == "geese"

    expect_refusal(without_geese, 2, "site isn't empty, so name a new folder for --out")
    write_file("next.json", bridge_issue.replace("March 12", "March 19"))
    expect_refusal(
      "next.json --words words.txt --again",
      2,
      "site has another issue: The Millbrook Courier, March 12, 1987",
    )
    expect_refusal(
      "{plain} --pictures scans --decisions faulty.txt --again",
      1,
      `faulty.txt: line 2: the export has no box "ducks"`,
    )

    expect again(without_geese)
      == CommandResult { stdout: "1 article, 0 boxes not placed, 3 removed, 0 to check\n" }
    expect files_in("site") == fresh(without_geese, "second")
    expect files_in("site").keys() == [
      "01-bridge-to-close.html", "articles.json", "index.html", "pictures/span.jpg", "report.txt",
      "written.json",
    ]
  })
}

test "with a new or empty folder, it's an ordinary run" with scenarios {
  is_there = each(false, true)
  with_tool(bridge_files, () => {
    if is_there {
      write_file("site/x", "")
      remove_file("site/x")
    }

    expect again("{plain} --decisions faulty.txt").exit_code == 1 and is_folder("site") == is_there
    expect again(with_geese).exit_code == 0
    expect files_in("site") == fresh(with_geese)
  })
}

test "another paper's folder is refused, and so is one that no run is known to have written"
    with scenarios {
  with_tool(bridge_files, () => {
    write_file("other.json", bridge_issue.replace("Courier", "Herald"))
    expect again("other.json --words words.txt").exit_code == 0
    command = "{plain} --decisions faulty.txt --again"
    expect_refusal(command, 2, "site has another issue: The Millbrook Herald, March 12, 1987")

    write_file("site/written.json", `{"paper": "The Millbrook Courier"}`)
    expect_refusal(command, 2, `site: written.json is damaged: "date": is needed`)

    remove_file("site/written.json")
    expect_refusal(
      command,
      2,
      "site has no written.json from an earlier run, so name a new folder for --out",
    )
  })
}

fn in_the_way(paths: Str) -> Text {
  "this run would overwrite or remove what you've changed or added, "
    + "so move these out of site first: {paths}"
}

test "a file that the editor has changed stops the run, until it's taken away" with scenarios {
  path = each(
    "01-bridge-to-close.html",
    geese_page,
    "index.html",
    "report.txt",
    "articles.json",
    "pictures/geese.jpg",
    "pictures/span.jpg",
  )
  command = each(with_geese, without_geese, plain)
  with_tool(bridge_files, () => {
    expect again(with_geese).exit_code == 0
    write_file("site/{path}", "corrected")
    expect_refusal("{command} --again", 2, in_the_way(path))

    remove_file("site/{path}")
    expect again(command).exit_code == 0
    expect files_in("site") == fresh(command)
    expect is_folder("site/pictures") == is_folder("fresh/pictures")
  })
}

test "a file that the editor added where the run has to write stops the run" with scenarios {
  path = each(geese_page, "{geese_page}/notes.txt", "pictures", "pictures/geese.jpg")
  with_tool(bridge_files, () => {
    expect again(plain).exit_code == 0
    write_file("site/{path}", "mine")
    expect_refusal("{with_geese} --again", 2, in_the_way(path.trim_suffix("/notes.txt")))
  })
}

fn unused(path: Str) -> Text {
  "articles: no article uses {path}, but it's yours, so it's still there\n"
}

test "the editor's other files stay" with scenarios {
  mine = Files.of(
    [
      "notes.txt",
      "03-letter.html",
      "drafts/{geese_page}",
      "pictures/.DS_Store",
      "pictures/a/me.jpg",
    ],
    path => (copy path, "mine"),
  )

  command = each(without_geese, plain)
  with_tool(bridge_files, () => {
    expect again(with_geese).exit_code == 0
    for path, text in mine { write_file("site/{path}", text) }
    expect again(command).stderr == unused("pictures/a/me.jpg")
    expect files_in("site") == together(fresh(command), mine)
  })
}

test "a picture that the editor put there stays, and is pointed out once it's unused"
    with scenarios {
  source = each("", "--pictures scans", "--pictures site/pictures")
  with_tool(bridge_files, () => {
    expect again("{plain} --decisions first.txt").exit_code == 0
    write_file("site/pictures/geese.jpg", "geese")
    write_file("site/pictures/span.jpg", "span")
    expect again("{plain} {source} --decisions first.txt")
      == CommandResult { stdout: "2 articles, 0 boxes not placed, 1 removed, 0 to check\n" }
    expect again("{plain} {source} --decisions second.txt") == CommandResult {
      stdout: "1 article, 0 boxes not placed, 3 removed, 0 to check\n",
      stderr: unused("pictures/geese.jpg"),
    }

    expect read_file("site/pictures/geese.jpg") == "geese"
    expect read_file("site/pictures/span.jpg") == "span" and not files_in("site").has(geese_page)
  })
}

test "a pictures folder that the editor made goes once the run has emptied it" with scenarios {
  with_tool(bridge_files, () => {
    expect again(plain).exit_code == 0
    write_file("site/pictures/geese.jpg", "mine")
    remove_file("site/pictures/geese.jpg")
    expect again(with_geese).exit_code == 0 and files_in("site") == fresh(with_geese)
    expect again(plain).exit_code == 0 and not is_folder("site/pictures")
  })
}

test "a page that the editor corrected just as the run does is the command's again" with scenarios {
  with_tool(bridge_files, () => {
    expect again(with_geese).exit_code == 0
    write_file("issue.json", bridge_issue.replace("the pond", "the lake"))
    page = read_file("site/{geese_page}") else panic("it was written")
    write_file("site/{geese_page}", page.replace("the pond", "the lake"))
    expect again(with_geese).exit_code == 0 and again(without_geese).exit_code == 0
    expect files_in("site") == fresh(without_geese)
  })
}

test "a picture is copied again when its scan changes or moves" with scenarios {
  (before, after) = each(
    ("geese.jpg", "geese.jpg"),
    ("old/1987/geese.jpg", "geese.jpg"),
    ("birds", "birds/geese.jpg"),
    ("birds/geese.jpg", "birds"),
  )

  with_tool(bridge_files, () => {
    for (name, source) in [(before, "earlier"), (after, "later")] {
      write_file("issue.json", bridge_issue.replace("geese.jpg", name))
      write_file("{source}/{name}", source)
      expect again(with_geese.replace("scans", source)).exit_code == 0
    }

    expect read_file("site/pictures/{after}") == "later" and not is_folder("site/pictures/old")
    expect files_in("site") == fresh(with_geese.replace("scans", "later"))
  })
}

test "whatever stops a run, an index means a whole site, and the next run finishes" with scenarios {
  set_time_limit(120s)
  (is_first, next) = each((true, without_geese), (false, without_geese), (false, with_geese))
  with_tool(bridge_files, () => {
    write_file("renamed.txt", "issue March 12, 1987\npublish geese Geese\nplace logo h\n")
    renamed = "{plain} --pictures scans --decisions renamed.txt"
    (before, after) = (fresh(with_geese, "before"), fresh(renamed, "after"))
    if not is_first { expect again(with_geese).exit_code == 0 }

    var exit_code = 0
    simulate(() => { exit_code = again(renamed).exit_code })

    left = files_in("site")
    if exit_code == 0 { expect left == after }
    if left.has("index.html") { expect left == before or left == after }

    expect again(next) == run_command("{next} --out fresh")
    expect files_in("site") == files_in("fresh")
  })
}

test "two runs into one folder take turns" with scenarios {
  (is_first, other) = each(
    (false, "{without_geese} --again"),
    (true, "{without_geese} --again"),
    (true, copy without_geese),
    (true, "next.json --words words.txt --again"),
  )

  with_tool(bridge_files, () => {
    write_file("next.json", bridge_issue.replace("March 12", "March 19"))
    if not is_first { expect again("{plain} --pictures scans").exit_code == 0 }
    check_concurrent("{with_geese} --again --out site", "{other} --out site")
  })
}

test "a disk with no locks can still be written to" with scenarios {
  with_tool(bridge_files, () => {
    main_host().edit_disk(disk => disk.has_flock = false)
    expect run_command("{with_geese} --out site").exit_code == 0
    expect again(without_geese).exit_code == 0
    expect files_in("site") == fresh(without_geese)
  })
}

test "a picture that can't be read is refused before anything changes" with scenarios {
  with_tool(bridge_files, () => {
    expect again(without_geese).exit_code == 0
    main_host().run_function(() => file_details.chmod("scans/geese.jpg", 0))
    expect_refusal("{with_geese} --again", 2, `"scans/geese.jpg": access is denied`)
  })
}

table Run    | command: Text {
  undecided  | plain
  geese      | with_geese
  no_geese   | without_geese
  no_scans   | "{plain} --decisions first.txt"
  renumbered | "{plain} --pictures scans --decisions renumbered.txt"
}

table Place    | path: Text {
  index        | "index.html"
  bridge_page  | "01-bridge-to-close.html"
  second_page  | geese_page
  geese_photo  | "pictures/geese.jpg"
  bridge_photo | "pictures/span.jpg"
  notes        | "notes.txt"
}

type Step = run(Run) | write(Place) | delete(Place)
type Steps = List<Step> where it.size <= 10

test "over any history, the editor's files stay, and the rest are as in a new folder" (steps: Steps)
    with scenarios {
  with_tool(bridge_files, () => {
    write_file("renumbered.txt", "issue March 12, 1987\ndrop h\npublish geese Spring comes early\n")
    var mine = Files(), last = fresh(with_geese)
    expect again(with_geese).exit_code == 0
    for at, step in steps {
      match step {
        :write(place) => {
          mine[place.path] = "version {at}"
          write_file("site/{place.path}", "version {at}")
        }
        :delete(place) => if read_file("site/{place.path}") is not none {
          _ = mine.swap_remove(place.path)
          remove_file("site/{place.path}")
        }
        :run(run) => {
          (before, wanted) = (files_in("site"), fresh(run.command, "fresh-{at}"))
          if mine.any((path, _) => last.has(path) or wanted.has(path)) {
            expect again(run.command).exit_code == 2 and files_in("site") == before
            continue
          }

          expect again(run.command).exit_code == 0
          expect files_in("site") == together(wanted, mine)
          last = wanted
        }
      }
    }
  })
}

fn loses_source(names: Str, folder: Str) -> Text {
  "this run would remove pictures from {folder}, which is its source, "
    + "so name a copy of that folder for --pictures: {names}"
}

test "a dropped picture isn't removed from the folder that's named as the source" with scenarios {
  with_tool(bridge_files, () => {
    expect run_command("{with_geese} --out site")
      == CommandResult { stdout: "2 articles, 0 boxes not placed, 1 removed, 0 to check\n" }
    expect_refusal(
      "{plain} --pictures site/pictures --decisions second.txt --again",
      2,
      loses_source("geese.jpg", "site/pictures"),
    )
  })
}

// A run's source of pictures, which may be the site's own copies under any name.
table Source | spelled: Text              | folder: Text {
  scans      | "scans"                    | "scans"
  copies     | "site/pictures"            | "site/pictures"
  dotted     | "./site/../site/pictures/" | "site/pictures"
  linked     | "shortcut"                 | "site/pictures"
  via_link   | "current/pictures"         | "site/pictures"
  subfolder  | "site/pictures/1987"       | "site/pictures/1987"
}

table Choice | lines: Text {
  undecided  | ""
  geese      | "publish geese Spring comes early"
  span       | "place span h\ndrop geese"
  every_one  | "publish geese Spring comes early\nplace span h\nplace logo h"
}

data Sourced { source: Source, choice: Choice }
type SourcedRuns = List<Sourced> where it.size <= 4

test "no run removes a picture that the export names from its source" (runs: SourcedRuns)
    with scenarios {
  with_tool(bridge_files, () => {
    // The export has a picture in the subfolder, and another of that name outside it.
    write_file("issue.json", bridge_issue.replace("logo.jpg", "1987/geese.jpg"))
    write_file("scans/1987/geese.jpg", "older geese")
    write_file("chosen.txt", "issue March 12, 1987\n{Choice.every_one.lines}")
    expect again("{plain} --pictures scans --decisions chosen.txt").exit_code == 0
    main_host().run_function(() => {
      file_details.make_symlink("site/pictures", "shortcut")
      file_details.make_symlink("site", "current")
    })

    for run in runs {
      write_file("chosen.txt", "issue March 12, 1987\n{run.choice.lines}")
      (site, source) = (files_in("site"), files_in(run.source.folder))
      outcome = again("{plain} --pictures {run.source.spelled} --decisions chosen.txt")
      for name in ["geese.jpg", "span.jpg", "1987/geese.jpg"] {
        if source.has(name) {
          expect files_in(run.source.folder).get(name) == source.get(name)
        }
      }

      if outcome.exit_code != 0 {
        expect outcome.exit_code == 2 and run.source is not :scans and files_in("site") == site
      }
    }
  })
}

test "the site's own pictures can be the source of a run that removes none of them" with scenarios {
  with_tool(bridge_files, () => {
    expect again(with_geese).exit_code == 0
    expect again(with_geese.replace("scans", "site/pictures")).exit_code == 0
    expect files_in("site") == fresh(with_geese)
  })
}

test "a picture that's in no article needn't be within reach" with scenarios {
  name = each("locked/logo.jpg", "../logo.jpg", "span.jpg/logo.jpg", "logo".repeat(99)[..])
  with_tool(bridge_files, () => {
    write_file("issue.json", bridge_issue.replace("logo.jpg", name))
    write_file("scans/locked/logo.jpg", "logo")
    main_host().run_function(() => file_details.chmod("scans/locked", 0))
    expect again(with_geese).exit_code == 0 and again(without_geese).exit_code == 0
  })
}
