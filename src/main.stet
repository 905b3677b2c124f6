// articles EXPORT --words FILE --out FOLDER [--again] [--pictures FOLDER] [--decisions FILE]
import cli
import io
import json
import system
import ./edition { Edition, assemble }
import ./export
import ./inventory { Inventory }
import ./output { Output }
import ./pictures { Originals }
import ./renewal { InTheWay, Renewal }
import ./report
import ./site
import ./words { WordList }

// Reassembles one issue of a newspaper into web articles, and reports the boxes it can't place.
data Options {
  export: cli.File,      // the issue's page layout, as JSON
  words: cli.File,       // the word list, with a word on each line
  out: cli.File,         // a new or empty folder to write to
  again: Bool,           // let --out be an earlier run of this issue, and bring it up to date
  pictures: cli.File?,   // the folder to copy the pictures from
  decisions: cli.File?,  // the editor's decisions, with one on each line
}

Options is cli.Cli {
  export as "EXPORT",
  words as "--words FILE",
  out as "--out FOLDER",
  pictures as "--pictures FOLDER",
  decisions as "--decisions FILE"
}

// Each holds the message for the user.
type Failure = bad_input(Text) | cannot_start(Text) | write_failed(Text)

fn read_decisions(file: cli.File?) -> Text? { io.read_text((try file).path()) }

fn read_edition(options: Options) -> Edition {
  source = io.read(options.export.path()) catch e { fail Failure.cannot_start("{e}") }
  list = io.read_text(options.words.path()) catch e { fail Failure.cannot_start("{e}") }
  decided = read_decisions(options.decisions) catch e { fail Failure.cannot_start("{e}") }
  issue = export.read_issue(source) catch e {
    fail Failure.bad_input("{options.export.text()}: {e}")
  }

  // The wrong folder is refused before a faulty decision is, as it is without `--again`.
  if options.again { _ = earlier_run(options, issue.paper, issue.date) }
  assemble(issue, WordList(list), decided) catch refusal {
    file = options.decisions else panic("only decisions are refused")
    fail Failure.bad_input("{file.text()}: {refusal.message()}")
  }
}

fn names_in_out(options: Options) -> List<Text> {
  io.list_names(options.out.path()) catch e {
    if e.reason is :missing { return [] }
    fail Failure.cannot_start("{e}")
  }
}

// A folder that's in use may hold another issue, or articles that the editor has corrected.
fn check_is_unused(options: Options) {
  if not names_in_out(options).is_empty() {
    fail Failure.cannot_start("{options.out.text()} isn't empty, so name a new folder for --out")
  }
}

// It's none if no run has saved anything in the folder. Any other folder has to be this issue's.
fn earlier_run(options: Options, paper: Str, date: Str) -> Inventory? {
  out = options.out.text()
  names = names_in_out(options)
  if names.all(name => inventory.is_unfinished(name)) { return none }
  if not names.has(inventory.file_name) {
    fail Failure.cannot_start(
      "{out} has no {inventory.file_name} from an earlier run, so name a new folder for --out"
    )
  }

  source = io.Folder.open_to_read(options.out.path()).read(inventory.file_name) catch e {
    fail Failure.cannot_start("{e}")
  }

  earlier = json.decode_saved<Inventory>(source) catch e {
    fail Failure.cannot_start("{out}: {inventory.file_name} is damaged: {e}")
  }

  if earlier.paper != paper or earlier.date != date {
    fail Failure.cannot_start("{out} has another issue: {earlier.paper}, {earlier.date}")
  }

  earlier
}

fn find_originals(options: Options, edit edition: Edition) -> Originals? {
  folder = io.Folder.open_to_read((try options.pictures).path())
  names = pictures.look_for(edit edition, folder)
  Originals { folder, names, exported: pictures.all_in(edition) }
}

// It's none for an ordinary run.
fn plan_renewal(options: Options, edition: Edition, made: Output, out: io.Folder) -> Renewal? {
  if not options.again {
    check_is_unused(options)
    return none
  }

  earlier = try earlier_run(options, edition.paper, edition.date)
  made.plan_over(earlier, out) catch e {
    fail Failure.cannot_start(match e {
      io.Error(problem) => "{problem}"
      InTheWay(mine) => "this run would overwrite or remove what you've changed or added, "
        + "so move these out of {options.out.text()} first: {mine.paths.join(", ")}"
    })
  }
}

// The copies of an earlier run are the editor's originals once `--pictures` names their folder.
fn check_source_is_kept(options: Options, originals: Originals?, out: io.Folder, plan: Renewal) {
  (some(source), some(found)) = (options.pictures, originals) else return
  lost = found.lost_with(plan.removed.map(entry => entry.0), out) catch e {
    fail Failure.cannot_start("{e}")
  }

  if not lost.is_empty() {
    fail Failure.cannot_start(
      "this run would remove pictures from {source.text()}, which is its source, "
        + "so name a copy of that folder for --pictures: {lost.join(", ")}"
    )
  }
}

// Some network disks have no locks. A run there still only removes what it knows to be its own.
fn take_turn(out: io.Folder) -> io.Lock? {
  out.lock() catch io.Error { reason: :unsupported, .. } { return none }
}

fn incomplete(problem: io.Error) -> Failure { :write_failed("the output is incomplete: {problem}") }

fn write_edition(options: Options, edition: Edition, originals: Originals?) {
  // The report and each article's page are saved.
  claim if succeeds {
    any io.Folder.save_new(_, _, bytes) returned _ { bytes == report.as_text(edition) }
  }

  claim if succeeds {
    every article in edition.articles {
      any io.Folder.save_new(_, _, bytes) returned _ {
        bytes == site.article_page(edition, article)
      }
    }
  }

  made = Output(edition, originals) catch e { fail Failure.cannot_start("{e}") }
  out = io.Folder.open_or_create(options.out.path()) catch e { fail incomplete(e) }

  // Another run may have written there since the folder was first checked.
  _lock = take_turn(out) catch e { fail incomplete(e) }
  if plan_renewal(options, edition, made, out) is some(plan) {
    check_source_is_kept(options, originals, out, plan)
    made.write_again(originals, out, plan) catch e { fail incomplete(e) }
    for path in pictures.unused_among(plan.left_alone, edition) {
      io.print_error("articles: no article uses {path}, but it's yours, so it's still there")
    }
  } else {
    made.write(originals, out) catch e { fail incomplete(e) }
  }
}

fn run(options: Options) {
  // Only `write` and `write_again` change what's in the folder.
  claim never uses files except [
    files.read,
    io.Folder.open_or_create,
    io.Folder.lock,
    Output.write,
    Output.write_again,
  ]

  // So only `--again` overwrites or removes anything, and a run that's refused changes nothing.
  claim if not options.again { Output.write_again never called }
  claim if fails Failure.bad_input(_) | Failure.cannot_start(_) {
    Output.write never called and Output.write_again never called
  }

  if not options.again { check_is_unused(options) }
  var edition = read_edition(options)
  originals = find_originals(options, edit edition) catch e { fail Failure.cannot_start("{e}") }
  write_edition(options, edition, originals)
  Console.print(report.summary(edition))
}

fn report_error(exit_code: u8, message: Str) -> u8 {
  io.report(exit_code, "articles: {system.unquoted_line(message)}")
}

fn main() -> u8 {
  options = cli.read<Options>("articles") catch e { return cli.report(e) }
  run(options) catch failure {
    return match failure {
      :bad_input(message) => report_error(1, message)
      :cannot_start(message) => report_error(2, message)
      :write_failed(message) => report_error(3, message)
    }
  }

  0
}
