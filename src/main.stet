// articles EXPORT --words FILE --out FOLDER [--pictures FOLDER] [--decisions FILE]
import cli
import io
import system
import ./edition { Edition, assemble }
import ./export
import ./output { Output }
import ./pictures { Originals }
import ./report
import ./site
import ./words { WordList }

// Reassembles one issue of a newspaper into web articles, and reports the boxes it can't place.
data Options {
  export: cli.File,      // the issue's page layout, as JSON
  words: cli.File,       // the word list, with a word on each line
  out: cli.File,         // a new or empty folder to write to
  pictures: cli.File?,   // the folder to copy the pictures from
  decisions: cli.File?,  // the editor's decisions, with one on each line
}

Options is cli.Cli {
  export as "EXPORT",
  words as "--words FILE",
  out as "--out FOLDER",
  pictures as "--pictures FOLDER",
  decisions as "--decisions FILE"
}

// Each holds the message for the user.
type Failure = bad_input(Text) | cannot_start(Text) | write_failed(Text)

fn read_decisions(file: cli.File?) -> Text? { io.read_text((try file).path()) }

fn read_edition(options: Options) -> Edition {
  source = io.read(options.export.path()) catch e { fail Failure.cannot_start("{e}") }
  list = io.read_text(options.words.path()) catch e { fail Failure.cannot_start("{e}") }
  decided = read_decisions(options.decisions) catch e { fail Failure.cannot_start("{e}") }
  issue = export.read_issue(source) catch e {
    fail Failure.bad_input("{options.export.text()}: {e}")
  }

  assemble(issue, WordList(list), decided) catch refusal {
    file = options.decisions else panic("only decisions are refused")
    fail Failure.bad_input("{file.text()}: {refusal.message()}")
  }
}

// A folder that's in use may hold another issue, or articles that the editor has corrected.
fn check_is_unused(options: Options) {
  names = io.list_names(options.out.path()) catch e {
    if e.reason is :missing { return }
    fail Failure.cannot_start("{e}")
  }

  if not names.is_empty() {
    fail Failure.cannot_start("{options.out.text()} isn't empty, so name a new folder for --out")
  }
}

fn find_originals(options: Options, edit edition: Edition) -> Originals? {
  folder = io.Folder.open_to_read((try options.pictures).path())
  names = pictures.look_for(edit edition, folder)
  Originals { folder, names }
}

fn write_edition(options: Options, edition: Edition, originals: Originals?) {
  // The report and each article's page are saved.
  claim if succeeds {
    any io.Folder.save_new(_, _, bytes) returned _ { bytes == report.as_text(edition) }
  }

  claim if succeeds {
    every article in edition.articles {
      any io.Folder.save_new(_, _, bytes) returned _ {
        bytes == site.article_page(edition, article)
      }
    }
  }

  made = Output(edition, originals) catch e { fail Failure.cannot_start("{e}") }
  made.write(originals, io.Folder.open_or_create(options.out.path())) catch e {
    fail Failure.write_failed("the output is incomplete: {e}")
  }
}

fn run(options: Options) {
  // Nothing is overwritten or removed, since these calls can't do either.
  claim never uses files except [
    files.read,
    io.Folder.open_or_create,
    io.Folder.make_folders,
    io.Folder.save_new,
  ]

  check_is_unused(options)
  var edition = read_edition(options)
  originals = find_originals(options, edit edition) catch e { fail Failure.cannot_start("{e}") }
  write_edition(options, edition, originals)
  Console.print(report.summary(edition))
}

fn report_error(exit_code: u8, message: Str) -> u8 {
  io.report(exit_code, "articles: {system.unquoted_line(message)}")
}

fn main() -> u8 {
  options = cli.read<Options>("articles") catch e { return cli.report(e) }
  run(options) catch failure {
    return match failure {
      :bad_input(message) => report_error(1, message)
      :cannot_start(message) => report_error(2, message)
      :write_failed(message) => report_error(3, message)
    }
  }

  0
}
