// What the editor gets besides the web pages: a report to read, and the same facts as JSON.
import json
import printf
import unicode
import ./edition { Edition, Unplaced }

const excerpt_columns = 60

pub fn as_json(edition: Edition) -> Text { json.pretty(json.encode(edition)) + "\n" }

fn on_one_line(text: Str) -> Text { printf.replace_control_chars(unicode.words(text).join(" ")) }

fn describe(entry: Unplaced) -> Text {
  place = "page {entry.page}, box {entry.id}: {entry.reason.text}"
  if entry.picture is some(file) { return "{place}: picture {file}" }
  if entry.text.is_empty() { return place }
  "{place}: \"{unicode.truncate(on_one_line(entry.text), excerpt_columns)}\""
}

fn section(title: Str, lines: [Text]) -> Text {
  var text = "\n{title} ({lines.size})\n"
  for line in lines { text.add("  {on_one_line(line)}\n") }
  text
}

fn warnings(edition: Edition) -> List<Text> {
  edition.articles.flat_map(article => article.warnings.map(warning => {
    "page {article.pages[0]}, \"{article.headline}\": {warning}"
  }))
}

pub fn as_text(edition: Edition) -> Text {
  unplaced = edition.unplaced.filter(entry => not entry.reason.is_on_purpose)
  removed = edition.unplaced.filter(entry => entry.reason.is_on_purpose)
  on_one_line("{edition.paper}, {edition.date}")
    + "\n"
    + section("Boxes that could not be placed", unplaced.map(describe))
    + section("To check in the articles", warnings(edition))
    + section("Boxes removed on purpose", removed.map(describe))
}

pub fn summary(edition: Edition) -> Text {
  removed = edition.unplaced.count(entry => entry.reason.is_on_purpose)
  [
    edition.articles.size.with_noun("article", "articles"),
    "{(edition.unplaced.size - removed).with_noun("box", "boxes")} not placed",
    "{removed} removed",
    "{warnings(edition).size} to check",
  ].join(", ")
}
