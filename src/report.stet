// What the editor gets besides the web pages: a report to read, and the same facts as JSON.
import json
import printf
import unicode
import ./article { Article, Warning }
import ./edition { Edition, Unplaced }

const excerpt_columns = 60

pub fn as_json(edition: Edition) -> Text { json.pretty(json.encode(edition)) + "\n" }

fn on_one_line(text: Str) -> Text { printf.replace_control_chars(unicode.words(text).join(" ")) }

fn describe(entry: Unplaced) -> Text {
  claim result.starts_with("page " + entry.page + ", box " + entry.id + ": " + entry.reason.text)

  place = "page {entry.page}, box {entry.id}: {entry.reason.text}"
  if entry.picture is some(file) { return "{place}: picture {file}" }
  if entry.text.is_empty() { return place }
  "{place}: \"{unicode.truncate(on_one_line(entry.text), excerpt_columns)}\""
}

fn describe_warning(article: Article, warning: Warning) -> Text {
  claim result.ends_with(warning.text + " (box " + warning.box + ")")

  "page {article.pages[0]}, \"{article.headline}\": {warning.text} (box {warning.box})"
}

fn item(text: Str) -> Text { "  {on_one_line(text)}" }

fn section(title: Str, items: [Text]) -> List<Text> {
  claim every text in items { result.has(item(text)) }

  heading: List<Text> = ["", "{title} ({items.size})"]
  heading + items.map(text => item(text))
}

fn warnings(edition: Edition) -> List<Text> {
  claim every article in edition.articles {
    every warning in article.warnings { result.has(describe_warning(article, warning)) }
  }

  edition.articles.flat_map(
    article => article.warnings.map(warning => describe_warning(article, warning))
  )
}

fn with_line_ends(lines: [Text]) -> Text {
  claim every line in lines { result.contains(line) }

  var text = ""
  for line in lines {
    text.add(line)
    text.add("\n")
  }

  text
}

pub fn as_text(edition: Edition) -> Text {
  // It has a line for each box that's in no article, whatever the reason, and for each warning.
  claim every entry in edition.unplaced { result.contains(item(describe(entry))) }
  claim every article in edition.articles {
    every warning in article.warnings { result.contains(item(describe_warning(article, warning))) }
  }

  unplaced = edition.unplaced.filter(entry => not entry.reason.is_on_purpose)
  removed = edition.unplaced.filter(entry => entry.reason.is_on_purpose)
  title: List<Text> = [on_one_line("{edition.paper}, {edition.date}")]
  with_line_ends(
    title
      + section("Boxes that could not be placed", unplaced.map(describe))
      + section("To check in the articles", warnings(edition))
      + section("Boxes removed on purpose", removed.map(describe))
  )
}

pub fn summary(edition: Edition) -> Text {
  removed = edition.unplaced.count(entry => entry.reason.is_on_purpose)
  [
    edition.articles.size.with_noun("article", "articles"),
    "{(edition.unplaced.size - removed).with_noun("box", "boxes")} not placed",
    "{removed} removed",
    "{warnings(edition).size} to check",
  ].join(", ")
}
