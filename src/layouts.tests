// Helpers that lay out test pages on a grid. A column is 140 points wide, with 10 to the next.
import ./article { Article }
import ./edition { Edition, assemble }
import ./export { Issue, Page, PageBox, Style }
import ./geometry { Area }
import ./ledger { Reason }
import ./report
import ./words { WordList }

pub const body_type = Style { font: "Times", size: 9.0 }
pub const bold = Style { font: "Helvetica", size: 9.0, is_bold: true }
pub const quote_type = Style { font: "Helvetica", size: 14.0, is_italic: true }
pub const some_text = "The words of a story, which are set in body type."

// The area that starts at `column` and spans `span` of them.
pub fn cell(column: Int, span: Int, top: Int, bottom: Int) -> Area {
  Area(F64(20 + column * 150), F64(top), F64(span * 150 - 10), F64(bottom - top))
}

pub fn styled(id: Str, area: Area, text: Str, style: Style) -> PageBox {
  PageBox { id, page: 0, area, text, style }
}

pub fn body(id: Str, area: Area, text: Str = some_text) -> PageBox {
  styled(id, area, text, body_type)
}

pub fn headline(id: Str, area: Area, text: Str = "News", size: F64 = 24.0) -> PageBox {
  styled(id, area, text, Style { font: "Helvetica", size, is_bold: true })
}

pub fn light_headline(id: Str, area: Area, text: Str, size: F64) -> PageBox {
  styled(id, area, text, Style { font: "Helvetica", size })
}

pub fn bold_line(id: Str, column: Int, top: Int, text: Str) -> PageBox {
  styled(id, cell(column, 1, top, top + 11), text, bold)
}

pub fn small(id: Str, area: Area, text: Str) -> PageBox {
  styled(id, area, text, Style { font: "Helvetica", size: 8.0 })
}

pub fn caption(id: Str, area: Area, text: Str = "A caption.") -> PageBox {
  styled(id, area, text, Style { font: "Helvetica", size: 8.0, is_italic: true })
}

pub fn picture(id: Str, area: Area) -> PageBox {
  PageBox { id, page: 0, area, picture: "{id}.jpg" }
}

pub fn frame(id: Str, area: Area) -> PageBox { PageBox { id, page: 0, area, has_border: true } }

// The pages are numbered from 1.
pub fn issue_of(pages: [List<PageBox>]) -> Issue {
  var issue = Issue { paper: "The Millbrook Courier", date: "March 12, 1987", pages: [], boxes: [] }
  for page, boxes in pages {
    issue.pages.push(Page { label: "{page + 1}", area: Area(0.0, 0.0, 790.0, 1200.0) })
    for box in boxes { issue.boxes.push(PageBox { ..box, page }) }
  }

  issue
}

pub fn edition_of(pages: [List<PageBox>]) -> Edition {
  assemble(issue_of(pages), WordList("bridge council another"))
}

// Gives the ids in each article, and then each id that's in the report, with the reason.
pub fn outline_of(edition: Edition) -> List<Text> {
  edition.articles.map(article => article.boxes.join(" "))
    + edition.unplaced.map(entry => "{entry.id}: {entry.reason.name}")
}

pub fn outline(pages: [List<PageBox>]) -> List<Text> { outline_of(edition_of(pages)) }

// It's none if the box is in an article.
pub fn reason_for(edition: Edition, id: Str) -> Reason? {
  edition.unplaced.first_where(entry => entry.id == id)?.reason
}

// The line that the command prints.
pub fn summary(pages: [List<PageBox>]) -> Text { report.summary(edition_of(pages)) }

// Gives each warning as the report ends its line.
pub fn warnings_of(article: Article) -> List<Text> {
  article.warnings.map(warning => "{warning.text} (box {warning.box})")
}
