// Helpers that throw boxes at a few places on two pages, so that they often touch, tie and overlap.
import ./edition { Edition }
import ./export { PageBox }
import ./layouts { body, caption, cell, frame, headline, picture }

pub type Kind =
  | title
  | small_title
  | text
  | half_sentence
  | byline
  | false_byline
  | leaving
  | run_in_notice
  | laid_notice
  | laid_short_notice
  | resuming
  | photograph
  | titled_photograph
  | bare_picture
  | quote
  | single_quote
  | own_quote
  | signed_quote
  | subhead
  | credit
  | off_page
  | initial
  | border
  | offer
  | label

pub type Spot = Int where 0 <= it <= 3
pub data Thrown { kind: Kind, is_on_front: Bool, column: Spot, row: Spot, is_wide: Bool }

// A box's id is also a word in its text, where it has room for one.
pub fn boxes_for(id: Str, thrown: Thrown) -> List<PageBox> {
  top = 100 + thrown.row * 60
  span = if thrown.is_wide { 2 } else { 1 }
  area = cell(thrown.column, span, top, top + 55)
  foot = cell(thrown.column, span, top + 40, top + 51)
  other_page = if thrown.is_on_front { 2 } else { 1 }
  [
    match thrown.kind {
      :title => headline(id, area, "Bridge {id}")
      :small_title => headline(id, area, "Fair {id}", 14.0)
      :text => body(id, area, "This is {id} and it is the longest text of all that are here.")
      :half_sentence => body(id, area, "and {id} said the")
      :byline => body(id, area, "By Ann {id}")
      :false_byline => body(id, area, "by Mayor {id}")
      :leaving => body(id, area, "So {id} said\nSee BRIDGE, page {other_page}")
      :run_in_notice => body(id, area, "So {id} said\nof it (Continued on page {other_page})")
      :laid_notice => body(id, foot, "See BRIDGE, page {other_page}")
      :laid_short_notice => body(id, foot, "BRIDGE, Page {other_page}")
      :resuming => body(id, area, "BRIDGE from page {other_page}\nand {id} left.")
      :photograph => {
        return [
          picture(id, cell(thrown.column, span, top, top + 40)),
          caption("{id}C", cell(thrown.column, span, top + 41, top + 55), "Of {id}C here."),
        ]
      }
      :titled_photograph => {
        return [
          picture(id, cell(thrown.column, span, top, top + 25)),
          headline("{id}T", cell(thrown.column, span, top + 26, top + 40), "Title {id}T", 14.0),
          caption("{id}C", cell(thrown.column, span, top + 41, top + 55), "Of {id}C here."),
        ]
      }
      :bare_picture => picture(id, area)
      :quote => headline(id, area, "“It is the longest text.”", 14.0)
      :single_quote => headline(id, area, "‘It is the longest text.’", 14.0)
      :own_quote => headline(id, area, "“Only {id} says so.”", 14.0)
      :signed_quote => {
        return [
          headline(id, cell(thrown.column, span, top, top + 40), "“So {id} has it.”", 14.0),
          body("{id}S", cell(thrown.column, span, top + 41, top + 55), "— Ann {id}S"),
        ]
      }
      :subhead => body(id, area, "PART {id}")
      :credit => caption(id, area, "Photo by {id}")
      :off_page => body(id, cell(9, span, top, top + 55), "Cut {id} out.")
      :initial => headline(id, area, "T")
      :border => frame(id, cell(thrown.column, span, top - 2, top + 117))
      :offer => caption(id, area, "Sale at {id} from $5")
      :label => body(id, area, "ADVERTISEMENT")
    },
  ]
}

pub fn throw_all(thrown: [Thrown]) -> List<List<PageBox>> {
  var pages: List<List<PageBox>> = [[], []]
  for at, one in thrown {
    pages[if one.is_on_front { 0 } else { 1 }].append(boxes_for("Q{at}Z", one))
  }

  pages
}

// Each thrown quote that was removed has its words in an article on its page.
pub fn expect_removed_quotes_are_repeated(edition: Edition) {
  for entry in edition.unplaced {
    // A speaker's name goes with the quote that it's under.
    if entry.reason is not :repeated_quote or not entry.text.starts_with("“") { continue }
    words = entry.text.trim_prefix("“").trim_suffix(".”").lower_ascii()
    expect edition.articles.any(article => {
      article.pages.has(entry.page)
        and article.body.any(block => block.text.lower_ascii().contains(words))
    })
  }
}
