// Helpers for pages that have advertisements.
import ./export { PageBox, Style }
import ./layouts { body, cell, headline, outline, picture }

pub const news = "Tickets for the sale at 12 Main St. are $5, the council said, and anyone who wants one may call 555-0134."
pub const sans = Style { font: "Futura", size: 10.0 }

// Puts the boxes under a story, which reads like sales copy but is in body type.
pub fn outline_under_story(boxes: List<PageBox>) -> List<Text> {
  outline([[headline("h", cell(0, 2, 100, 130)), body("a", cell(0, 2, 135, 300), news)] + boxes])
}

pub fn removed(ids: [Str]) -> List<Text> { ids.map(id => "{id}: advertisement") }

// A story in two columns, with a picture under them, and then the boxes.
pub fn illustrated(name: Str, title: Str, boxes: List<PageBox>) -> List<PageBox> {
  [
    headline("{name}-h", cell(0, 2, 100, 122), title, 18.0),
    body("{name}-a", cell(0, 1, 126, 259), news),
    body("{name}-b", cell(1, 1, 126, 259), news),
    picture(name, cell(0, 2, 270, 330)),
  ] + boxes
}
