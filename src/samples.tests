// Stories and pictures that many tests put on their pages.
import ./export { PageBox }
import ./geometry { Area }
import ./layouts {
  body, bold_line, caption, cell, headline, picture, quote_type, some_text, styled,
}

pub const bridge_text = "  The council will close the bridge\nin May, and expects the repairs to\ntake most of the summer."

pub const library_text =
  "  The library will stay open late on\nFridays, its board decided at a\nmeeting this week."

pub const more_text = "  There will be more to tell in next\nweek’s paper, after the council has\nmet again on Monday night."

pub const speech =
  "“We can’t wait for Mill-brook to flood,” said Ann Lee. “It is not safe to drive on it any more.”"

// A word for each of several drawn stories.
pub const topics: List<Text> = ["Bridge", "Library", "Harvest"]

// `text_top` is how far the text starts below the top of the headline.
pub table Heading | size: F64 | height: F64 | text_top: F64 {
  large           | 24.0      | 30.0        | 35.0
  small           | 18.0      | 22.0        | 26.0
}

// A headline and one box of text that fill an area. Their ids are the story's name in capitals and
// in lower case.
pub fn story_in(
  name: Str,
  area: Area,
  title: Str = "News",
  text: Str = some_text,
  heading: Heading = :large,
) -> List<PageBox> {
  [
    headline(
      name.upper_ascii(),
      Area { ..area, bottom: area.top + heading.height },
      title,
      heading.size,
    ),
    body(name, Area { ..area, top: area.top + heading.text_top }, text),
  ]
}

// Its text runs from 126 to 226.
pub fn story(name: Str, column: Int, title: Str, text: Str = bridge_text) -> List<PageBox> {
  story_in(name, cell(column, 1, 100, 226), title, text, :small)
}

// Its text runs from 135 to 400.
pub fn tall_story(name: Str, column: Int, title: Str, text: Str) -> List<PageBox> {
  story_in(name, cell(column, 1, 100, 400), title, text)
}

// A picture and its caption that fill an area. The caption's id ends in "-cap".
pub fn figure_in(name: Str, area: Area, text: Str = "A caption.") -> List<PageBox> {
  [
    picture(name, Area { ..area, bottom: area.bottom - 13.0 }),
    caption("{name}-cap", Area { ..area, top: area.bottom - 10.0 }, text),
  ]
}

pub fn figure(name: Str, column: Int, top: Int, text: Str = "A caption.") -> List<PageBox> {
  figure_in(name, cell(column, 1, top, top + 73), text)
}

// A headline, a continued-from notice and text, whose ids are `jh`, `jf` and `j` if the name is j.
pub fn continuation(cue: Str, text: Str, name: Str = "j", column: Int = 0) -> List<PageBox> {
  [
    headline("{name}h", cell(column, 1, 100, 122), cue, 18.0),
    bold_line("{name}f", column, 126, "Continued from page 1"),
    body(name, cell(column, 1, 140, 200), text),
  ]
}

pub const bridge_rest = continuation("BRIDGE", "  The voters will meet in April.", "x")

pub fn pull_quote(id: Str, column: Int, top: Int) -> PageBox {
  styled(id, cell(column, 1, top, top + 36), "“We cannot wait for\nanother winter.”", quote_type)
}

// The bridge story, with a quote `q` over the box `b` in its second column.
pub fn quoted_story(second_column: Str) -> List<PageBox> {
  [
    headline("h", cell(0, 2, 100, 122), "Bridge to close", 18.0),
    body("a", cell(0, 1, 126, 226), bridge_text),
    pull_quote("q", 1, 126),
    body("b", cell(1, 1, 166, 226), second_column),
  ]
}
