// Helpers for trying the editor's decisions, and some pages to try them on.
import ./decisions { Refusal }
import ./edition { Edition, assemble }
import ./export { PageBox, Style }
import ./layouts { body, caption, cell, headline, issue_of, outline_of, picture, styled }
import ./words { WordList }

// The first of `lines` is line 2 of the file.
pub fn decide(pages: [List<PageBox>], lines: Str) -> Edition {
  assemble(issue_of(pages), WordList("bridge council another"), "issue March 12, 1987\n{lines}")
}

pub fn decided_outline(pages: [List<PageBox>], lines: Str) -> List<Text> {
  outline_of(decide(pages, lines))
}

pub fn refusal(pages: [List<PageBox>], lines: Str) -> Text {
  _ = decide(pages, lines) catch Refusal(refused) { return refused.message() }
  "accepted"
}

pub const bridge_text = "  The council will close the bridge\nin May, and expects the repairs to\ntake most of the summer."

pub const library_text =
  "  The library will stay open late on\nFridays, its board decided at a\nmeeting this week."

pub const more_text = "  There will be more to tell in next\nweek’s paper, after the council has\nmet again on Monday night."

// A headline and a column of text, whose ids are the story's name in capitals and in lower case.
pub fn story(name: Str, column: Int, title: Str, text: Str = bridge_text) -> List<PageBox> {
  [
    headline(name.upper_ascii(), cell(column, 1, 100, 122), title, 18.0),
    body(name, cell(column, 1, 126, 226), text),
  ]
}

// A picture, and its caption, whose id ends in "-cap".
pub fn figure(name: Str, column: Int, top: Int, text: Str = "A caption.") -> List<PageBox> {
  [
    picture(name, cell(column, 1, top, top + 60)),
    caption("{name}-cap", cell(column, 1, top + 63, top + 73), text),
  ]
}

pub fn bold_line(id: Str, column: Int, top: Int, text: Str) -> PageBox {
  styled(id, cell(column, 1, top, top + 11), text, Style {
    font: "Helvetica",
    size: 9.0,
    is_bold: true,
  })
}

pub fn pull_quote(id: Str, column: Int, top: Int) -> PageBox {
  style = Style { font: "Helvetica", size: 14.0, is_italic: true }
  styled(id, cell(column, 1, top, top + 36), "“We cannot wait for\nanother winter.”", style)
}

// A headline `jh`, a continued-from notice `jf`, and text `j`.
pub fn continuation(cue: Str, text: Str) -> List<PageBox> {
  [
    headline("jh", cell(0, 1, 100, 122), cue, 18.0),
    bold_line("jf", 0, 126, "Continued from page 1"),
    body("j", cell(0, 1, 140, 200), text),
  ]
}

// The bridge story, with a quote `q` over the box `b` in its second column.
pub fn quoted_story(second_column: Str) -> List<PageBox> {
  [
    headline("h", cell(0, 2, 100, 122), "Bridge to close", 18.0),
    body("a", cell(0, 1, 126, 226), bridge_text),
    pull_quote("q", 1, 126),
    body("b", cell(1, 1, 166, 226), second_column),
  ]
}
