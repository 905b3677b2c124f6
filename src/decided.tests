// Helpers for trying the editor's decisions.
import ./decisions { Refusal }
import ./edition { Edition, assemble }
import ./export { PageBox }
import ./layouts { issue_of, outline_of }
import ./words { WordList }

// The first of `lines` is line 2 of the file.
pub fn decide(pages: [List<PageBox>], lines: Str) -> Edition {
  assemble(issue_of(pages), WordList("bridge council another"), "issue March 12, 1987\n{lines}")
}

pub fn decided_outline(pages: [List<PageBox>], lines: Str) -> List<Text> {
  outline_of(decide(pages, lines))
}

pub fn refusal(pages: [List<PageBox>], lines: Str) -> Text {
  _ = decide(pages, lines) catch Refusal(refused) { return refused.message() }
  "accepted"
}
