import ./decided { decided_outline }
import ./export { PageBox }
import ./layouts { body, cell, headline, light_headline, outline }

const closing = "The bridge will close on Monday."

// Large type between two boxes of one column.
fn column(over: Str, large: Str, under: Str) -> List<PageBox> {
  [
    headline("h", cell(0, 1, 100, 130)),
    body("a", cell(0, 1, 135, 300), over),
    light_headline("q", cell(0, 1, 305, 375), large, 14.0),
    body("b", cell(0, 1, 380, 500), under),
  ]
}

const opening = "  The council met, and it talked for most of the evening."

test "a quote that the story repeats past the first paragraph, or above, is still removed" {
  (over, under) = each(
    ("{opening} {closing}", "  It voted."),
    ("{opening} {closing}", "  {closing}"),
    ("{opening}", "  It voted.\n  {closing}"),
  )

  expect outline([column(over, closing, under)]) == ["h a b", "q: repeated_quote"]
}

test "a quote that only its story's continuation repeats is removed" {
  expect outline([
    column(opening, closing, "  It voted.\nSee BRIDGE, page 2"),
    [body("c", cell(0, 1, 100, 300), "BRIDGE, from page 1\n  {closing}")],
  ]) == ["h a b c", "q: repeated_quote"]
}

test "a quote that's only repeated by text that the editor joins or places is removed" {
  page = column(opening, closing, "  It voted.") + [body("c", cell(3, 1, 600, 700), "  {closing}")]
  expect outline([page]) == ["h a", "q b", "c: no_headline"]
  expect decided_outline([page], each("join b c", "place c b")) == ["h a b c", "q: repeated_quote"]
  expect decided_outline([page], "headline q\nplace c b") == ["h a", "q b c"]
}

test "a quote doesn't become a headline when the text that repeats it is taken away" {
  page = column(opening, closing, "  It voted.") + [body("c", cell(0, 1, 504, 600), "  {closing}")]
  expect decided_outline([page], "publish c Words") == ["h q a b", "c"]
  expect decided_outline([page], "drop c") == ["h q a b", "c: dropped"]
}

test "a story whose headline was first taken for a quote can be joined to the one over it" {
  expect decided_outline([column(opening, closing, "  It voted.")], "join a b") == ["h a q b"]
}

test "a headline isn't a quote because another story repeats it" {
  other = [headline("o", cell(2, 1, 100, 130)), body("c", cell(2, 1, 135, 300), closing)]
  expect outline([column(opening, closing, each("  It voted.", closing)) + other])
    == ["h a", "o c", "q b"]
}

test "a headline isn't a quote because its story has its words here and there" {
  large = each("“Annie” opens Friday at school", "The school opens “Annie” on Friday at six")
  under = "  Tickets are few.\n  The school opens on Friday, and “Annie” is at six."
  expect outline([column(opening, large, under)]) == ["h a", "q b"]
}

test "a first paragraph may run into the next column" {
  expect outline([
    [
      headline("h", cell(0, 2, 100, 130)),
      body("a", cell(0, 1, 135, 300), opening),
      body("b", cell(1, 1, 135, 300), opening),
      headline("q", cell(0, 2, 305, 375), closing),
      body("c", cell(0, 1, 380, 500), "  The mayor says that"),
      body("d", cell(1, 1, 380, 500), "the bridge will close on Monday."),
    ],
  ]) == ["h a b", "q c d"]
}

test "a quote in the middle of a sentence is no headline" {
  under = each("the mayor.", "Ruth Okafor.")
  expect outline([column("{opening} So said", closing, under)]) == ["h q a b"]
}

test "a headline may come under a signature" {
  expect outline([column("{opening}\nAnn Lee, Millbrook", closing, "To the editor: It fell.")])
    == ["h a", "q b"]
}

test "a title needn't be capitalized as usual" {
  large = each("“The sound of music” opens", "“OUR TOWN” OPENS", "“Oklahoma!” Opens Friday")
  expect outline([column(opening, large, "  It is long.")]) == ["h a", "q b"]
}

test "speech, a full stop or a speaker's name still makes a quote" {
  large = each(
    "“The bridge will close on Monday.”",
    "“We cannot wait” says mayor",
    "“Never,” said the mayor",
    "“We cannot wait”\nMayor Ann Lee",
    "“Never!” — Ann Lee",
    "“WE CANNOT WAIT,” LEE WARNED",
    "“Annie” was very good.",
    "The bridge will close for good.",
    "The bridge will close on Monday...",
    "{closing}\n— Ann Lee",
  )

  expect outline([column(opening, large, "  It voted.")]) == ["h q a b"]
}
