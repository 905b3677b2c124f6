// Which words of a box are its notice, and which stay in the story.
import ./export { PageBox }
import ./layouts { body, bold, cell, edition_of, outline, styled, summary }
import ./samples { bridge_text, continuation, tall_story, topics }

test "a road or a club isn't a page" {
  page = tall_story("a", 0, "Chase ends", "  Police said that the chase\ncontinued on I-95.")
    + tall_story("b", 1, "Work continues on I-95", "  Crews are paving.")
    + tall_story("c", 2, "Lessons from 4-H", "  Members spoke.")
  expect outline([page]) == ["A a", "B b", "C c"]
  expect edition_of([page]).articles[0].body[0].text
    == "Police said that the chase continued on I-95."
}

test "the space under a continued-from notice doesn't split a paragraph" {
  top = each("Continued from page 1", "BRIDGE\nContinued from page 1", "Continued from\npage 1")
  gap = each("\n", "\n\n", "\n \n\n")
  (rest, expected) = each(
    ("close in May.", "The span will close in May."),
    ("Mayor Lee said.", "The span will Mayor Lee said."),
    ("  It is old.", "The span will|It is old."),
  )

  edition = edition_of([
    tall_story("a", 0, "Span", "  The span will{gap}See BRIDGE, page 2"),
    tall_story("x", 0, "Bridge", top + gap + rest),
  ])

  expect edition.articles[0].body.map(block => block.text).join("|") == expected
}

test "a story's words about a column aren't part of its continued-from notice" {
  front = tall_story("a", 0, "Span to close", "  The sum is in\nSee BRIDGE, page 2")
  rest =
    tall_story("x", 0, "Bridge", "{each("Continued from page 1", "(From page 1)")}\ncolumn two.")
  expect edition_of([front, rest]).articles[0].body[0].text == "The sum is in column two."
}

const unfinished_text = "  The library will stay open late\non Fridays.\n  The cost falls on\n"

test "a notice that ends the text's last line is followed, and only takes capitals for its cue" {
  pages: List<List<PageBox>> = [
    tall_story("a", 0, "Bridge to close", "  It was signed by\nAnn Lee. (Continued on page 2)")
      + tall_story("b", 1, "Library adds hours", unfinished_text + "the town (Continued on page 2)")
      + tall_story("c", 2, "Home is damaged", "  Nobody was hurt.\nFIRE (Continued on page 2)"),
    continuation("BRIDGE", "  The voters will meet in April.", "x")
      + continuation("LIBRARY", "and the county alike.", "y", 1)
      + continuation("FIRE", "  The family is with friends.", "z", 2),
  ]

  expect summary(pages) == "3 articles, 0 boxes not placed, 0 removed, 0 to check"
  expect edition_of(pages).articles.map(article => article.body.map(block => block.text)) == [
    ["It was signed by Ann Lee.", "The voters will meet in April."],
    [
      "The library will stay open late on Fridays.",
      "The cost falls on the town and the county alike.",
    ],
    ["Nobody was hurt.", "The family is with friends."],
  ]
}

test "a story doesn't get the ending of one whose notice shares a line with its text" {
  pages: List<List<PageBox>> = [
    tall_story("a", 0, "Bridge to close", bridge_text + "\n(Continued on page 2)") + tall_story(
      "b",
      2,
      "Library adds hours",
      unfinished_text + "the town (Continued on page 2)",
    ),
    [
      styled("from", cell(0, 1, 126, 137), "Continued from page 1", bold),
      body("x", cell(0, 1, 140, 173), "and the county alike."),
    ],
  ]

  expect summary(pages) == "2 articles, 2 boxes not placed, 0 removed, 2 to check"
  expect edition_of(pages).articles.map(article => article.missing_page) == ["2", "2"]
}

table LastWords | text: Str {
  lower_case    | "the town"
  name          | "Ann Lee"
  sentence      | "Ann Lee."
  number        | "$2,500"
  aside         | "the town (and county)"
  some_capitals | "the FBI"
  many_capitals | "THE TOWN AND THE COUNTY ALIKE"
}

table Parenthesis | text: Str {
  plain           | "(Continued on page 2)"
  lower_case      | "(continued on Page Two)"
  shortened       | "(Cont’d on p. 2)"
  with_column     | "(Cont. on Page 2, Col. 3)."
}

type Setting = own_line | same_line | wrapped
type Rest = absent | headed | bare

// How a story's notice is printed. None gives a cue, so each fits its own story's ending, and any
// ending that has no headline.
data Broken { last_words: LastWords, notice: Parenthesis, setting: Setting, rest: Rest }
type Front = List<Broken> where it.size <= 3

fn Broken.start(self, at: Int) -> List<PageBox> {
  text = "  Story {at} is in the type that most of the issue is in, says\n{@last_words.text}"
  notice = @notice.text
  tall_story("a{at}", at, "{topics[at]} news", match @setting {
    :own_line => "{text}\n{notice}"
    :same_line => "{text} {notice}"
    :wrapped => "{text} {notice.replace(" on ", "\non ")}"
  })
}

fn Broken.end(self, at: Int) -> List<PageBox> {
  boxes = continuation(topics[at], "and ends in {at}.", "x{at}", at)
  match @rest {
    :absent => []
    :headed => boxes
    :bare => copy boxes[1..]
  }
}

test "however its notice is set, a story keeps its words, and has its own ending or is marked" (
  front: Front,
) {
  articles = edition_of([
    List.filled_by(front.size, at => front[at].start(at)).flat_map(boxes => boxes),
    List.filled_by(front.size, at => front[at].end(at)).flat_map(boxes => boxes),
  ]).articles

  expect articles.size == front.size
  for at, one in front {
    is_sure =
      one.rest is not :absent and (front.size == 1 or front.all(other => other.rest is not :bare))
    start = "Story {at} is in the type that most of the issue is in, says {one.last_words.text}"
    expect articles[at].body.map(block => block.text)
      == [if is_sure { "{start} and ends in {at}." } else { start }]
    expect (articles[at].missing_page is none) == is_sure
  }
}
