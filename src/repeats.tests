import ./edition { Edition }
import ./export { PageBox }
import ./layouts { body, caption, cell, edition_of, headline, light_headline, outline, summary }

const list = "resign re-sign council well-worn"

fn repeats(story: Str, quote: Str) -> Bool {
  is_repeated(Quote(quote, WordList(list)), wording.paragraphs_of([story], WordList(list)))
}

const speech = "“We can’t wait for Mill-\nbrook to flood,” said Ann Lee. “It is not safe to drive on it any more.”"

test "a quote is repeated if its stretches are there word for word" {
  expect repeats(
    speech,
    each(
      "“We can't wait for Millbrook to flood.”",
      "WE CAN’T WAIT … IT IS NOT SAFE",
      "“We can’t wait,” Lee says. “It is not safe.”",
      "“It is not safe,” Ann Lee said.",
      "“To flood,” said Ann Lee",
      "It is not safe to dri-\nve on it\n— Mayor Lee",
    ),
  )
}

test "a quote that says anything else isn't repeated" {
  (story, quote) = each(
    (speech[..], "“We can”"),
    (speech[..], "“It is safe to drive on it.”"),
    (speech[..], "It is not safe\n— or so they say"),
    (speech[..], "It is not safe to dri-\nve on it\n— The mayor"),
    (speech[..], "It is not safe . . . we can’t wait"),
    ("I will resign.", "“I will re-sign.”"),
    ("I will re-sign.", "“I will resign.”"),
    ("I will resign.", "“I will re-\nsign.”"),
    ("It is well-\nworn.", "“It is wellworn.”"),
    ("We were ready.", "“We’re ready.”"),
    ("So were we.", "“So we’re”"),
    ("It costs $2,500.", "“It costs $2.”"),
    ("It costs $5.", "“It costs 5%.”"),
    ("So 1.5 tons fell.", "“5 tons fell.”"),
    ("It was -5 at noon.", "“It was 5 at noon.”"),
    ("It fell 2 feet.", "“It fell 2½ feet.”"),
    ("It was 1985-\n86.", "“It was 198586.”"),
  )

  expect not repeats(story, quote)
}

test "a quote that gives the words to another speaker isn't repeated" {
  story = each(
    "“I will resign,” Lee said of the vote, but Cruz would not.",
    "“I will resign,” Lee said. Cruz would not.",
    "“I will resign,” Lee said. “I won’t,” Cruz said.",
    "“I will resign,” Lee wrote.\n  “I won’t,” Cruz said.",
    "“I will resign,” said a friend of Cruz.",
    "Cruz never said, “I will resign.”",
  )

  expect not repeats(story, "“I will resign,” Cruz said.")
}

test "a quote that differs from its story stays in its article" {
  expect outline([
    [
      headline("h", cell(0, 1, 100, 130)),
      body("a", cell(0, 1, 135, 300), "“I will resign,” Lee said of the vote, but Cruz would not."),
      headline("q", cell(0, 1, 305, 375), "“I will re-sign,” Cruz said.", 16.0),
      body("b", cell(0, 1, 380, 500)),
    ],
  ]) == ["h q a b"]
}

// Words that look alike, for a story and its quote. `broken` is how one is printed over two lines.
// The list settles all of those that differ.
table Term  | text: Str   | broken: Str {
  resign    | "resign"    | "re\u{ad}\nsign"
  re_sign   | "re-sign"   | "re-\nsign"
  well      | "well"      | "WELL\n"
  we_will   | "we’ll"     | "(we'll)\n"
  council   | "council"   | "Coun-\ncil"
  millbrook | "Millbrook" | "Mill-\nbrook"
  two       | "$2"        | "$2,\n"
  thousands | "$2,500"    | "$2,500.\n"
}

data Printed { term: Term, is_broken: Bool }
type Excerpt = List<Printed> where 1 <= it.size <= 3

fn print(terms: [Printed]) -> Text {
  terms.map(one => if one.is_broken { one.term.broken } else { one.term.text }).join(" ")
}

fn has_run(story: [Printed], quote: [Printed]) -> Bool {
  for start in 0..=story.size - quote.size {
    if story[start..][..quote.size].map(one => one.term) == quote.map(one => one.term) {
      return true
    }
  }

  false
}

test "a quote is repeated just when the story has its words, wherever their lines break" (
  story: List<Printed>,
  quote: Excerpt,
) {
  expect repeats(print(story), "“{print(quote)}”") == has_run(story, quote)

  rebroken = quote.map(one => Printed { ..one, is_broken: not one.is_broken })
  expect repeats(print(story + rebroken + story), "“{print(quote)}”")
}

type Person = lee | cruz
type Tag = before | after | verb_first
data Remark { term: Term, speaker: Person, tag: Tag, mentioned: Person }

fn Person.printed(self) -> Str {
  if self is :lee { "Lee" } else { "Cruz" }
}

fn Remark.paragraph(self) -> Text {
  (words, name) = (@term.text, @speaker.printed())
  sentence = match @tag {
    :before => "{name} said, “Yes, {words}.”"
    :after => "“Yes, {words},” {name} said."
    :verb_first => "“Yes, {words},” said Mayor Jo {name}."
  }

  "  {sentence} {@mentioned.printed()} left.\n"
}

test "a quote with a speaker is repeated just when that speaker said it" (
  remarks: List<Remark>,
  term: Term,
  speaker: Person,
) {
  story = remarks.map(remark => remark.paragraph()).join("")
  expect repeats(story, "“Yes, {term.text},” {speaker.printed()} says.")
    == remarks.any(remark => remark.term == term and remark.speaker == speaker)
}

fn quoted_between(inset: List<PageBox>) -> Edition {
  edition_of([
    [
      headline("h", cell(0, 1, 100, 130)),
      body(
        "a",
        cell(0, 1, 135, 300),
        "  “We asked for help,” said Mayor Ann Lee, at the end of a long night.",
      ),
      body("b", cell(0, 1, 370, 500)),
    ] + inset,
  ])
}

test "a line after a dash isn't removed for a speaker's name if it says something" {
  quote = light_headline("q", cell(0, 1, 305, 365), "“We asked for help\n— I got nothing”", 16.0)
  expect quoted_between([quote]).articles[0].quotes == ["“We asked for help — I got nothing”"]

  edition = quoted_between([
    headline("q", cell(0, 1, 305, 340), "“We asked for help.”", 16.0),
    body("item", cell(0, 1, 343, 365), "- Approved a new truck for\nthe highway crew;"),
  ])

  expect edition.articles[0].boxes == ["h", "a", "item", "b"]
}

table DashLine | text: Str                        | is_name: Bool {
  name         | "Ann Lee"                        | true
  surname      | "Lee"                            | true
  job_after    | "Ann Lee, who farms here"        | true
  job_before   | "Town clerk Ann Lee"             | true
  job          | "The mayor"                      | true
  clause       | "I got nothing"                  | false
  answer       | "Yes, we got nothing"            | false
  item         | "Approved a truck for Millbrook" | false
  description  | "A farmer from east of town"     | false
}

type Place = inside_marks | last_line | body_box | italic_box

test "only a name goes with a removed quote, and any other line is published" (
  line: DashLine,
  place: Place,
) {
  text = "{each("— ", "–", "- ")}{line.text}"
  (whole, upper, lower) = (cell(0, 1, 305, 365), cell(0, 1, 305, 345), cell(0, 1, 348, 365))
  edition = quoted_between(match place {
    :inside_marks => [light_headline("q", whole, "“We asked for help\n{text}”", 16.0)]
    :last_line => [headline("q", whole, "“We asked for help.”\n{text}", 16.0)]
    :body_box => [headline("q", upper, "“We asked for help.”", 16.0), body("s", lower, text)]
    :italic_box => [headline("q", upper, "“We asked for help.”", 16.0), caption("s", lower, text)]
  })

  article = edition.articles[0]
  published = article.quotes + article.body.map(block => block.text)
  if line.is_name and place is not :inside_marks {
    expect article.boxes == ["h", "a", "b"]
  } else {
    expect published.any(part => part.contains(text))
  }
}

test "a quote that's signed by somebody who isn't in its article is kept, and listed" {
  quote = "“We cannot wait for another winter.”"
  signed: List<List<PageBox>> = [
    [light_headline("q", cell(0, 1, 175, 215), "{quote}\n— Tom Cruz", 13.0)],
    [light_headline("q", cell(0, 1, 175, 215), "{quote}\n— Mayor Ann Lee, a farmer", 13.0)],
    [
      light_headline("q", cell(0, 1, 175, 203), quote, 13.0),
      caption("n", cell(0, 1, 205, 215), "— Jo Park"),
    ],
  ]

  text = "  The board met on Monday.\n  “We cannot wait for another\nwinter,” Lee said."
  pages = signed.map(
    inset => inset + [
      headline("h", cell(0, 1, 100, 122), "Board will not wait", 18.0),
      body("a", cell(0, 1, 126, 170), text),
      body("b", cell(0, 1, 220, 253)),
    ]
  )

  expect summary(pages) == "3 articles, 0 boxes not placed, 1 removed, 2 to check"
  expect edition_of(pages).articles.map(article => article.quotes)
    == [["{quote} — Tom Cruz"], [], ["{quote} — Jo Park"]]
}

// Who signs a quote. `key` is the word that counts.
table Signature | text: Str                         | key: Str {
  surname       | "Lee"                             | "lee"
  capitals      | "ANN LEE"                         | "lee"
  described     | "Mayor Ann Lee, a farmer"         | "lee"
  two_commas    | "Tom Cruz, a neighbor of Lee, 52" | "cruz"
  first_name    | "Lee Cruz"                        | "cruz"
  possessive    | "Tom Cruz’s"                      | "cruz"
  job           | "The mayor"                       | "mayor"
  two_lines     | "Ann\nLee-Ward"                   | "lee-ward"
  broken        | "Ann Lee-\nWard"                  | "lee-ward"
}

table Mention | text: Str     | key: Str {
  plain       | "Lee"         | "lee"
  possessive  | "LEE'S"       | "lee"
  bracketed   | "(Cruz’s)"    | "cruz"
  title       | "Mayor"       | "mayor"
  compound    | "Lee-\nWard," | "lee-ward"
  longer      | "Leeds"       | "leeds"
  plural      | "mayors"      | "mayors"
  first_name  | "Ann"         | "ann"
  description | "farmer"      | "farmer"
}

type Mentions = List<Mention> where it.size <= 3

test "a signed quote is removed just when its article's text has the name's last word" (
  signature: Signature,
  mentions: Mentions,
  has_own_box: Bool,
) {
  (quote, name) = ("“We asked for help.”", "{each("— ", "–", "- ")}{signature.text}")
  inset: List<PageBox> = if has_own_box {
    [headline("q", cell(0, 1, 305, 340), quote, 16.0), caption("s", cell(0, 1, 343, 365), name)]
  } else {
    [headline("q", cell(0, 1, 305, 365), "{quote}\n{name}", 16.0)]
  }

  named = mentions.map(mention => mention.text).join(" and ")
  edition = edition_of([
    [
      headline("h", cell(0, 1, 100, 130), "Lee, Cruz and the mayor"),
      body("a", cell(0, 1, 135, 300), "  {quote} So it was said, at the end of a long night."),
      body("b", cell(0, 1, 370, 500), "  We heard from {named} as well."),
      headline("other", cell(2, 1, 100, 130)),
      body("c", cell(2, 1, 135, 300), "  Lee, Cruz, Lee-Ward and the mayor are in another story."),
    ] + inset,
  ])

  is_named = mentions.any(mention => mention.key == signature.key)
  expect edition.unplaced.size == if is_named { inset.size } else { 0 }
  expect edition.articles[0].quotes.size == if is_named { 0 } else { 1 }
}

test "a name that ends in a period signs its quote too" {
  (quote, name) =
    ("“We asked for help.”", each("— Jo Park Jr.", "— Jo Park.", "— Jo Park, a farmer."))
  (upper, lower) = (cell(0, 1, 305, 345), cell(0, 1, 348, 365))
  inset: List<PageBox> = each(
    [headline("q", upper.union(lower), "{quote}\n{name}", 16.0)][..],
    [headline("q", upper, quote, 16.0), caption("s", lower, name)][..],
    [headline("q", upper, quote, 16.0), body("s", lower, name)][..],
  )

  expect quoted_between(inset).articles[0].quotes == ["{quote} {name}"]
}
