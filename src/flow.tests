const list = "council\nbridge\nresign\nre-sign\nson-in-law\ndoesn't\nfinal\nCafé\n"
  + "stand\nsera\nleeward\nMcDonald\n"

fn flow_of(boxes: [Str]) -> Flow {
  var flow = Flow()
  for box in boxes { flow.add_text(box, WordList(list)) }
  flow
}

fn paragraphs(boxes: [Str]) -> List<Text> { flow_of(boxes).blocks.map(block => block.text) }

test "a broken word is repaired if the list has it" {
  expect paragraphs(["The Coun-\ncil’s vote does-\nn’t stand"])
    == ["The Council’s vote doesn’t stand"]
  expect paragraphs(["a ‘ca-\nfé’, ﬁ\u{2010}\nnal"]) == ["a ‘café’, ﬁnal"]
  expect paragraphs(["the coun-", "  cil met"]) == ["the council met"]
  expect paragraphs(["Mill\u{ad}\nbro\u{ad}ok"]) == ["Millbrook"]
}

test "the writer's own hyphens and dashes stay" {
  flow = flow_of(["his son-in-\nlaw, 1985-\n86, first- and last -\nor—\nnot —\nso"])
  expect flow.blocks[0].text == "his son-in-law, 1985-86, first- and last - or—not — so"
  expect flow.doubts.is_empty()
}

test "a hyphen over and or or is only followed by a space if another compound comes next" {
  (printed, text, doubt) = each(
    ("Pry-\nor said", "Pry-or said", "Pry-or"),
    ("Pry-\nor re-\nsigned", "Pry-or re-signed", "Pry-or"),
    ("Holl-\nand, well-known", "Holl-and, well-known", "Holl-and"),
    ("first-\nand last", "first-and last", "first-and"),
    ("first-\nand second-grade", "first- and second-grade", "first- and"),
  )

  flow = flow_of([printed])
  expect flow.blocks[0].text == text and flow.doubts.has(doubt)
}

test "a hyphen isn't dropped for a listed word that the text only resembles" {
  text = each("1st-\nand-10", "1970s-\nera", "Lee-\nWard wedding")
  expect paragraphs([text]) == [text.replace("\n", "")]
}

test "no space is put after a slash" { expect paragraphs(["and/\nor"]) == ["and/or"] }

test "a soft hyphen doesn't hide the rest of a word from the list" {
  expect paragraphs(["fi-\nnal\u{ad}ist"]) == ["fi-nalist"]
  expect paragraphs(["coun-\nc\u{ad}il"]) == ["council"]
}

test "a word that the list can't settle keeps its hyphen, and is noted" {
  flow = flow_of(["will re-\nsign in Mill-\nbrook"])
  expect flow.blocks[0].text == "will re-sign in Mill-brook"
  expect flow.doubts.keys() == ["re-sign", "Mill-brook"]
  expect paragraphs(["coun’-\ncil"]) == ["coun’-cil"]
}

test "an indent or a blank line begins a paragraph" {
  expect paragraphs(["  One\ntwo.\n\tThree.\n\nFour.\n\u{2003}Five."])
    == ["One two.", "Three.", "Four.", "Five."]
}

test "a paragraph runs on from one box to the next" {
  expect paragraphs(["It was the", "Mayor."]) == ["It was the Mayor."]
  expect paragraphs(["It was Mr.", "Lee."]) == ["It was Mr. Lee."]
  expect paragraphs(["  One.", "Two.\n  Three."]) == ["One. Two.", "Three."]
  expect paragraphs(["  One.", "Two."]) == ["One. Two."]
  expect paragraphs(["One.", "Two."]) == ["One.", "Two."]
}

table Scrap | text: Str {
  left      | "coun"
  right     | "cil"
  other     | "Ré"
  hyphen    | "-"
  soft      | "\u{ad}"
  line_end  | "\n"
  broken    | "-\n"
  space     | " "
  period    | "."
  quote     | "’"
}

fn without(text: Str, marks: [Str]) -> Text {
  var kept = copy text
  for mark in marks { kept = kept.replace(mark, "") }
  kept
}

test "only spacing and the hyphens of listed words change" (boxes: List<List<Scrap>>) {
  texts = boxes.map(scraps => scraps.map(scrap => scrap.text).join(""))
  before = without(texts.join(""), [" ", "\n", soft_hyphen])
  after = without(paragraphs(texts.map(text => text[..])).join(""), [" ", soft_hyphen])
  expect after.replace("coun-cil", "council") == before.replace("coun-cil", "council")
}

// Words to typeset. Each is in two halves, which its writer may have hyphenated. `listed` is what
// the list has of it.
type Listed = this_spelling | both | neither

table Written  | left: Str | mark: Str | right: Str | listed: Listed {
  council      | "coun"    | ""        | "cil"      | :this_spelling
  cafes        | "“Ca"     | ""        | "fé’s,”"   | :this_spelling
  son_in_law   | "son-in"  | "-"       | "law"      | :this_spelling
  resign       | "re"      | ""        | "sign"     | :both
  re_sign      | "re"      | "-"       | "sign"     | :both
  pryor        | "Pry"     | ""        | "or"       | :neither
  holland      | "Holl"    | ""        | "and"      | :neither
  second_grade | "second"  | "-"       | "grade"    | :neither
}

type LineEnd = absent | after | inside | soft
data Typeset { word: Written, line_end: LineEnd, ends_box: Bool }

fn Typeset.printed(self) -> Text {
  end = if @ends_box { "|" } else { "\n" }
  match @line_end {
    :absent => "{@word.left}{@word.mark}{@word.right} "
    :after => "{@word.left}{@word.mark}{@word.right}{end}"
    :inside => "{@word.left}-{end}{@word.right} "
    :soft => "{@word.left}{@word.mark}{soft_hyphen}{end}{@word.right} "
  }
}

fn Typeset.is_in_doubt(self) -> Bool { @line_end is :inside and @word.listed is not :this_spelling }

// Whether its first line has a hyphen with letters after it.
fn Typeset.shows_compound(self) -> Bool {
  @word is :son_in_law or @word.mark == "-" and @line_end is :absent | :after
}

test "words come back as they were written, or else are noted" (drawn: List<Typeset>) {
  var expected = List<Text>(), doubts = Set<Text>()
  for at, one in drawn {
    word = one.word
    if not one.is_in_doubt() {
      expected.push("{word.left}{word.mark}{word.right}")
      continue
    }

    // "Pry-" over "or second-grade" can't be told from "first-" over it.
    reads_as_suspended =
      word.right is "and" | "or" and drawn.get(at + 1) is some(next) and next.shows_compound()
    noted = "{word.left}-{if reads_as_suspended { " " } else { "" }}{word.right}"
    expected.push(noted)
    _ = doubts.add(noted)
  }

  flow = flow_of(drawn.map(one => one.printed()).join("").split('|').list())
  expect flow.blocks.map(block => block.text).join("\n") == expected.join(" ")
  expect flow.doubts == doubts
}

// The list has a word that each of these resembles once its hyphen is gone, and only has some.
table Lookalike | left: Str | right: Str | is_listed: Bool {
  stand         | "st"      | "and"      | true
  capitals      | "ST"      | "AND"      | true
  ordinal       | "1st"     | "and"      | false
  decade        | "1970s"   | "era"      | false
  model         | "coun"    | "cil2"     | false
  leeward       | "Lee"     | "ward"     | true
  couple        | "Lee"     | "Ward"     | false
  name          | "Mc"      | "Donald"   | true
  possessive    | "Mc"      | "Donald’s" | true
}

test "a hyphen only goes if the whole word that's left is listed" (word: Lookalike) {
  (before, after) = each(("", ""), ("the “", ",” he"), ("(‘", "’)"), ("so—", "/no"))
  flow = flow_of(["{before}{word.left}-\n{word.right}{after}"])
  hyphen = if word.is_listed { "" } else { "-" }
  expect flow.blocks[0].text == "{before}{word.left}{hyphen}{word.right}{after}"
  expect flow.doubts.is_empty() == word.is_listed
}
