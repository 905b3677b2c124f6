const list = "council\nbridge\nresign\nre-sign\nson-in-law\ndoesn't\nfinal\nCafé\n"

fn flow_of(boxes: [Str]) -> Flow {
  var flow = Flow()
  for box in boxes { flow.add_text(box, WordList(list)) }
  flow
}

fn paragraphs(boxes: [Str]) -> List<Text> { flow_of(boxes).blocks.map(block => block.text) }

test "a broken word is repaired if the list has it" {
  expect paragraphs(["The Coun-\ncil’s vote does-\nn’t stand"])
    == ["The Council’s vote doesn’t stand"]
  expect paragraphs(["a ‘ca-\nfé’, ﬁ\u{2010}\nnal"]) == ["a ‘café’, ﬁnal"]
  expect paragraphs(["the coun-", "  cil met"]) == ["the council met"]
  expect paragraphs(["Mill\u{ad}\nbro\u{ad}ok"]) == ["Millbrook"]
}

test "the writer's own hyphens and dashes stay" {
  flow = flow_of(["his son-in-\nlaw, 1985-\n86, first-\nand last -\nor—\nnot —\nso"])
  expect flow.blocks[0].text == "his son-in-law, 1985-86, first- and last - or—not — so"
  expect flow.doubts.is_empty()
}

test "a word that the list can't settle keeps its hyphen, and is noted" {
  flow = flow_of(["will re-\nsign in Mill-\nbrook"])
  expect flow.blocks[0].text == "will re-sign in Mill-brook"
  expect flow.doubts.keys() == ["re-sign", "Mill-brook"]
  expect paragraphs(["coun’-\ncil"]) == ["coun’-cil"]
}

test "an indent or a blank line begins a paragraph" {
  expect paragraphs(["  One\ntwo.\n\tThree.\n\nFour.\n\u{2003}Five."])
    == ["One two.", "Three.", "Four.", "Five."]
}

test "a paragraph runs on from one box to the next" {
  expect paragraphs(["It was the", "Mayor."]) == ["It was the Mayor."]
  expect paragraphs(["It was Mr.", "Lee."]) == ["It was Mr. Lee."]
  expect paragraphs(["  One.", "Two.\n  Three."]) == ["One. Two.", "Three."]
  expect paragraphs(["  One.", "Two."]) == ["One. Two."]
  expect paragraphs(["One.", "Two."]) == ["One.", "Two."]
}

table Scrap | text: Str {
  left      | "coun"
  right     | "cil"
  other     | "Ré"
  hyphen    | "-"
  soft      | "\u{ad}"
  line_end  | "\n"
  broken    | "-\n"
  space     | " "
  period    | "."
  quote     | "’"
}

fn without(text: Str, marks: [Str]) -> Text {
  var kept = copy text
  for mark in marks { kept = kept.replace(mark, "") }
  kept
}

test "only spacing and the hyphens of listed words change" (boxes: List<List<Scrap>>) {
  texts = boxes.map(scraps => scraps.map(scrap => scrap.text).join(""))
  before = without(texts.join(""), [" ", "\n", soft_hyphen])
  after = without(paragraphs(texts.map(text => text[..])).join(""), [" ", soft_hyphen])
  expect after.replace("coun-cil", "council") == before.replace("coun-cil", "council")
}
