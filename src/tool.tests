// Helpers that run the real main on a simulated machine.
import json
import server/scenarios { read_file }
import ./export { Issue, PageBox }
import ./main

// Each file's path and contents.
pub type Inputs = List<(Text, Text)>

pub const command = "issue.json --words words.txt --out site"

// The machine starts with the `inputs`, and with a words.txt that only has "council".
pub fn with_tool(inputs: Inputs, scene: fn()) {
  files = inputs.map(file => (file.0[..], file.1.bytes)) + [("words.txt", "council\n".bytes)]
  scenarios.run(main.main, autostart: false, files: files, scene)
}

pub fn written(name: Str) -> Text { read_file("site/{name}") else panic("{name} wasn't written") }

fn box_as_json(box: PageBox) -> Text {
  (area, style) = (box.area, box.style)
  content = if box.picture is some(name) {
    "\"picture\": {json.encode(name)}"
  } else {
    "\"text\": {json.encode(box.text)}, \"font\": \"{style.font}\", \"size\": {style.size}, "
      + "\"bold\": {style.is_bold}, \"italic\": {style.is_italic}"
  }

  "\{\"id\": \"{box.id}\", \"x\": {area.left}, \"y\": {area.top}, \"width\": {area.width()}, "
    + "\"height\": {area.height()}, \"border\": {box.has_border}, {content}}"
}

pub fn export_of(issue: Issue) -> Text {
  listed = List.filled_by(issue.pages.size, at => {
    page = issue.pages[at]
    boxes = issue.boxes.filter(box => box.page == at).map(box_as_json).join(", ")
    "\{\"page\": \"{page.label}\", \"width\": {page.area.width()}, "
      + "\"height\": {page.area.height()}, \"boxes\": [{boxes}]}"
  })

  "\{\"paper\": \"{issue.paper}\", \"date\": \"{issue.date}\", \"pages\": [{listed.join(", ")}]}"
}
