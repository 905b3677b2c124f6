fn with_pages(pages: Str) -> Text {
  `{"paper":"Courier","date":"1987-03-12","pages":[` + pages + "]}"
}

fn with_boxes(boxes: Str) -> Text {
  with_pages(`{"page":1,"width":800,"height":1200,"boxes":[` + boxes + "]}")
}

fn box_with(fields: Str) -> Text {
  `{"id":"a","x":10,"y":20.5,"width":100,"height":50,` + fields + "}"
}

fn refusal(source: Str) -> Text {
  _ = read_issue(source) catch e { return "{e}" }
  "accepted"
}

test "reads a box of text" {
  issue =
    read_issue(with_boxes(box_with(`"text":"One\r\ntwo","size":9,"font":"Times","bold":true`)))
  expect issue.paper == "Courier" and issue.pages.map(page => page.label) == ["1"]
  expect issue.boxes == [
    PageBox {
      id: "a",
      page: 0,
      area: Area { left: 10.0, top: 20.5, right: 110.0, bottom: 70.5 },
      text: "One\ntwo",
      style: Style { font: "Times", size: 9.0, is_bold: true },
    },
  ]
}

test "a picture and an empty frame need no style" {
  expect read_issue(with_boxes(box_with(`"picture":"a.jpg"`))).boxes[0].picture == "a.jpg"
  expect read_issue(with_boxes(box_with(`"text":" ","border":true`))).boxes[0].has_border
}

test "a mistake is refused with its place" {
  picture = box_with(`"picture":"a.jpg"`)
  expect refusal(with_boxes(box_with(`"size":9`)))
    == `"pages[0].boxes[0]": must have either text or a picture`
  expect refusal(with_boxes(box_with(`"text":"a","size":9,"picture":"a.jpg"`)))
    == `"pages[0].boxes[0]": must have either text or a picture`
  expect refusal(with_boxes(box_with(`"text":"a","size":0`)))
    == `"pages[0].boxes[0].size": must be more than 0`
  expect refusal(with_boxes(picture.replace("100", "-1")))
    == `"pages[0].boxes[0].width": can't be negative`
  expect refusal(with_boxes(picture.replace("20.5", "1e999"))).starts_with(`"pages[0].boxes[0].y"`)
  expect refusal(with_boxes("{picture},{picture}"))
    == `"pages[0].boxes[1].id": is also an earlier box's id`
}

test "two spellings of a page's number are one page" {
  page = `{"page":"A4","width":800,"height":1200,"boxes":[]}`
  expect page_key("4-A") == "a4" and page_key("A04") == "a4" and page_key("10") == "10"
  expect refusal(with_pages("{page},{page.replace("A4", "4a")}"))
    == `"pages[1].page": is also an earlier page's number`
}
