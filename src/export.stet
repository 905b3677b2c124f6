// Reads one issue's page layout export. README.md describes the format.
import json
import unicode
import ./geometry { Area }

pub data Style { font: Text = "", size: F64 = 0.0, is_bold: Bool = false, is_italic: Bool = false }

// A box of text, or a picture. A picture has no text, and its style means nothing.
pub data PageBox {
  id: Text,
  page: Size,  // a position in Issue.pages
  area: Area,
  has_border: Bool = false,
  text: Text = "",
  style: Style = Style {},
  picture: Text? = none,
}

pub data Page { label: Text, area: Area }

// The boxes of a page are next to each other in `boxes`, and the pages are in order.
pub data Issue { paper: Text, date: Text, pages: List<Page>, boxes: List<PageBox> }

// Many choices between boxes go to the first of those that tie. This puts the boxes in an order
// that the export's own has no part in: from the top of each page, and by id if two start at one
// point.
pub fn in_page_order(boxes: [PageBox]) -> List<PageBox> {
  claim is_permutation(result, boxes)

  in_id_order(boxes).sorted_by(box => (box.page, box.area.top, box.area.left))
}

fn in_id_order(boxes: [PageBox]) -> List<PageBox> {
  claim is_permutation(result, boxes)
  claim every at in 1..result.size { result[at - 1].id <= result[at].id }

  boxes.sorted_by(box => box.id)
}

proof fn one_id_order(a: [PageBox], b: [PageBox]) {
  require is_permutation(a, b), a.all_distinct(box => box.id)
  claim identical(in_id_order(a), in_id_order(b))

  (first, second) = (in_id_order(a), in_id_order(b))
  permutation_sorted(first, second, (one, other) => one.id < other.id)
}

// However an export lists its boxes, they're worked on in the same order.
pub proof fn export_order_is_ignored(a: [PageBox], b: [PageBox]) {
  require is_permutation(a, b), a.all_distinct(box => box.id)
  claim identical(in_page_order(a), in_page_order(b))

  one_id_order(a, b)
}

// Gives each way of printing a page's number one spelling, so that "4A" and "a-4" are both "a4".
pub fn page_key(label: Str) -> Text {
  var letters = "", digits = ""
  for c in unicode.lower(label).chars {
    if unicode.is_letter(c) { letters.push_char(c) }
    if c.is_digit() and (c != '0' or not digits.is_empty()) { digits.push_char(c) }
  }

  letters + digits
}

// `page` is a position in `pages`.
pub fn Issue.key_of_page(self, page: Size) -> Text { page_key(@pages[page].label) }

// How the issue itself spells a page's number, if it has that page.
pub fn Issue.page_label(self, key: Str) -> Text {
  if @pages.first_where(page => page_key(page.label) == key) is some(page) { return page.label }
  unicode.upper(key)
}

fn read_number(node: json.Node) -> F64 {
  number = node.float()
  if not number.is_finite() { fail node.error("must be a finite number") }
  number
}

fn read_length(node: json.Node) -> F64 {
  length = read_number(node)
  if length < 0.0 { fail node.error("can't be negative") }
  length
}

fn read_positive(node: json.Node) -> F64 {
  length = read_number(node)
  if length <= 0.0 { fail node.error("must be more than 0") }
  length
}

fn read_style(node: json.Node) -> Style {
  Style {
    font: node.at("font").opt_text() else "",
    size: read_positive(node.at("size")),
    is_bold: node.at("bold").opt_bool() else false,
    is_italic: node.at("italic").opt_bool() else false,
  }
}

// Layout programs end their lines in several ways.
fn with_plain_line_ends(text: Str) -> Text {
  text
    .replace("\r\n", "\n")
    .replace("\r", "\n")
    .replace("\u{2028}", "\n")
    .replace("\u{2029}", "\n\n")
}

fn read_box(node: json.Node, page: Size) -> PageBox {
  var box = PageBox {
    id: node.at("id").text(min: 1),
    page,
    area: Area(
      read_number(node.at("x")),
      read_number(node.at("y")),
      read_length(node.at("width")),
      read_length(node.at("height")),
    ),
    has_border: node.at("border").opt_bool() else false,
    picture: node.at("picture").opt_text(min: 1),
  }

  text = node.at("text").opt_text()
  if (text is none) == (box.picture is none) {
    fail node.error("must have either text or a picture")
  }

  if text is some(printed) and not unicode.trim(printed).is_empty() {
    box.text = unicode.nfc(with_plain_line_ends(printed))
    box.style = read_style(node)
  }

  box
}

fn read_page(node: json.Node) -> Page {
  number = node.at("page")
  label: Text = if number.as_int() is none { number.text() } else { "{number.int(min: 1)}" }
  if page_key(label).is_empty() {
    fail number.error("must be a page's number, such as 4 or A4")
  }

  Page {
    label,
    area: Area(0.0, 0.0, read_positive(node.at("width")), read_positive(node.at("height"))),
  }
}

pub fn read_issue(source: [u8]) -> Issue {
  claim if succeeds { result.boxes.all_distinct(box => box.id) }

  document = json.parse(source.strip_prefix("\u{feff}") else source)
  var issue = Issue {
    paper: document.at("paper").text(min: 1),
    date: document.at("date").text(min: 1),
    pages: [],
    boxes: [],
  }

  var ids = Set<Text>(), page_keys = Set<Text>()
  for page_node in document.at("pages").items() {
    page = read_page(page_node)
    if not page_keys.add(page_key(page.label)) {
      fail page_node.at("page").error("is also an earlier page's number")
    }

    for box_node in page_node.at("boxes").items() {
      invariant issue.boxes.all_distinct(box => box.id)
      invariant every box in issue.boxes { ids.has(box.id) }

      box = read_box(box_node, issue.pages.size)
      if not ids.add(box.id) { fail box_node.at("id").error("is also an earlier box's id") }
      issue.boxes.push(box)
    }

    issue.pages.push(page)
  }

  issue
}
