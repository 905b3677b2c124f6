// Removes advertisements. An export doesn't mark them, so they're known by a label, or by sales
// copy that isn't in the paper's own type.
//
// A page is gone over four times, in the order of this file, as more becomes known of it. Those
// passes only take boxes out. Which of them are for the editor to judge is decided at the end, by
// `mark_doubts`, and no pass goes by another's reasons.
import ./labels
import ./sales
import ./sheet { Piece, Sheet }
import ./stories { Story }

fn reads_as_advert(sheet: Sheet, group: [Size]) -> Bool {
  pieces = group.map(at => sheet.pieces[at])
  text = pieces.map(piece => piece.text).join("\n")
  in_body_type =
    pieces.filter(piece => sheet.is_body_type(piece.style)).sum(piece => piece.text.size)
  not pieces.any(piece => piece.has_news_marks())
    and in_body_type * 2 < text.size
    and sales.is_sales_copy(text)
}

fn is_spared(piece: Piece) -> Bool { piece.is_editors_news or piece.is_editors_headline }

// Notes which advertisement a piece is part of. The piece `advert` stands for all of that one.
fn add_to_advert(edit sheet: Sheet, at: Size, advert: Size) {
  box = sheet.pieces[advert].box
  _ = sheet.pieces[at].adverts.push_unique(box)
}

// A caption isn't removed by itself, since it shares the fate of its photograph.
fn remove(edit sheet: Sheet, group: [Size], advert: Size) {
  for at in group {
    add_to_advert(edit sheet, at, advert)
    if not is_spared(sheet.pieces[at]) { sheet.pieces[at].left_out = :advertisement }
  }
}

// The pieces that were removed for their wording alone, with no label or border to mark them.
pub type Unmarked = List<Size>

fn remove_for_wording(edit sheet: Sheet, group: [Size], edit unmarked: Unmarked) {
  remove(edit sheet, group, group[0])
  is_framed = group.all(at => sheet.pieces[at].has_border or sheet.pieces[at].frame is not none)
  if not is_framed {
    unmarked.extend(group.filter(at => not is_spared(sheet.pieces[at])))
  }
}

// All the boxes that were taken for an advertisement along with this one. `pieces` has the issue's.
pub fn taken_with(pieces: [Piece], box: Size) -> List<Size> {
  own = pieces[pieces[box].leader].adverts
  pieces.filter(piece => piece.adverts.any(advert => own.has(advert))).map(piece => piece.box)
}

// The piece, and all that's inside it if it has a border.
fn with_contents(sheet: Sheet, at: Size) -> List<Size> {
  frame = sheet.pieces[at]
  if not frame.has_border { return [at] }
  sheet.find_all(piece => sheet.is_inside(piece, frame))
}

// This comes before captions are looked for, so that a label isn't taken for one.
pub fn remove_labels(edit sheet: Sheet) {
  for at in sheet.find_all(labels.opens_with_label) {
    remove(edit sheet, with_contents(sheet, at), at)
  }
}

// Removes those that can be told before the stories are gathered.
pub fn remove_boxes(edit sheet: Sheet) {
  // Each label is asked in its turn, since what one removes can change what the next one marks.
  for label in sheet.find_all(labels.is_label) {
    for at in labels.marked_by(sheet, sheet.pieces[label]) {
      // A headline goes later, with its story.
      if sheet.pieces[at].role is :headline and not sheet.pieces[at].has_border { continue }

      // Frames that share a label are separate advertisements.
      advert = if sheet.pieces[at].has_border { at } else { label }
      add_to_advert(edit sheet, label, advert)
      remove(edit sheet, with_contents(sheet, at), advert)
    }
  }

  // Many a news photograph has a border, and a caption that isn't in body type.
  for at in sheet.find_all(piece => piece.has_border and piece.role is not :photograph) {
    group = with_contents(sheet, at)
    if reads_as_advert(sheet, group) { remove(edit sheet, group, at) }
  }
}

// Removes a box in a font of its own that's stacked under a story's text, with nothing to mark it.
pub fn remove_unframed(edit sheet: Sheet) -> Unmarked {
  var unmarked = Unmarked()
  for at in sheet.find_all(
    piece => piece.is_kept_as(:body) and piece.style.font != sheet.body.font
  ) {
    is_under_text = sheet.above(sheet.pieces[at].area).any(over => {
      sheet.pieces[over].role is :body and sheet.is_body_type(sheet.pieces[over].style)
    })

    if is_under_text and reads_as_advert(sheet, [at]) {
      remove_for_wording(edit sheet, [at], edit unmarked)
    }
  }

  unmarked
}

// Removes a story that has a label, which also covers any sales copy under the story's text.
fn remove_labeled(edit sheet: Sheet, group: [Size], label: Size, edit unmarked: Unmarked) {
  under = unmarked.filter(at => sheet.above(sheet.pieces[at].area).any(over => group.has(over)))
  unmarked.retain(at => not under.has(at))
  add_to_advert(edit sheet, label, label)
  remove(edit sheet, group + under, label)
}

// Removes those that are laid out as stories, and returns the other stories.
pub fn remove_stories(
  edit sheet: Sheet,
  take stories: List<Story>,
  take unmarked: Unmarked,
) -> List<Story> {
  printed = labels.find(sheet)
  var news = List<Story>()
  for story in take stories {
    group = sheet.find_all(piece => story.boxes.has(piece.box))
    if group.any(at => is_spared(sheet.pieces[at])) {
      news.push(story)
    } else if printed.first_where(label => group.any(at => label.marked.has(at))) is some(label) {
      remove_labeled(edit sheet, group, label.at, edit unmarked)
    } else if reads_as_advert(sheet, group) {
      remove_for_wording(edit sheet, group, edit unmarked)
    } else {
      news.push(story)
    }
  }

  mark_doubts(edit sheet, unmarked, labels.on_page_borders(sheet, printed))
  news
}

// A calendar may read as sales copy too, and a label by a page's border may only mean one
// advertisement on the page. Neither is known sooner, since a later pass may find a label for the
// one, and what a label marks can change.
fn mark_doubts(edit sheet: Sheet, unmarked: Unmarked, borders: [Size]) {
  for at in unmarked { sheet.pieces[at].left_out = :possible_advertisement }
  for edit piece in sheet.pieces {
    if piece.left_out is some(:advertisement) and piece.adverts.any(box => borders.has(box)) {
      piece.left_out = :possible_advertisement
    }
  }
}
