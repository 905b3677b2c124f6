// Removes advertisements. An export doesn't mark them, so they're known by a label, or by sales
// copy that isn't in the paper's own type.
import ./ledger { Reason }
import ./sales
import ./sheet { Piece, Sheet }
import ./stories { Story }

fn is_label(piece: Piece) -> Bool { sales.is_label(piece.text) and not piece.is_editors_headline }

fn reads_as_advert(sheet: Sheet, group: [Size]) -> Bool {
  pieces = group.map(at => sheet.pieces[at])
  text = pieces.map(piece => piece.text).join("\n")
  in_body_type =
    pieces.filter(piece => sheet.is_body_type(piece.style)).sum(piece => piece.text.size)
  not pieces.any(piece => piece.has_news_marks())
    and in_body_type * 2 < text.size
    and sales.is_sales_copy(text)
}

fn is_spared(piece: Piece) -> Bool { piece.is_editors_news or piece.is_editors_headline }

// The piece `advert` stands for the whole advertisement.
fn count_in(edit sheet: Sheet, at: Size, advert: Size) {
  box = sheet.pieces[advert].box
  _ = sheet.pieces[at].adverts.push_unique(box)
}

// A caption isn't removed by itself, since it shares the fate of its photograph.
fn remove(edit sheet: Sheet, group: [Size], advert: Size, reason: Reason = :advertisement) {
  for at in group {
    count_in(edit sheet, at, advert)
    if not is_spared(sheet.pieces[at]) { sheet.pieces[at].left_out = reason }
  }
}

// A calendar may read as sales copy too, so with no border around it, it's for the editor to judge.
fn remove_for_wording(edit sheet: Sheet, group: [Size]) {
  is_framed = group.all(at => sheet.pieces[at].has_border or sheet.pieces[at].frame is not none)
  remove(
    edit sheet,
    group,
    group[0],
    if is_framed { :advertisement } else { :possible_advertisement },
  )
}

// All the boxes that were taken for an advertisement along with this one. `pieces` has the issue's.
pub fn taken_with(pieces: [Piece], box: Size) -> List<Size> {
  own = pieces[pieces[box].leader].adverts
  pieces.filter(piece => piece.adverts.any(advert => own.has(advert))).map(piece => piece.box)
}

fn is_inside(sheet: Sheet, piece: Piece, frame: Piece) -> Bool {
  frame.area.contains(piece.area, sheet.slack() / 2.0)
}

// The piece, and all that's inside it if it has a border.
fn with_contents(sheet: Sheet, at: Size) -> List<Size> {
  frame = sheet.pieces[at]
  if not frame.has_border { return [at] }
  sheet.find_all(piece => is_inside(sheet, piece, frame))
}

fn opens_with_label(piece: Piece) -> Bool {
  piece.text.lines().first() is some(line)
    and sales.is_label(line)
    and not piece.is_editors_headline
}

// This comes before captions are looked for, so that a label isn't taken for one.
pub fn remove_labels(edit sheet: Sheet) {
  for at in sheet.find_all(opens_with_label) { remove(edit sheet, with_contents(sheet, at), at) }
}

// Whether words stand between the two. A picture's area takes in its caption, so that counts.
fn has_words_between(sheet: Sheet, upper: Piece, label: Piece) -> Bool {
  sheet.pieces.any(other => {
    other.box != upper.box
      and other.frame != upper.box
      and not other.text.is_blank()
      and other.area.bottom >= upper.area.bottom
      and sheet.is_over(other.area, label.area)
      and sheet.share_a_column(other.area, upper.area)
  })
}

// The frames and pictures that are directly over a label, and clearly nearer than what's under it.
fn marked_above(sheet: Sheet, label: Piece) -> List<Size> {
  gap_under = sheet.pieces
    .filter(
      piece => (piece.is_solid() or piece.has_border) and sheet.is_over(label.area, piece.area)
    )
    .map(piece => label.area.gap_down_to(piece.area))
    .min()
  sheet.find_all(upper => {
    gap = max(upper.area.gap_down_to(label.area), 0.0)
    (upper.has_border or upper.role is :photograph and upper.frame is none)
      and upper.left_out is not some(:off_page)
      and sheet.is_over(upper.area, label.area)
      and gap <= sheet.ems(1.0)
      and (gap_under is not some(least) or gap * 2.0 < least)
      and not has_words_between(sheet, upper, label)
  })
}

// What a label marks: the frame that it's at the top or the bottom of, or what it's close under, or
// else what's under it.
fn marked_by(sheet: Sheet, label: Piece) -> List<Size> {
  if label.frame is none {
    over = marked_above(sheet, label)
    if not over.is_empty() { return over }
  }

  frames = sheet.find_all(frame => {
    label.frame == frame.box
      and min(label.area.top - frame.area.top, frame.area.bottom - label.area.bottom)
        <= sheet.near()
  })

  if frames.is_empty() { sheet.below(label.area) + frames_under(sheet, label) } else { frames }
}

fn frames_under(sheet: Sheet, label: Piece) -> List<Size> {
  sheet.find_all(frame => {
    frame.has_border
      and sheet.is_over(label.area, frame.area)
      and label.area.gap_down_to(frame.area) <= sheet.near()
  })
}

// Removes those that can be told before the stories are gathered.
pub fn remove_boxes(edit sheet: Sheet) {
  for label in sheet.find_all(is_label) {
    for at in marked_by(sheet, sheet.pieces[label]) {
      // A headline goes later, with its story.
      if sheet.pieces[at].role is :headline and not sheet.pieces[at].has_border { continue }

      // Frames that share a label are separate advertisements.
      advert = if sheet.pieces[at].has_border { at } else { label }
      count_in(edit sheet, label, advert)
      remove(edit sheet, with_contents(sheet, at), advert)
    }
  }

  // Many a news photograph has a border, and a caption that isn't in body type.
  for at in sheet.find_all(piece => piece.has_border and piece.role is not :photograph) {
    group = with_contents(sheet, at)
    if reads_as_advert(sheet, group) { remove(edit sheet, group, at) }
  }
}

// Removes a box in a font of its own that's stacked under a story's text, with nothing to mark it.
pub fn remove_unframed(edit sheet: Sheet) {
  for at in sheet.find_all(
    piece => piece.is_kept_as(:body) and piece.style.font != sheet.body.font
  ) {
    is_under_text = sheet.above(sheet.pieces[at].area).any(over => {
      sheet.pieces[over].role is :body and sheet.is_body_type(sheet.pieces[over].style)
    })

    if is_under_text and reads_as_advert(sheet, [at]) { remove_for_wording(edit sheet, [at]) }
  }
}

// What `remove_unframed` took from under a story's text, and which that story's label also covers.
fn sales_copy_under(sheet: Sheet, group: [Size]) -> List<Size> {
  sheet.find_all(piece => {
    piece.left_out is some(:possible_advertisement)
      and sheet.above(piece.area).any(at => group.has(at))
  })
}

// Removes those that are laid out as stories, and returns the other stories.
pub fn remove_stories(edit sheet: Sheet, take stories: List<Story>) -> List<Story> {
  labels = sheet.find_all(is_label).map(label => (label, marked_by(sheet, sheet.pieces[label])))
  var news = List<Story>()
  for story in take stories {
    group = sheet.find_all(piece => story.boxes.has(piece.box))
    if group.any(at => is_spared(sheet.pieces[at])) {
      news.push(story)
    } else if labels.first_where(entry => group.any(at => entry.1.has(at))) is some((label, _)) {
      count_in(edit sheet, label, label)
      remove(edit sheet, group + sales_copy_under(sheet, group), label)
    } else if reads_as_advert(sheet, group) {
      remove_for_wording(edit sheet, group)
    } else {
      news.push(story)
    }
  }

  news
}

// Whether it's a frame around most of its page, with body type in it.
fn may_be_page_border(sheet: Sheet, frame: Piece) -> Bool {
  frame.has_border
    and frame.area.shared_width(sheet.area) * frame.area.shared_height(sheet.area) * 2.0
      > sheet.area.size()
    and sheet.pieces.any(piece => {
      is_inside(sheet, piece, frame) and sheet.is_body_type(piece.style) and not is_label(piece)
    })
}

// A label by a page's border may only mean one advertisement on the page, so all that it took is
// for the editor to judge. This comes last, since some of that may be removed for other reasons
// too.
pub fn doubt_page_borders(edit sheet: Sheet) {
  large = sheet.find_all(piece => may_be_page_border(sheet, piece))
  if large.is_empty() { return }

  labeled = sheet.find_all(opens_with_label)
    + sheet.find_all(is_label).flat_map(label => marked_by(sheet, sheet.pieces[label]))
  borders = large.filter(at => labeled.has(at)).map(at => sheet.pieces[at].box)
  for edit piece in sheet.pieces {
    if piece.left_out is some(:advertisement) and piece.adverts.any(box => borders.has(box)) {
      piece.left_out = :possible_advertisement
    }
  }
}
