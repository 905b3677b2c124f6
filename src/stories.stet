// Gathers the pieces of one page into stories. A headline opens a story, and any other piece
// belongs to the story of what's directly above it.
import ./ledger { Reason }
import ./sheet { Piece, Sheet }

// As much of an article as is on one page. `boxes` are in reading order.
pub data Story { page: Size, boxes: List<Size> }

// A story is known by the position of the piece that opens it.
type Owner = story(Size) | nobody(Reason)

// The one story that these pieces are in.
fn common_owner(owners: [Owner], pieces: [Size]) -> Owner {
  var found: Owner = :nobody(:no_headline)
  for at in pieces {
    if owners[at] is :nobody(:several_stories) { return owners[at] }
    if owners[at] is not :story(_) { continue }
    if found is :story(_) and found != owners[at] { return :nobody(:several_stories) }
    found = owners[at]
  }

  found
}

// A continued-from notice opens a story, unless it has a jump headline over or under it.
fn continuation_owner(sheet: Sheet, owners: [Owner], at: Size) -> Owner {
  piece = sheet.pieces[at]
  over = sheet.above(piece.area).filter(other => sheet.pieces[other].role is :headline | :deck)
  if not over.is_empty() { return common_owner(owners, over) }

  under = sheet.below(piece.area).filter(other => sheet.pieces[other].role is :headline)
  if piece.role is :notice and not under.is_empty() { return common_owner(owners, under) }
  :story(at)
}

// No text follows a continued-on notice.
fn text_owner(sheet: Sheet, owners: [Owner], piece: Piece) -> Owner {
  common_owner(owners, sheet.above(piece.area).filter(at => sheet.pieces[at].continues_on is none))
}

fn find_owners(sheet: Sheet) -> List<Owner> {
  var owners = List<Owner>.filled(sheet.pieces.size, :nobody(:no_headline))
  for at in sheet.find_all(piece => piece.is_kept_as(:headline)) { owners[at] = :story(at) }

  for at in sheet.from_the_top(piece => piece.left_out is none) {
    piece = sheet.pieces[at]
    owners[at] = match piece.role {
      :headline => continue
      :kicker => common_owner(owners, sheet.below(piece.area))
      _ if piece.continued_from is not none => continuation_owner(sheet, owners, at)
      :body | :subhead => text_owner(sheet, owners, piece)
      else => common_owner(owners, sheet.above(piece.area))
    }
  }

  owners
}

// A box is past a column if it's clear of all the column's boxes, or stands beside one of them. So
// a first paragraph that spans two columns doesn't make them one, nor does an indent split one.
fn is_past(sheet: Sheet, column: [Size], piece: Piece) -> Bool {
  areas = column.map(at => sheet.pieces[at].area)
  areas.all(area => not sheet.share_a_column(area, piece.area)) or areas.any(area => {
    not sheet.share_a_column(area, piece.area) and area.shared_height(piece.area) > sheet.slack()
  })
}

// Reads down each column, from the left one to the right one.
fn in_columns(sheet: Sheet, pieces: [Size]) -> List<Size> {
  var columns = List<List<Size>>()
  for at in pieces.sorted_by(at => (sheet.pieces[at].area.left, sheet.pieces[at].area.top)) {
    if columns.last() is not some(column) or is_past(sheet, column, sheet.pieces[at]) {
      columns.push([])
    }

    columns[columns.size - 1].push(at)
  }

  columns.flat_map(column => column.sorted_by(at => sheet.pieces[at].area.top))
}

fn is_running_text(piece: Piece) -> Bool { piece.role is :body | :subhead }

// Headlines and pictures span columns, so they're put first, from the top down.
fn in_reading_order(sheet: Sheet, pieces: [Size]) -> List<Size> {
  display = pieces.filter(at => not is_running_text(sheet.pieces[at]))
  display.sorted_by(at => (sheet.pieces[at].area.top, sheet.pieces[at].area.left))
    + in_columns(sheet, pieces.filter(at => is_running_text(sheet.pieces[at])))
}

// Returns the page's stories from the top down, and leaves out the pieces that are in none.
pub fn gather(edit sheet: Sheet) -> List<Story> {
  var members = Map<Size, List<Size>>()
  for at, owner in find_owners(sheet) {
    if sheet.pieces[at].left_out is not none { continue }
    match owner {
      :story(opener) => members.get_or_insert(opener, []).push(at)
      :nobody(reason) => sheet.pieces[at].left_out = reason
    }
  }

  members.entry_list()
    .sorted_by(entry => (sheet.pieces[entry.key].area.top, sheet.pieces[entry.key].area.left))
    .map(entry => Story {
      page: sheet.page,
      boxes: in_reading_order(sheet, entry.value).map(at => sheet.pieces[at].box),
    })
}
