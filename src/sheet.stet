// A page that's being worked out: what each box is for, and which boxes are its neighbors.
import ./bylines { Byline }
import ./counting { counts_fewer }
import ./export { Issue, PageBox, Style }
import ./flow
import ./geometry { Area }
import ./ledger { Reason }
import ./notices { Notice }
import ./prose

pub type Role =
  | kicker  // a label over a headline
  | headline
  | deck           // a further line under a headline
  | jump_headline  // any of those three, over a continuation
  | notice
  | byline
  | subhead
  | body
  | initial  // a paragraph's large first letter
  | photograph
  | caption
  | credit
  | quote
  | attribution  // who said a quote

// How a continued-on notice is printed.
pub type Form =
  | full
  | run_in  // a full one that shares a line with the text
  | short   // a line that could be an index's

// A continued-on notice. `box` prints it, and is the caption if it's a photograph's.
pub data Onward { notice: Notice, form: Form, box: Size }

// How a pull quote could turn out to be a headline instead.
pub data HeadlineDoubt {
  may_head: Size?,                      // the box of text under it that it could head
  has_only_single_marks: Bool = false,  // which a headline has too, so its story has to repeat it
}

// What's known about a box so far.
pub data Piece {
  box: Size,     // a position in Issue.boxes
  leader: Size,  // the box whose fate it shares, which is itself unless it's attached to another
  role: Role,
  area: Area,  // with whatever is attached to it
  text: Text,  // less any lines that have gone into the fields below
  style: Style,
  has_border: Bool,
  frame: Size? = none,  // the smallest other box that has a border and is around this one
  byline: Byline? = none,
  continued_from: Notice? = none,
  continues_on: Onward? = none,
  headline_doubt: HeadlineDoubt? = none,
  doubtful_opening: Text? = none,  // its large initial and the next word, if a space may part them
  // a box that stands for each advertisement that it was taken for part of
  adverts: List<Size> = [],
  is_editors_headline: Bool = false,
  is_editors_news: Bool = false,
  published_as: Text? = none,  // the headline that the editor wrote for it
  left_out: Reason? = none,
}

// `area` is the whole page's, and `body` is the type that the issue's stories are set in.
pub data Sheet { page: Size, area: Area, body: Style, pieces: List<Piece> }

// Distances are judged in ems, which is the size of the body type.
pub fn Sheet.ems(self, count: F64) -> F64 { count * @body.size }

// The widest gap between two boxes that are next to each other.
pub fn Sheet.near(self) -> F64 { @ems(2.5) }

// How far an edge can be out of line, or inside another box, without it meaning anything.
pub fn Sheet.slack(self) -> F64 { @ems(1.0) }

pub fn Sheet.is_body_type(self, style: Style) -> Bool {
  style.font == @body.font
    and (style.size - @body.size).abs() <= @ems(0.05)
    and not style.is_bold
    and not style.is_italic
}

pub fn Sheet.find_all(self, matches: fn(Piece) -> Bool) -> List<Size> {
  claim every at in result { at < @pieces.size and matches(@pieces[at]) }

  var found = List<Size>()
  for at, piece in @pieces {
    if matches(piece) { found.push(at) }
  }

  found
}

pub fn Sheet.from_the_top(self, matches: fn(Piece) -> Bool) -> List<Size> {
  @find_all(matches).sorted_by(at => (@pieces[at].area.top, @pieces[at].area.left))
}

// Whether a reader's eye would stop at it on the way down a column.
pub fn Piece.is_solid(self) -> Bool {
  @leader == @box and @left_out is not some(:empty | :off_page)
}

// Whether it has to be given to a story.
pub fn Piece.needs_story(self) -> Bool { @leader == @box and @left_out is none }

pub fn Piece.is_kept_as(self, role: Role) -> Bool { @role == role and @needs_story() }

pub fn Piece.has_short_notice(self) -> Bool { @continues_on?.form is some(:short) }

pub fn Piece.is_boxed_off_from(self, other: Piece) -> Bool {
  @frame is not none and @frame != other.frame
}

pub fn Sheet.has_caption(self, picture: Piece) -> Bool {
  @pieces.any(piece => piece.leader == picture.box and piece.role is :caption | :credit)
}

// Only a story has a byline, a notice or a headline that the editor chose.
pub fn Piece.has_news_marks(self) -> Bool {
  @byline is not none
    or @continued_from is not none
    or @continues_on is not none
    or @is_editors_headline
}

fn Piece.put_in_front(edit self, lines: Str) {
  @text = if @text.is_blank() { copy lines } else { "{lines}\n{@text}" }
}

// Makes the byline part of the box's words again, once they're known to be a headline or a caption.
pub fn Piece.put_byline_back(edit self) {
  if @byline.take() is some(byline) { @put_in_front(byline.on_one_line()) }
}

// Makes the byline running text, which keeps its indent and its line breaks.
pub fn Piece.run_byline_in(edit self) {
  if @byline.take() is some(byline) { @put_in_front(byline.lines) }
  @role = :body
}

pub fn Piece.byline_may_be_text(self) -> Bool { @byline is some(byline) and byline.may_be_text }

// How it begins, if all that may be text is read as text.
pub fn Piece.opening(self) -> Str {
  if @byline is some(byline) and byline.may_be_text { byline.lines } else { @text }
}

// Whether its byline reads as more of the text `before` it, and not as the start of a story.
pub fn Piece.runs_on_from(self, before: Piece) -> Bool {
  byline = @byline else return false
  if not byline.may_be_text or before.role is not :body or before.continues_on is not none {
    return false
  }

  if not byline.has_capital_by() { return not prose.ends_sentence(before.text) }
  flow.is_indented(byline.lines) and not flow.is_indented(@text)
}

// Whatever was attached to the piece goes along, so a leader is never attached to anything itself.
pub fn Sheet.attach(edit self, at: Size, leader: Size) {
  require @pieces[leader].leader == @pieces[leader].box

  (from, to) = (@pieces[at].box, @pieces[leader].box)
  for edit piece in @pieces {
    if piece.leader == from { piece.leader = to }
  }

  @pieces[leader].area = @pieces[leader].area.union(@pieces[at].area)
}

pub fn Sheet.share_a_column(self, a: Area, b: Area) -> Bool {
  a.shared_width(b) > min(@slack(), min(a.width(), b.width()) / 2.0)
}

pub fn Sheet.is_over(self, upper: Area, lower: Area) -> Bool {
  upper.top < lower.top and upper.bottom <= lower.top + @slack() and @share_a_column(upper, lower)
}

pub fn Sheet.is_left_of(self, a: Area, b: Area) -> Bool {
  a.left < b.left and not @share_a_column(a, b)
}

// Whether it's left of a continued-from notice and starts no lower, so that it can't be that
// continuation's. Columns that start on one line may be a little out of level.
pub fn Sheet.comes_before(self, text: Piece, notice: Piece) -> Bool {
  notice.continued_from is not none
    and @is_left_of(text.area, notice.area)
    and (text.area.top <= notice.area.top or text.area.top - notice.area.top < @slack() / 2.0)
}

pub fn Sheet.is_inside(self, piece: Piece, frame: Piece) -> Bool {
  frame.area.contains(piece.area, @slack() / 2.0)
}

pub fn Sheet.overlap(self, a: Area, b: Area) -> Bool {
  a.shared_width(b) > @slack() and a.shared_height(b) > @slack()
}

// The boxes of running text that wrap around a piece.
pub fn Sheet.text_around(self, inset: Piece) -> List<Size> {
  @find_all(
    piece => piece.is_kept_as(:body) and piece.box != inset.box and @overlap(piece.area, inset.area)
  )
}

// A headline can be further from its columns, which may leave room for a byline over the first.
pub fn Sheet.reach_below(self, piece: Piece) -> F64 {
  if piece.role is :headline | :deck { @ems(8.0) } else { @near() }
}

// Whether a box that holds only a continued-on notice is laid over the foot of a column's box. It's
// then read as if it were directly under that.
pub fn Sheet.is_on_foot(self, notice: Piece, column: Piece) -> Bool {
  notice.is_kept_as(:notice)
    and notice.continued_from is none
    and notice.continues_on is not none
    and column.is_kept_as(:body)
    and @share_a_column(notice.area, column.area)
    and notice.area.shared_height(column.area) > 0.0
    and not @is_over(notice.area, column.area)
    and column.area.bottom - notice.area.bottom <= @near()
}

// What's met first on the way up from an area to the piece `at`: a notice on its foot, or the
// piece.
pub fn Sheet.foot_of(self, at: Size, area: Area) -> Size {
  @pieces.find_where(notice => @is_on_foot(notice, @pieces[at]) and @is_over(notice.area, area))
    else at
}

// The pieces that are directly above an area. There are several if it spans their columns.
pub fn Sheet.above(self, area: Area) -> List<Size> {
  over = @find_all(piece => @is_over(piece.area, area) and piece.is_solid())
  lowest = over.map(at => @pieces[at].area.bottom).max() else return []
  nearest = over.filter(at => {
    piece = @pieces[at]
    piece.area.bottom >= lowest - @slack() and piece.area.gap_down_to(area) <= @reach_below(piece)
  })

  nearest.map(at => @foot_of(at, area))
}

// How many pieces start below a height. A walk down the page ends, since that gets smaller.
pub spec fn Sheet.count_below(self, top: F64) -> Int {
  @pieces.count(piece => top < piece.area.top)
}

// The pieces that are directly below an area.
pub fn Sheet.below(self, area: Area) -> List<Size> { @below_within(area, @near()) }

pub fn Sheet.below_within(self, area: Area, reach: F64) -> List<Size> {
  claim every at in result {
    at < @pieces.size and @count_below(@pieces[at].area.top) < @count_below(area.top)
  }

  under = @find_all(piece => {
    @is_over(area, piece.area) and area.gap_down_to(piece.area) <= reach and piece.is_solid()
  })

  // What's below one of them is below the area too, and so is that one itself.
  prove every at in under { @count_below(@pieces[at].area.top) < @count_below(area.top) } by {
    // The piece `at` is the one that only the area has below it.
    counts_fewer(
      @pieces,
      piece => @pieces[at].area.top < piece.area.top,
      piece => area.top < piece.area.top,
      at,
    )
  }

  under.filter(at => not under.any(other => @is_over(@pieces[other].area, @pieces[at].area)))
}

// Classifieds and legal notices are set smaller than this, in points, and can fill whole pages.
const least_story_size = 7.5

// The type that most of the issue's text is set in, to a quarter of a point. Small print and boxes
// with borders, which are mostly advertisements, count for a tenth.
pub fn body_style(issue: Issue) -> Style {
  var amounts = Map<(Text, u64), Int>()
  var best = Style { size: 9.0 }, best_amount = 0
  for box in issue.boxes {
    edit amount = amounts.get_or_insert((box.style.font, (box.style.size * 4.0).round().bits()), 0)
    amount += box.text.size
      * if box.has_border or box.style.size < least_story_size { 1 } else { 10 }
    if amount > best_amount {
      best = Style { font: box.style.font, size: box.style.size }
      best_amount = amount
    }
  }

  best
}
