// Tries drawn decisions on random layouts, and reads the results back from the articles alone.
import random
import ./article { Article }
import ./decided { decide }
import ./edition { Edition }
import ./export { PageBox }
import ./jumbles { Thrown, boxes_for, expect_removed_quotes_are_repeated, throw_all }
import ./layouts { body, cell, edition_of, headline, reason_for }

type Word = headline | news | publish | place | join | drop
data Drawn { word: Word, box: u8, other: u8 }

// A line of the file.
data Wish { word: Word, box: PageBox, other: PageBox }

fn Wish.line(self) -> Text {
  match @word {
    :publish => "publish {@box.id} Words of {@box.id}"
    :place | :join => "{@word.name} {@box.id} {@other.id}"
    else => "{@word.name} {@box.id}"
  }
}

fn file_of(wishes: [Wish]) -> Text { wishes.map(wish => wish.line()).join("\n") }

// There's always a story on each page, or few decisions could be carried out.
fn pages_of(thrown: [Thrown]) -> List<List<PageBox>> {
  var pages = throw_all(thrown)
  for at, edit page in pages {
    page.push(headline("H{at}", cell(0, 1, 600, 630), "Story H{at}"))
    page.push(body("B{at}", cell(0, 1, 635, 700), "This is B{at} and it is a story's text."))
  }

  pages
}

// Keeps each decision that's accepted along with those before it.
fn accepted(pages: [List<PageBox>], drawn: [Drawn]) -> List<Wish> {
  boxes = pages[0] + pages[1]
  var wishes = List<Wish>()
  for one in drawn {
    (box, other) = (boxes[Int(one.box) % boxes.size], boxes[Int(one.other) % boxes.size])
    wishes.push(Wish { word: one.word, box, other })
    _ = decide(pages, file_of(wishes)) catch Refusal(refused) {
      expect not refused.lines.is_empty()
        and refused.lines.all(line => 2 <= line <= wishes.size + 1)
      _ = wishes.pop()
      continue
    }
  }

  wishes
}

fn article_of(edition: Edition, id: Str) -> Article? {
  edition.articles.first_where(article => article.boxes.any(each => each == id))
}

// A repeated quote is in its article's story, but isn't published.
fn is_repeated(edition: Edition, box: PageBox) -> Bool {
  reason_for(edition, box.id) is some(:repeated_quote)
}

fn is_carried_out(edition: Edition, wish: Wish, has_joins: Bool) -> Bool {
  if wish.word is :drop { return reason_for(edition, wish.box.id) is some(:dropped) }
  if wish.word is :news and (wish.box.has_border or wish.box.text == "ADVERTISEMENT") {
    return reason_for(edition, wish.box.id) is not some(:advertisement | :possible_advertisement)
  }

  article = article_of(edition, wish.box.id)
    else return wish.word is :news | :join and is_repeated(edition, wish.box)
  headings = [article.headline] + if has_joins { copy article.jump_headlines } else { [] }
  from = article.boxes.find(wish.box.id) else panic("it's the box's article")
  to = article.boxes.find(wish.other.id)
  match wish.word {
    :headline => headings.any(line => line.starts_with(wish.box.text.replace("\n", " ")))
    :publish => headings.has("Words of {wish.box.id}")
    :place => to is not none or is_repeated(edition, wish.other)
    :join => to is some(later) and from < later or is_repeated(edition, wish.other)
    :news | :drop => true
  }
}

test "a run that succeeds has carried out every decision" (
  thrown: List<Thrown>,
  drawn: List<Drawn>,
) {
  set_time_limit(120s)
  pages = pages_of(thrown)
  wishes = accepted(pages, drawn)
  edition = decide(pages, file_of(wishes))
  for wish in wishes {
    expect is_carried_out(edition, wish, wishes.any(each => each.word is :join))
  }
}

test "neither the order of the decisions nor repeating them changes anything" (
  thrown: List<Thrown>,
  drawn: List<Drawn>,
  seed: u64,
) {
  set_time_limit(120s)
  pages = pages_of(thrown)
  wishes = accepted(pages, drawn)
  var shuffled = wishes + wishes, rng = random.new(seed)
  rng.shuffle(edit shuffled)
  expect decide(pages, file_of(shuffled)) == decide(pages, file_of(wishes))
}

test "whatever is decided, each box is in one place, and a caption is with its photograph" (
  thrown: List<Thrown>,
  drawn: List<Drawn>,
) {
  set_time_limit(120s)
  pages = pages_of(thrown)
  wishes = accepted(pages, drawn)
  edition = decide(pages, file_of(wishes))
  listed =
    edition.articles.flat_map(article => article.boxes) + edition.unplaced.map(entry => entry.id)
  expect listed.sorted() == (pages[0] + pages[1]).map(box => box.id).sorted()
  expect edition.articles.all(article => not article.headline.is_empty())

  for at, one in thrown {
    if one.kind is not :photograph | :titled_photograph { continue }
    ids = boxes_for("Q{at}Z", one).map(box => box.id)
    if wishes.any(wish => wish.word is :headline and ids.has(wish.box.id)) { continue }
    for id in ids {
      expect reason_for(edition, id) == reason_for(edition, ids[0])
      expect article_of(edition, id) == article_of(edition, ids[0])
    }
  }
}

test "whatever is decided, a quote is only removed as repeated if an article has its words" (
  thrown: List<Thrown>,
  drawn: List<Drawn>,
) {
  set_time_limit(120s)
  pages = pages_of(thrown)
  expect_removed_quotes_are_repeated(decide(pages, file_of(accepted(pages, drawn))))
}

// The pairs of boxes, on different pages, that are in one article. Quotes and their signatures come
// and go with the text that repeats them.
fn jumps_in(articles: [Article], pages: [List<PageBox>]) -> List<(Text, Text)> {
  ids = pages.map(boxes => {
    boxes.filter(box => box.text.chars.first() is not some('“' | '—')).map(box => box.id)
  })

  articles.flat_map(article => {
    on_page = ids.map(all => all.filter(id => article.boxes.has(id)))
    on_page[0].flat_map(front => on_page[1].map(back => (front, back)))
  })
}

test "a join or a drop brings no other stories together" (
  thrown: List<Thrown>,
  drawn: List<Drawn>,
) {
  set_time_limit(120s)
  pages = pages_of(thrown)
  wishes = accepted(pages, drawn.filter(one => one.word is :join | :drop))
  edition = decide(pages, file_of(wishes))
  named = wishes.filter(wish => wish.word is :join).flat_map(wish => [wish.box, wish.other])

  // The output doesn't say which article a removed quote names.
  if named.any(box => is_repeated(edition, box)) { return }

  others = edition.articles.filter(article => not named.any(box => article.boxes.has(box.id)))
  before = jumps_in(edition_of(pages).articles, pages)
  expect jumps_in(others, pages).all(pair => before.has(pair))
}

test "a file with no decisions changes nothing" (thrown: List<Thrown>) {
  pages = pages_of(thrown)
  expect decide(pages, "") == edition_of(pages)
}
