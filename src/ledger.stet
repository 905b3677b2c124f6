// Accounts for every box. The articles and the report are both written from a Ledger.

pub table Reason         | is_on_purpose: Bool | text: Str {
  empty                  | true                | "empty box"
  off_page               | true                | "outside the page"
  advertisement          | true                | "advertisement"
  furniture              | true                | "nameplate, folio or section name"
  repeated_quote         | true                | "pull quote that its article repeats"
  dropped                | true                | "dropped by the editor"
  possible_advertisement | false               | "possibly an advertisement"
  no_headline            | false               | "no headline found for it"
  several_stories        | false               | "could belong to more than one story"
  no_story               | false               | "headline with no story"
  stray_continuation     | false               | "continuation that no article leads to"
  ambiguous_continuation | false               | "continuation that isn't the single candidate for its notice"
  lone_photograph        | false               | "photograph, or its caption, with no story"
  bare_picture           | false               | "picture with no caption, which may be an advertisement"
}

pub type Fate = in_article(Size) | reported(Reason)

// A box is named by its position in the issue.
pub data Ledger { articles: List<List<Size>>, report: List<(Size, Reason)> }

spec fn is_reported(ledger: Ledger, box: Int) -> Bool { ledger.report.any(entry => entry.0 == box) }

// Each box shares the fate of its leader, which is its photograph if it's a caption, and for most
// boxes is the box itself.
pub fn settle(leaders: [Size], fates: [Fate], article_count: Size) -> Ledger {
  // Every box is in one article or in the report, and only once.
  claim every box in 0..leaders.size {
    result.articles.sum(boxes => boxes.count(each => each == box))
        + result.report.count(entry => entry.0 == box)
      == 1
  }

  // It lists nothing else.
  claim every boxes in result.articles {
    every box in boxes { box < leaders.size }
  }

  claim every entry in result.report { entry.0 < leaders.size }

  // A box is in the article that was chosen for its leader, or is reported with its reason.
  claim result.articles.size == article_count
  claim every box, leader in leaders {
    match fates[leader] {
      :in_article(article) => result.articles[article].has(box)
      :reported(reason) => result.report.has((box, reason))
    }
  }

  claim every article, boxes in result.articles {
    every box in boxes {
      fates[leaders[box]] is :in_article(chosen) and chosen == article
    }
  }

  // Boxes with the same leader are never separated.
  claim every a in 0..leaders.size {
    every b in 0..leaders.size {
      if leaders[a] == leaders[b] {
        is_reported(result, a) == is_reported(result, b)
          and result.articles.all(boxes => boxes.has(a) == boxes.has(b))
      }
    }
  }

  var articles = List.filled(article_count, List<Size>()), report = List<(Size, Reason)>()
  for box, leader in leaders {
    invariant every other: Int {
      articles.sum(boxes => boxes.count(each => each == other))
          + report.count(entry => entry.0 == other)
        == if 0 <= other < box { 1 } else { 0 }
    }

    invariant every done in 0..box {
      match fates[leaders[done]] {
        :in_article(article) => article < article_count and articles[article].has(done)
        :reported(reason) => report.has((done, reason))
      }
    }

    invariant every entry in report { entry.0 < box and fates[leaders[entry.0]] is :reported(_) }

    match fates[leader] {
      :in_article(article) => articles[article].push(box)
      :reported(reason) => report.push((box, reason))
    }
  }

  Ledger { articles, report }
}

test "a caption goes wherever its photograph does" {
  fates: List<Fate> = [:in_article(1), :in_article(0), :reported(:no_headline), :in_article(0)]
  expect settle([0, 0, 2, 2], fates, 2)
    == Ledger { articles: [[], [0, 1]], report: [(2, :no_headline), (3, :no_headline)] }
}
