fn edition_with(article: Article) -> Edition {
  Edition { paper: "Courier", date: "March 12, 1987", articles: [article], unplaced: [] }
}

fn page_of(article: Article) -> Text { article_page(edition_with(article), article) }

test "a page has each part of its article" {
  page = page_of(Article {
    kickers: ["Town hall"],
    headline: "Bridge vote",
    decks: ["Work starts in May"],
    bylines: ["By Ann Lee"],
    pages: ["1", "4"],
    body: [Block { text: "One." }, Block { text: "Costs", is_subhead: true }],
    figures: [
      Figure { pictures: ["old/a b.jpg"], caption: "The span.", credit: "File photo" },
      Figure { pictures: ["c.jpg"] },
    ],
    quotes: ["“No.”"],
    missing_page: "7",
  })

  expect page.cut_text("<article>\n").1 == """
    <header>
    <p class="kicker">Town hall</p>
    <h1>Bridge vote</h1>
    <p class="deck">Work starts in May</p>
    <p class="byline">By Ann Lee</p>
    <p class="pages">Pages 1, 4</p>
    </header>
    <figure><img src="./pictures/old/a%20b.jpg" alt="The span."><figcaption>The span. <small>File photo</small></figcaption></figure>
    <p>One.</p>
    <h2>Costs</h2>
    <p class="missing">This story continued on page 7. The rest of it is missing here.</p>
    <blockquote>“No.”</blockquote>
    <figure><img src="./pictures/c.jpg" alt=""></figure>
    </article>
    </html>

    """
}

test "an export can't add markup, or choose where a file goes" {
  attack = "../\"><script>"
  article = Article {
    headline: attack,
    pages: [attack],
    figures: [Figure { pictures: [attack], caption: attack }],
  }

  expect not page_of(article).contains("<script")
    and not page_of(article).contains(`src="./pictures/..`)
  expect index_page(edition_with(article)).contains(`<a href="./01-script.html">`)
}

test "a file is named for its headline" {
  expect file_name(0, Article { headline: "Café’s last day" }) == "01-cafes-last-day.html"
  expect file_name(99, Article { headline: "橋" }) == "100.html"
  expect file_name(0, Article { headline: "long ".repeat(99) }).size < 70
}
