// The web pages: one for each article, and one that lists them.
import markup
import unicode
import ./article { Article, Figure }
import ./edition { Edition }
import ./flow { Block }
import ./prose

const style: Html = embed "style.html"
const max_slug_bytes = 60

// The number keeps two articles with one headline apart.
pub fn file_name(at: Size, article: Article) -> Text {
  unaccented =
    unicode.split_where(unicode.nfkd(article.headline), c => c is '\u{300}'..='\u{36f}').join("")
  words = prose.key_words(unaccented).filter(word => word.is_ascii())
  slug = words.join("-").first_bytes(max_slug_bytes).trim_suffix("-")
  number = (at + 1).zero_pad(2)
  if slug.is_empty() { "{number}.html" } else { "{number}-{slug}.html" }
}

fn page_reference(article: Article) -> Text {
  if article.pages is [page] { "Page {page}" } else { "Pages {article.pages.join(", ")}" }
}

fn document(title: Str, content: Html) -> Text {
  page: Html = """
    <!doctype html>
    <html lang="en">
    <meta charset="utf-8">
    <meta name="viewport" content="width=device-width, initial-scale=1">
    <title>{title}</title>
    {style}{content}
    </html>

    """
  page.into_text()
}

fn paragraphs(class: Str, lines: [Text]) -> List<Html> {
  lines.map(line => "<p class=\"{class}\">{line}</p>\n")
}

fn figure_html(figure: Figure) -> Html {
  var images = List<Html>()
  for name in figure.pictures {
    source = Href.append_path("./pictures", name)
    images.push("<img src=\"{source}\" alt=\"{figure.caption}\">")
  }

  credit: Html = if figure.credit.is_empty() { "" } else { " <small>{figure.credit}</small>" }
  caption: Html = if figure.caption.is_empty() and figure.credit.is_empty() {
    ""
  } else {
    "<figcaption>{figure.caption}{credit}</figcaption>"
  }

  "<figure>{images}{caption}</figure>\n"
}

fn block_html(block: Block) -> Html {
  if block.is_subhead { "<h2>{block.text}</h2>\n" } else { "<p>{block.text}</p>\n" }
}

fn quote_html(quote: Str) -> Html { "<blockquote>{quote}</blockquote>\n" }

// The first figure leads the article, and the others follow its text.
fn body_html(article: Article) -> List<Html> {
  // No paragraph, kept quote or figure is left off the page.
  claim every block in article.body { result.has(block_html(block)) }
  claim every quote in article.quotes { result.has(quote_html(quote)) }
  claim every figure in article.figures { result.has(figure_html(figure)) }

  var parts = article.figures.map(figure_html)
  later_figures = parts.split_off(min(1, parts.size))
  parts.append(article.body.map(block_html))
  if article.missing_page is some(page) {
    parts.append(paragraphs("missing", [
      "This story continued on page {page}. The rest of it is missing here.",
    ]))
  }

  parts.append(article.quotes.map(quote => quote_html(quote)))
  parts + later_figures
}

pub fn article_page(edition: Edition, article: Article) -> Text {
  kickers = paragraphs("kicker", article.kickers)
  decks = paragraphs("deck", article.decks)
  bylines = paragraphs("byline", article.bylines)
  document(
    "{article.headline} | {edition.paper}",
    """
      <nav><a href="index.html">{edition.paper}, {edition.date}</a></nav>
      <article>
      <header>
      {kickers}<h1>{article.headline}</h1>
      {decks}{bylines}<p class="pages">{page_reference(article)}</p>
      </header>
      {body_html(article)}</article>
      """,
  )
}

pub fn index_page(edition: Edition) -> Text {
  var items = List<Html>()
  for at, article in edition.articles {
    link: Html = "<a href=\"./{file_name(at, article)}\">{article.headline}</a>"
    items.push("<li>{link} <span class=\"pages\">{page_reference(article)}</span></li>\n")
  }

  document(
    "{edition.paper}, {edition.date}",
    """
      <h1>{edition.paper}</h1>
      <p class="deck">{edition.date}</p>
      <ul>
      {items}</ul>
      """,
  )
}
