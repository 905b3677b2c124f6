// Compares large type loosely with a story's words, to help tell a pull quote from a headline. The
// exact comparison, which a quote has to pass to be removed, is in repeats.stet.
import unicode
import ./prose
import ./signatures

// Hyphens are dropped, since the two copies of a quote break in different places.
pub fn without_hyphens(text: Str) -> Text {
  var closed = text.lines().map(line => unicode.trim(line)).join("\n")
  for hyphen in ["-", "\u{2010}", "\u{ad}"] {
    closed = closed.replace("{hyphen}\n", "").replace(hyphen, "")
  }

  closed
}

// Spaces around each word let a run of them be found with `contains`.
fn loose_spelling(text: Str) -> Text { " {prose.key_words(without_hyphens(text)).join(" ")} " }

// Whether it looks like an excerpt, which is a sign of a quote, but isn't enough to remove one.
// Each stretch between quotation marks or ellipses has to be there, apart from punctuation. Outside
// the marks, as in "Lee said", the words only have to be there somewhere.
pub fn resembles(quote: Str, story: Str) -> Bool {
  said = loose_spelling(story)
  text = signatures.without_attribution(quote).replace(". . .", "…").replace("...", "…")
  parts = unicode.split_where(text, prose.is_double_quote)
  for at, part in parts {
    is_found = if parts.size >= 3 and at % 2 == 0 {
      loose_spelling(part).words().all(word => word is "said" | "says" or said.contains(" {word} "))
    } else {
      part.split_text("…")
        .map(stretch => loose_spelling(stretch))
        .all(words => words.is_blank() or said.contains(words))
    }

    if not is_found { return false }
  }

  true
}
