// Recognizes the wording of an advertisement.
import unicode
import ./prose

const pitches: List<Text> = [
  "sale",
  "coupon",
  "discount",
  "clearance",
  "financing",
  "free estimates",
  "free delivery",
  "call today",
  "call now",
  "call us",
  "visit us",
  "we deliver",
  "open daily",
  "open mon",
  "store hours",
  "while supplies last",
  "offer expires",
  "insured",
  "for rent",
  "help wanted",
]

fn is_label_word(word: Str) -> Bool {
  word is "paid" | "political" | "special" | "section" | "content" | "advertising"
    or names_advert(word)
}

fn names_advert(word: Str) -> Bool {
  word is "advertisement" | "advertisements" | "advt" | "sponsored"
}

// Such as "ADVERTISEMENT" or "Paid political advertising".
pub fn is_label(line: Str) -> Bool {
  words = prose.key_words(line)
  words.all(word => is_label_word(word))
    and (words.any(word => names_advert(word)) or words.size > 1 and words.has("advertising"))
    and not prose.starts_in_lower_case(line)
}

fn is_number(word: Str) -> Bool { word.parse_digits(10) is not none }

fn has_price(text: Str) -> Bool {
  text.contains("¢")
    or unicode.lower(text).contains("% off")
    or unicode.words(text).any(word => word.cut('$').1?.bytes.first() is some(c) and c.is_digit())
}

fn has_phone_number(text: Str) -> Bool {
  unicode.split_where(text, c => not (c.is_digit() or c == '-')).any(run => {
    run.split('-').list() is [.., exchange, line] and exchange.size == 3 and line.size == 4
  })
}

fn has_street_address(words: [Text]) -> Bool {
  for at, word in words {
    is_street = word is "st" | "street" | "ave" | "avenue" | "rd" | "road" | "hwy" | "highway"
    if is_street and words[..at].last_items(3).any(before => is_number(before)) { return true }
  }

  false
}

// One sign of selling is common in the news, so it takes two.
pub fn is_sales_copy(text: Str) -> Bool {
  words = prose.key_words(text)
  phrases = " {words.join(" ")} "
  signs = [
    has_price(text),
    has_phone_number(text),
    has_street_address(words),
    words.has("www") or text.contains(".com"),
  ].count(is_there => is_there) + pitches.count(pitch => phrases.contains(" {pitch} "))

  signs >= 2 or phrases.contains(" paid for by ")
}

expect is_label("— Paid Advertisement —") and is_label("Special advertising section")
expect not is_label("advertisement.") and not is_label("Advertising") and not is_label("")
expect is_sales_copy("Joe’s Plumbing\n12 N. Main St.\n555-0134") and is_sales_copy("SALE! 20% off")
expect not is_sales_copy("The bridge cost $40,000 in 1985-1986.")
