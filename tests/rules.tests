// Tries the rules in NOTES.md on generated texts.
import linkify { Kind, Piece, Scanner }
import random
import unicode

// These are few, so that `expect_accepted` can tell just what may be a link.
const scanner: Scanner =
  Scanner.new(["https", "mailto", "tel", "ssh"], endings: ["com", "co.uk"], markers: ['$', '€'])

// Random characters seldom make a link, so texts are made of these.
const fragments: List<Text> = [
  "https://",
  "ftp://",
  "mailto:",
  "tel:",
  "a.com",
  "a.net",
  ".co.uk",
  "a",
  "1",
  "é",
  "京",
  "\u{301}",
  "@",
  "#",
  "$",
  "€",
  "/",
  "?",
  ":",
  ".",
  ",",
  "!",
  "-",
  "_",
  "'",
  "\"",
  "’",
  "・",
  " ",
  "(",
  ")",
  "[",
  "]",
  "\{",
  "}",
  "<",
  ">",
  "（",
  "）",
  "[::1]",
]

fn expect_rules(text: Str) {
  var joined = "", previous: Kind? = none
  for piece in scanner.scan(text) {
    expect piece.start == joined.size and piece.end == piece.start + piece.text.size
    expect not piece.text.is_empty()
    expect piece.kind != :plain or previous != :plain
    if piece.kind != :plain { expect_clean(piece.text) }
    if piece.kind is :web | :email { expect_accepted(piece) }
    joined.add(piece.text)
    previous = piece.kind
  }

  expect joined == text
}

fn expect_clean(link: Str) {
  chars = link.char_list()
  expect not chars.any(c => c.is_space() or c.is_unsafe_to_print() or c is '"' | '<' | '>')
  expect chars[chars.size - 1] is not '.' | ',' | ':' | ';' | '!' | '?' | '\'' | '’' | '。'
  for (opener, closer) in [('(', ')'), ('[', ']'), ('{', '}'), ('（', '）')] {
    var depth = 0
    for c in chars {
      if c == opener { depth += 1 }
      if c == closer { depth -= 1 }
      expect depth >= 0
    }

    expect depth == 0
  }
}

fn expect_accepted(link: Piece) {
  text = unicode.lower(link.text)
  if link.has_scheme {
    expect text.cut(':').0 is "https" | "mailto" | "tel" | "ssh"
    if text.strip_prefix("https:") is some(rest) {
      authority = rest.trim_prefix("//").cut_in(ascii_set("/?#")).0
      expect rest.starts_with("//") and not authority.is_empty() and not authority.has('@')
    }
  } else {
    host = text.cut_in(ascii_set(":/?#")).0.trim_suffix(".")
    expect host.ends_with(".com") or host.ends_with(".co.uk")
  }
}

test "the rules hold for any text" (text: Text) { expect_rules(text) }

test "the rules hold for any three fragments" {
  for a in fragments {
    for b in fragments {
      for c in fragments { expect_rules(a + b + c) }
    }
  }
}

test "the rules hold for long runs of fragments" (seed: u64) {
  var rng = random.new(seed), text = ""
  for _ in 0..1000 { text.add(fragments[rng.below(fragments.size)]) }
  expect_rules(text)
}

// The tests below build a message from links that they know, so they can tell what must be found.
const origins: List<Text> = [
  "https://a.net", "https://[::1]:80", "ssh://ann:pw@[::1]:80", "www.a.com", "京.co.uk:80",
]

const refused_origins: List<Text> = [
  "ftp://a.com", "ftp://ann@a.com", "https://ann:pw@[::1]:80", "a.net", "localhost:80",
]

const path_parts: List<Text> = [
  "/", "a", "@ann", "#top", "$a", "?a", ".a", ",a", "'s", "(a)", "[(@b),#c]", "京", "b@c.com",
  "https://d",
]

const wrappers: List<(Text, Text)> = [
  ("", ""),
  ("", "."),
  ("", "?!"),
  ("", "..."),
  ("(", "),"),
  ("[(", ".)]"),
  ("\{", "}"),
  ("<", ">"),
  ("\"", ",\""),
  ("'", "'."),
  ("“", "”"),
  ("‘", "’"),
  ("«", "»"),
  ("「", "」。"),
  ("**", "**:"),
]

fn pick<T: Copy>(items: [T], number: u8) -> T { items[Int(number) % items.size] }

fn path(parts: [u8]) -> Text { "/" + parts.map(part => pick(path_parts, part)).join("") }

type Item = web(u8, List<u8>) | refused(u8, List<u8>) | email | mention | hashtag | marked | word

test "every link in a message is found whole, and nothing else is" (items: List<(Item, u8)>) {
  var text = "", expected = List<(Kind, Size, Size)>()
  for (item, wrapper) in items {
    (kind, body): (Kind, Text) = match item {
      :web(origin, parts) => (:web, pick(origins, origin) + path(parts))
      :refused(origin, parts) => (:plain, pick(refused_origins, origin) + path(parts))
      :email => (:email, "ann.lee+x@a.co.uk")
      :mention => (:mention, "@ann.lee")
      :hashtag => (:hashtag, "#café")
      :marked => (:marked('€'), "€a")
      :word => (:plain, "e.g")
    }

    (before, after) = pick(wrappers, wrapper)
    start = text.size + before.size
    if kind != :plain { expected.push((kind, start, start + body.size)) }
    text.add("{before}{body}{after} ")
  }

  links = scanner.scan(text).filter(piece => piece.kind != :plain)
  expect links.map(link => (link.kind, link.start, link.end)) == expected
}
