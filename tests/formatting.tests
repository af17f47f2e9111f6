// Compares chat formatting with a slow model, on generated texts. The model follows the words of
// README.md and NOTES.md.
import linkify { Kind, Piece, Scanner }
import random
import ./helpers { scanner_with, usual_scanner }

// All that a viewer can learn of a piece that isn't plain.
type Seen { start: Size, end: Size, kind: Kind, shown: Text, url: Text?, has_scheme: Bool }

fn seen(piece: Piece) -> Seen {
  Seen {
    start: piece.start,
    end: piece.end,
    kind: piece.kind,
    shown: piece.shown_text(),
    url: piece.url(),
    has_scheme: piece.has_scheme,
  }
}

fn model_code(text: Str) -> List<Seen> {
  var runs = List<(Size, Size)>()
  for at, byte in text.bytes {
    if byte == '`' and text.get(at - 1) != '`' { runs.push((at, text.skip(at, "`"))) }
  }

  var found = List<Seen>()
  for (start, body) in runs {
    if found.any(code => start < code.end) { continue }
    (closer, end) =
      runs.first_where(run => run.0 > start and run.1 - run.0 == body - start) else continue
    shown = text[body..closer]
    if body - start >= 3 or not (shown.has('\n') or shown.has('\r')) {
      found.push(Seen { start, end, kind: :code, shown, url: none, has_scheme: false })
    }
  }

  found
}

fn model_host(address: Str) -> Str {
  rest = address.strip_prefix("https://") else address.trim_prefix("http://")
  rest.cut_in(ascii_set(":/?#")).0.trim_suffix(".")
}

fn model_fields_to_show(address: Str) -> List<Str> {
  (first, query) = address.trim_prefix("mailto:").cut('?')
  fields = (query else return [first]).split('&')
  [first] + fields.filter(field => field.cut('=').0.lower_ascii() is not "subject" | "body")
}

// Without its scheme, prose would still read the address whole, if its ending were accepted.
fn model_reads_alike(rest: Str, link: Piece, has_link: Bool) -> Bool {
  if link.kind == :web and not model_host(rest).has('.') {
    return not has_link and not rest.cut('/').0.has('#') and not rest.contains("://")
  }

  scanner = Scanner.new(schemes: [], endings: ["com", "org", "net", "11"])
  parts = if link.kind == :web { [rest] } else { rest.cut('?').0.split(',').list() }
  parts.all(part => {
    scanner.scan(part).map(piece => (piece.kind, piece.text)) == [(link.kind, part)]
  })
}

// The label is its address, shortened, and shows no other host or mailbox.
fn model_shortens(label: Str, link: Piece) -> Bool {
  kept = if label.ends_with("…") { label.trim_suffix("…") } else { label.trim_suffix("...") }
  scheme = ["", "http://", "https://", "mailto:"].first_where(
    scheme => link.text.starts_with("{scheme}{kept}")
  ) else return false

  has_link = usual_scanner.scan(label).any(piece => piece.kind is :web | :email)
  if scheme != "" and not model_reads_alike(link.text[scheme.size..], link, has_link) {
    return false
  }

  shows_place = has_link
    or ["@", "://"].any(sign => not (kept.cut_text(sign).1 else "").is_empty())
    or kept.contains("..")
    or kept.split('.').list()[1..].any(rest => not rest.is_empty() and not rest[0].is_digit())
  if not shows_place { return true }
  if link.kind == :web { return model_host(kept) == model_host(link.text) }
  if link.text.count("?") > 1 { return "{scheme}{kept}" == link.text }
  model_fields_to_show(link.text).all(field => model_fields_to_show(kept).has(field))
}

// This only knows the characters that the fragments have.
fn model_allows(label: Str, link: Piece) -> Bool {
  chars = label.char_list()
  pairs_up = [("(", ")"), ("\{", "}")].all(((opener, closer)) => {
    label.count(opener) == label.count(closer)
      and List
        .filled_by(label.size, end => label.first_bytes(end))
        .all(head => { head.count(opener) >= head.count(closer) })
  })

  could_pass = label.has('@')
    or label.split(':').list()[1..].any(rest => not rest.is_empty() and rest[0] != ' ')
    or label.contains("::")
    or label.split('.').list()[1..].any(rest => not rest.is_empty() and not " 1".has(rest[0]))

  chars.any(c => c is 'a'..='z' | 'A'..='Z' | '1' | '6' | '京')
    and not chars.any(c => c is '\n' | '\r' | '`' | '[' | ']' | '>' | '（' | '\u{202e}')
    and pairs_up
    and (not could_pass or label == link.text or model_shortens(label, link))
}

fn model(text: Str, markers: [Char]) -> List<Seen> {
  bare = scanner_with(markers: markers).scan(text).filter(piece => piece.kind != :plain)
  var found = model_code(text)
  for link in bare.filter(piece => piece.kind is :web | :email) {
    for start, byte in text.bytes[..link.start] {
      if byte != '[' or text.get(link.end) != ')' { continue }
      label = text[start + 1..link.start].strip_suffix("](") else continue
      is_free = not bare.any(other => other.start <= start < other.end)
        and not found.any(code => code.kind == :code and code.start <= start < code.end)
      if is_free and model_allows(label, link) {
        found.push(Seen { ..seen(link), start, end: link.end + 1, shown: label })
      }
    }
  }

  outside =
    bare.filter(piece => found.all(over => piece.end <= over.start or over.end <= piece.start))
  (found + outside.map(piece => seen(piece))).sorted_by(piece => piece.start)
}

fn expect_model(text: Str, markers: [Char] = ['$']) {
  pieces = scanner_with(markers: markers, chat_formatting: true).scan(text)
  expect pieces.map(piece => piece.text).join("") == text
  expect pieces.filter(piece => piece.kind != :plain).map(piece => seen(piece))
    == model(text, markers)
}

const label_parts: List<Text> = [
  "a",
  "1",
  "京",
  " ",
  ".",
  ":",
  "@",
  "#a",
  "(",
  ")",
  "\{",
  "}",
  "[",
  "]",
  ">",
  "（",
  "`",
  "\n",
  "\u{202e}",
  "a.com",
]

const message_parts: List<Text> = label_parts + [
  "[", "[a", "[a.com", "](", "](a.com)", "](b@a.com)", "](https://a.com/(b))", "](a.xyz/b)", "`",
  "``", "```", "\r", "https://", "a.com/", "$a", "\\",
]

test "every label of three parts is read as the model says" {
  for a in label_parts {
    for b in label_parts {
      for c in label_parts { expect_model("[{a}{b}{c}](a.com)") }
    }
  }
}

const addresses: List<Text> = [
  "a.com.b.net:11/京?c=(d)...e#f",
  "https://a.com./b@c.com",
  "http://localhost:1/a.com",
  "http://1.1.1.11?a",
  "https://京a.com/b",
  "http://a#b.com",
  "a.b@c.com.d.net",
  "mailto:a.com/@b.net",
  "mailto:a@b.com,c@d.org?subject=e&cc=f@g.com&body=h",
  "mailto:?to=a@b.com&%61=c&d",
  "mailto:a@b.com?Body=c&subjects=d&SUBJECT&body=e=f",
  "mailto:a@b.com?cc=c@d.org?,e@f.net&subject=g",
  "mailto:a@b.com?subject=c?body=d",
]

test "so is every stretch of an address, as its label" {
  for address in addresses {
    for start in 0..address.size {
      for end in start..=address.size {
        kept = address.slice(start, end) else continue
        for dots in ["", "…", "...", ".."] { expect_model("[{kept}{dots}]({address})") }
      }
    }
  }
}

test "so is every short run of backticks, letters and lines" {
  for number in 0..3.pow(9) {
    expect_model(List.filled_by(9, i => ["`", "a", "\n"][number / 3.pow(i) % 3]).join(""))
  }
}

test "so are long messages, even if the backtick is a marker" (seed: u64) {
  var rng = random.new(seed), text = ""
  for _ in 0..300 { text.add(message_parts[rng.below(message_parts.size)]) }
  for line in [text[..]] + text.lines() {
    expect_model(line)
    expect_model(line, ['`'])
  }
}
