// What the tests share. None of it calls the scanner's own helpers, so a slip there can't hide
// here.
import linkify { Scanner }
import unicode

// For a scheme that's refused, the tests write `ftp`, and for such an ending, `xyz`.
pub const usual_schemes: List<Text> = [
  "http", "https", "mailto", "tel", "file", "ssh", "git+ssh", "sip", "blob", "magnet",
]

const usual_endings: List<Text> = [
  "com", "org", "net", "de", "jp", "rs", "co.uk", "рф", "xn--p1ai", "4u",
]

// Use this one unless the test is about a setting.
pub const usual_scanner: Scanner = scanner_with()

// This is the same but for chat formatting, for the tests of code and labelled links.
pub const chat_scanner: Scanner = scanner_with(chat_formatting: true)

// Pass just the settings that have to differ from the usual ones.
pub fn scanner_with(
  schemes: [Text] = usual_schemes,
  endings: [Text] = usual_endings,
  markers: [Char] = ['$'],
  chat_formatting: Bool = false,
) -> Scanner {
  Scanner.new(schemes, endings, markers, chat_formatting)
}

// Returns `text` with each link written as ⟦kind link⟧.
pub fn show(text: Str, scanner: Scanner = usual_scanner) -> Text {
  scanner.scan(text)
    .map(piece => {
      if piece.kind == :plain { "{piece.text}" } else { "⟦{piece.kind} {piece.text}⟧" }
    })
    .join("")
}

// All of the address is plain, and the prose on either side of it is still read.
pub fn expect_plain(address: Str) {
  expect show("#a ({address}),@b") == "⟦hashtag #a⟧ ({address}),⟦mention @b⟧"
}

// `[label](address)` is one piece, which shows the label and is otherwise the link that its address
// is alone.
pub fn expect_labelled(label: Str, address: Str, scanner: Scanner = chat_scanner) {
  text = "[{label}]({address})"
  [piece] = scanner.scan(text) else panic("{text} isn't one piece")
  expect piece.has_label and piece.shown_text() == label and piece.address() == address

  [link] = scanner.scan(address) else panic("{address} isn't one piece")
  expect (piece.kind, piece.url(), piece.has_scheme) == (link.kind, link.url(), link.has_scheme)

  // The two could be wrong together, so the address's own text has to agree.
  has_scheme = usual_schemes.any(scheme => address.lower_ascii().starts_with("{scheme}:"))
  added = if has_scheme { "" } else if address.cut('/').0.has('@') { "mailto:" } else { "https://" }
  url = "{added}{address}"
  expect piece.has_scheme == has_scheme and piece.url() == url
  expect piece.kind == if url.lower_ascii().starts_with("mailto:") { :email } else { :web }
}

// The text is read just as it is with chat formatting off.
pub fn expect_unformatted(text: Str) { expect chat_scanner.scan(text) == usual_scanner.scan(text) }

// Returns the visible characters of a general category of Unicode, such as "Lu", in the first two
// planes.
pub fn chars_in(category: Str) -> List<Char> {
  var found = List<Char>()
  for code in u32(0)..0x20000 {
    c = Char.of(code) else continue
    if unicode.category(c).label == category and not unicode.is_default_ignorable(c) {
      found.push(c)
    }
  }

  found
}

// Whether `c` is a character of a script that's written without spaces.
pub fn has_no_spaces(c: Char) -> Bool {
  c is 'ー' | 'ｰ' | '\u{ff9e}' | '\u{ff9f}'
    or unicode.script(c) is :han | :hiragana | :katakana | :hangul | :thai | :lao | :khmer
      | :myanmar
}
