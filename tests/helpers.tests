import linkify { Scanner }
import unicode

pub fn usual_scanner() -> Scanner {
  Scanner.new(schemes: ["http", "https", "mailto", "tel", "file", "git+ssh", "ssh"], endings: [
    "com", "org", "de", "jp", "rs", "co.uk", "рф", "xn--p1ai",
  ])
}

pub fn scanner_with(markers: [Char]) -> Scanner {
  Scanner.new(schemes: ["http", "https", "ssh"], endings: ["com", "org", "net"], markers)
}

pub fn chat_scanner(is_on: Bool = true, markers: [Char] = ['$']) -> Scanner {
  Scanner.new(["http", "https", "mailto"], ["com", "org", "net"], markers, chat_formatting: is_on)
}

pub fn six_scheme_scanner(is_on: Bool = true) -> Scanner {
  schemes: List<Text> = ["http", "https", "mailto", "ssh", "sip", "tel"]
  Scanner.new(schemes, endings: ["com", "org", "net"], markers: ['$'], chat_formatting: is_on)
}

// Returns `text` with each link written as ⟦kind link⟧.
pub fn show(text: Str, scanner: Scanner = usual_scanner()) -> Text {
  scanner.scan(text)
    .map(piece => {
      if piece.kind == :plain { "{piece.text}" } else { "⟦{piece.kind} {piece.text}⟧" }
    })
    .join("")
}

// Whether `c` is a character of a script that's written without spaces.
pub fn has_no_spaces(c: Char) -> Bool {
  c is 'ー' | 'ｰ' | '\u{ff9e}' | '\u{ff9f}'
    or unicode.script(c) is :han | :hiragana | :katakana | :hangul | :thai | :lao | :khmer
      | :myanmar
}
