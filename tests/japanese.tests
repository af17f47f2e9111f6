// Japanese may be half-width or decomposed, and parts from an address just as it usually does.
import unicode
import ./helpers { chat_scanner, show }

expect show("ｻｰﾊﾞｰexample.com") == "ｻｰﾊﾞｰ⟦web example.com⟧"
expect show("ﾕｰｻﾞｰ@ann") == "ﾕｰｻﾞｰ⟦mention @ann⟧"
expect show("ｻｰﾊﾞｰ.com") == "⟦web ｻｰﾊﾞｰ.com⟧"

test "a word that ends with a voiced kana is prose, however that's encoded" {
  word = "あと" + each("\u{3067}", "\u{3066}\u{3099}")
  (kind, link, rest) = each(
    ("web", "example.com", "を見て"),
    ("email", "ann@example.com", "に送って"),
    ("mention", "@ann", ""),
  )
  expect show(word + link + rest) == "{word}⟦{kind} {link}⟧{rest}"
}

// Each has `*` where the word goes.
const places: List<Text> = [
  "*a.com*", "*-a.com", "a.*b.com", "*.com", "*ann@a.com*", "a*@a.com", "*.*@a.com", "*’ann@a.com",
  "*@ann", "*#a", "*$a", "*$BRK.B/$SPY", "*tel:5", "https://a.com*", "https://*a.com", "'a.com/b'*",
  "https://a.*@ann", "ssh://*@a.com", "ssh://a:*@a.com", "a.com*/#top", "[*a.com](https://*a.com)",
]

// Unicode's own tables say what the usual form of each word is.
fn expect_read_as_usual(word: Str) {
  usual = unicode.nfkc(word)
  for place in places {
    expect unicode.nfkc(show(place.replace("*", word), chat_scanner))
      == show(place.replace("*", usual), chat_scanner)
  }
}

test "every decomposed kana is read as its composed form is" {
  for code in u32(0x3041)..=0x30ff {
    c = Char.of(code) else continue
    if unicode.is_letter(c) { expect_read_as_usual(unicode.nfd("{c}")) }
  }
}

test "every half-width kana is read as its full-width form is, with any mark after it" {
  for code in u32(0xff66)..=0xff9d {
    c = Char.of(code) else continue
    for mark in ["", "\u{ff9e}", "\u{ff9f}", "\u{ff70}"] { expect_read_as_usual("{c}{mark}") }
  }
}

test "a voicing mark on any other letter is only an accent" {
  name = "e" + each("\u{3099}", "\u{309a}")
  expect show("{name}x.com {name}@a") == "⟦web {name}x.com⟧ {name}@a"
}
