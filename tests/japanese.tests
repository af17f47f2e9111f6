// Japanese may be half-width or decomposed, and parts from an address just as it usually does.
import ./helpers { show, six_scheme_scanner }

expect show("ｻｰﾊﾞｰexample.com", six_scheme_scanner()) == "ｻｰﾊﾞｰ⟦web example.com⟧"
expect show("ﾕｰｻﾞｰ@ann", six_scheme_scanner()) == "ﾕｰｻﾞｰ⟦mention @ann⟧"
expect show("ｻｰﾊﾞｰ.com", six_scheme_scanner()) == "⟦web ｻｰﾊﾞｰ.com⟧"

test "a word that ends with a voiced kana is prose, however that's encoded" {
  word = "あと" + each("\u{3067}", "\u{3066}\u{3099}")
  (kind, link, rest) = each(
    ("web", "example.com", "を見て"),
    ("email", "ann@example.com", "に送って"),
    ("mention", "@ann", ""),
  )
  expect show(word + link + rest, six_scheme_scanner()) == "{word}⟦{kind} {link}⟧{rest}"
}
