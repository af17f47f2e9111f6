// `$BRK.B/$SPY` has the shape of a host and a path, but is two marks.
import ./helpers { scanner_with, show, usual_scanner }

fn marks(text: Str, marker: Char) -> List<Text> {
  scanner_with(markers: [marker])
    .scan(text)
    .filter_map(piece => piece.name().map(_ => "{piece.text}"))
}

test "names with periods keep their marks around a slash" {
  pieces = usual_scanner.scan("$BRK.B/$SPY #Node.js/#React")
  expect pieces.filter(piece => piece.kind != :plain).map(piece => (piece.kind, piece.text))
    == [(:marked('$'), "$BRK.B"), (:marked('$'), "$SPY"), (:hashtag, "#Node"), (:hashtag, "#React")]
}

expect show("@a.lee/@b.lee") == "⟦mention @a.lee⟧/⟦mention @b.lee⟧"
expect show("$example.com/#top") == "$⟦web example.com/#top⟧"
expect show("*a.xyz/#top*", scanner_with(markers: ['*'])) == "*a.xyz/#top*"

test "a slash between marks hides none that a space would show" {
  marker = each('@', '#', '$', '€', '＃', '+', '!')
  first = each("a", "BRK.B", "Node.js", "a-1.b_c", "é.я", "3d.x", "a.com.au", "a:1")
  second = each("b", "b.c")
  before = each("", "(", "a.com ", "a.com/€ ", "请看：")
  names = ["{before}{marker}{first}", "{marker}{second}", "#c"]
  expect marks(names.join(" "), marker).size == 3
  expect marks(names.join("/"), marker) == marks(names.join(" "), marker)
}

test "a mark is found in the prose that touches a word or another address" {
  before = each("请看", "a.com,", "a.com/€。", "(ftp://a.com/b)", "(a.com😀b.xyz/c)")
  expect marks("{before}$BRK.B/USD", '$') == ["$BRK.B"]
}

test "a host with an accepted ending is still a link after a marker" {
  marker = each('@', '#', '$', '€', '*')
  address = each("a.com", "a.com:80") + each("/#top", "?a,@b", "#top")
  expect show("{marker}{address}", scanner_with(markers: [marker])) == "{marker}⟦web {address}⟧"
}

expect show("/a.com/#top", scanner_with(markers: ['/'])) == "/a.com/#top"

test "where a marker begins no mark, what follows is still an address" {
  marker = each("#", "$")
  start = each("C{marker}a", "{marker}{marker}a", "x={marker}a", "\\{marker}a", "{marker}1")
  text = "{start}.2/#top,@ann?to=b.com"
  expect show(text) == text
}

test "nor does one begin a mark where another address goes on past its link" {
  (link, rest) =
    each(("https://a.com/", "€"), ("https://a.com", ":port/b,"), ("https://a.jp/京", "（b）/"))
  address = each("#", "$") + "b.xyz/c,@ann?to=d.com"
  expect show(link + rest + address) == "⟦web {link}⟧{rest}{address}"
}

expect show("a.com:€b.xyz/?to=d.com", scanner_with(markers: ['€']))
  == "⟦web a.com⟧:€b.xyz/?to=d.com"

test "an address in its usual form has no marks, though the sign before it is a marker" {
  marker = each('*', '~', '\'', '"', '`')
  before = each("", "See ", "(", "<[~")
  address = each("a.xyz", "A-1.b.xyz:80", "localhost:80") + each("/#top", "?a,@b", "#top")
  text = "{before}{marker}{address}{marker}"
  expect show(text, scanner_with(markers: [marker])) == text
}

test "in any other form, such a marker is like the rest" {
  (before, name) = each(("so,", "a.xyz"), ("", "é.xyz"), ("", "a_b.xyz"))
  expect marks("{before}*{name}/#top", '*') == ["*{name}", "#top"]
}
