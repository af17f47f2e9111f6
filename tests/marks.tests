// Mentions, hashtags and the names after a caller's own markers.
import linkify { Kind, Scanner }
import ./helpers { show }

expect show("@ann, see #news.") == "⟦mention @ann⟧, see ⟦hashtag #news⟧."
expect show("(@ann's \"#a\")") == "(⟦mention @ann⟧'s \"⟦hashtag #a⟧\")"
expect show("你好@张三，#日本#東京") == "你好⟦mention @张三⟧，⟦hashtag #日本⟧⟦hashtag #東京⟧"

test "a name can be in any script" {
  name =
    each("a", "_a_1_", "2027goals", "cafe\u{301}", "हिन्दी", "می\u{200c}روم", "iPhone写真", "ア・イ")
  expect show("#{name}! @{name}・") == "⟦hashtag #{name}⟧! ⟦mention @{name}⟧・"
}

test "a name can have any kind of letter or digit" {
  name = "a" + each("ǅ", "ʻ", "٣", "〇")
  expect show("#{name}") == "⟦hashtag #{name}⟧"
}

test "a sign that some language writes inside a word can join a name, but can't end it" {
  sign = each("·", "・", "\u{5f3}", "\u{5f4}", "\u{f0b}", "\u{200c}", "\u{200d}")
  expect show("#a{sign}b{sign}") == "⟦hashtag #a{sign}b⟧{sign}"
}

test "a mention can have a period or a hyphen inside it, and a hashtag can't" {
  sign = each(".", "-")
  expect show("@ann{sign}lee{sign}") == "⟦mention @ann{sign}lee⟧{sign}"
  expect show("@ann{sign}{sign}lee") == "⟦mention @ann⟧{sign}{sign}lee"
  expect show("#ann{sign}lee") == "⟦hashtag #ann⟧{sign}lee"
}

test "a name needs a letter" {
  text = each("#", "@ ann", "#1", "@10.30", "#_", "@.ann", "#\u{fe0f}\u{20e3}a")
  expect show(text) == text
}

test "a marker has to begin a word" {
  text = each("C#m", "é#a", "a_@b", "##a", "@@a", "&#x27;", "color=#fff", "\\@a")
  expect show(text) == text
}

test "there's no mention or hashtag inside an address" {
  address = each("https://example.com/@ann", "example.com/#top", "example.com/(@ann)/#top")
  expect show("@a {address} #b") == "⟦mention @a⟧ ⟦web {address}⟧ ⟦hashtag #b⟧"
  expect show("ann-@example.com") == "⟦email ann-@example.com⟧"
}

test "nor after a host that ends with a period, or an empty port" {
  address =
    each("https://example.com", "example.com") + each(".:8080/a-#top", ".?to=a,@ann", ":?to=a,@ann")
  expect show(address) == "⟦web {address}⟧"
}

expect show("example.com.#news") == "⟦web example.com⟧.⟦hashtag #news⟧"
expect show("example.com.? example.com.:)") == "⟦web example.com⟧.? ⟦web example.com⟧.:)"

test "nor inside an address that isn't accepted" {
  text = each(
    "ftp://example.com/#top",
    "https://\{host}/@ann",
    "https://\{host}/a-#top",
    "https://*.example.com/a,@ann",
    "example.xyz/@ann",
    "10.0.0.1/#top",
    "localhost:3000/#top",
    "ann-@example.xyz",
  )
  expect show(text) == text
}

expect show("a.com/b(c/#top d") == "⟦web a.com/b⟧(c/#top d"
expect show("(a.com/b)#top") == "(⟦web a.com/b⟧)⟦hashtag #top⟧"

test "nor in the path of an odd address, past the end of its link" {
  expect show("https://i❤.ws/#top") == "⟦web https://i⟧❤.ws/#top"
  expect show("ann@a.com/@b w/@c") == "⟦email ann@a.com⟧/@b w/⟦mention @c⟧"
}

test "nor anywhere else in an address that goes on past its link" {
  (link, rest) = each(
    ("https://en.wikipedia.org/wiki/", "€#History"),
    ("https://i", "❤.ws/a-#top"),
    ("https://example.com", "?~a=1,@ann"),
  )
  expect show("{link}{rest} #b") == "⟦web {link}⟧{rest} ⟦hashtag #b⟧"
}

expect show("https://a.jp/京（b）/#top") == "⟦web https://a.jp/京⟧（b）/#top"

test "an address past another's link is still a link" {
  expect show("a.com/b😀https://c.com,@ann") == "⟦web a.com/b⟧😀⟦web https://c.com⟧,@ann"
}

test "a mark is found in the prose that touches a path" {
  (link, rest) = each(("a.com/b", ""), ("a.com/", "€"), ("https://i", "❤.ws/a"))
  prose = rest + each("。", "，请问", "—", "…", "」", "（", "\"", ">", "\u{200b}", "\u{a0}")
  expect show("{link}{prose}@ann") == "⟦web {link}⟧{prose}⟦mention @ann⟧"
}

test "and in the prose that touches a host" {
  (kind, address) = each(("web", "a.com"), ("email", "ann@a.com"))
  prose = each("😀", "👉ok:", "?!", "??", "?😀", ",and/or,", "和A/B测试", "??请问", ":10am,")
  expect show("{address}{prose}@ann") == "⟦{kind} {address}⟧{prose}⟦mention @ann⟧"
}

test "an address wins over a name that would overlap it" {
  expect show("@ann@example.com") == "@⟦email ann@example.com⟧"
  expect show("#example.com/#top") == "#⟦web example.com/#top⟧"
  expect show("@https://example.com") == "@⟦web https://example.com⟧"
  expect show("#日本example.com") == "⟦hashtag #日本⟧⟦web example.com⟧"
}

test "a caller's own marker works as an at sign does" {
  scanner = Scanner.new(schemes: [], endings: ["com"], markers: ['$', '＃', '@'])
  kinds = scanner.scan("$BRK.B＃a ＃東京 @ann").map(piece => piece.kind)
  expect kinds == [:marked('$'), :plain, :marked('＃'), :plain, :mention]
  expect show("($BRK.B), $5.99, ~a", scanner) == "(⟦{Kind.marked('$')} $BRK.B⟧), $5.99, ~a"
  expect show("a.com/$b", scanner) == "⟦web a.com/$b⟧"
}

test "a marker has to be a sign, and not a bracket" {
  for marker in "a7_ \n\u{301}()[]\{}<>«»‹›「」".chars {
    expect Scanner.new(schemes: [], endings: [], markers: [marker]) fails :bad_marker(_)
  }
}
