// Web addresses without a scheme, which need an accepted ending.
import linkify { Scanner }
import ./helpers { show }

test "a host with an accepted ending is a link without a scheme" {
  address = each(
    "example.com",
    "WWW.Example.COM",
    "my_host-1.example.co.uk:8080",
    "example.org/a_(b)?c=d#e",
    "example.org/?next=https://example.com",
    "163.com",
    "mu\u{308}nchen.de",
    "ПРИМЕР.РФ",
    "example.xn--p1ai",
    "例え.jp",
  )
  expect show("(At {address}.)") == "(At ⟦web {address}⟧.)"
}

test "a host with another ending is plain" {
  text =
    each("example.xyz", "example.community", "example.uk", "co.uk", "com", ".com", "3.14", "e.g.")
  expect show(text) == text
}

test "no part of a longer host is a link, since it would lead somewhere else" {
  text = each("example.com.au", "example.com.evil.xyz/a", "example.com-evil.xyz", "example.com-a/b")
  expect show(text) == text
}

test "a label that begins or ends with a sign doesn't split its host" {
  address = each("ann-.tumblr.com", "https://www.ann-.example.com/a", "s1._domainkey.example.com")
  expect show("At {address}.") == "At ⟦web {address}⟧."
}

test "signs before a last word, or with no word after them, are prose" {
  rest = each(".--Ann", "._Next_", "._", "_.", "-. Next", "_...so", ".-")
  address = each("example.com", "https://example.com", "https://localhost")
  expect show(address + rest) == "⟦web {address}⟧{rest}"
}

test "nothing is a link inside an address that isn't accepted" {
  text = each("ftp://example.com", "example.xyz/?to=example.com", "localhost:80/?to=example.com")
  expect show(text) == text
}

test "a file in a folder isn't a host" {
  text = each("src/main.rs", "C:\\bin\\command.com", "/srv/example.com/index")
  expect show(text) == text
}

expect show("an example.com-style name") == "an ⟦web example.com⟧-style name"
expect show("a.com,b.org&c.de+d.jp") == "⟦web a.com⟧,⟦web b.org⟧&⟦web c.de⟧+⟦web d.jp⟧"
expect show("so...example.com...or") == "so...⟦web example.com⟧...or"
expect show("d'example.com's _a.org_") == "d'⟦web example.com⟧'s _⟦web a.org⟧_"
expect show("Is it example.com? Or a.org:10am?") == "Is it ⟦web example.com⟧? Or ⟦web a.org⟧:10am?"
expect show("请访问example.com和a.org。") == "请访问⟦web example.com⟧和⟦web a.org⟧。"
expect show("官网-example.com") == "官网-⟦web example.com⟧"
expect show("example.com에서") == "⟦web example.com⟧에서"
expect show("@example.com/a") == "@⟦web example.com/a⟧"
expect show("example.com:,or") == "⟦web example.com⟧:,or"

test "a host ends where ASCII meets a script without spaces" {
  word = each("京", "の", "ア", "ー", "한", "ก", "ກ", "ក", "က")
  expect show("{word}example.com{word}") == "{word}⟦web example.com⟧{word}"
  expect show("{word}.com") == "⟦web {word}.com⟧"
}

test "an ending may be given in either case, and with its period" {
  scanner = Scanner.new(schemes: [], endings: [each("NET", ".net")])
  expect show("a.net a.com", scanner) == "⟦web a.net⟧ a.com"
}

test "an ending matches another spelling only if a browser reads it as the same domain" {
  (ending, written, is_same): (Text, Text, Bool) = each(
    ("strasse.de", "straße.de", false),
    ("straße.de", "STRASSE.DE", false),
    ("press", "preß", false),
    ("νέος.gr", "νέοσ.gr", false),
    ("io", "İO", false),
    ("io", "ıo", false),
    ("straße.de", "STRAẞE.DE", true),
    ("münchen.de", "MU\u{308}NCHEN.DE", true),
    ("mu\u{308}nchen.de", "münchen.de", true),
    ("ελ", "ΕΛ", true),
  )
  address = each("www.", "ann@www.") + written
  pieces = Scanner.new(schemes: [], endings: [ending]).scan(address)
  expect pieces.any(piece => piece.url() is not none) == is_same
}

test "a hyphen in an ending is neither dropped nor taken for an underscore" {
  scanner = Scanner.new(schemes: [], endings: ["mybank.com", "my-shop.com"])
  link = each("login.mybank.com", "login.my-shop.com")
  plain =
    each("login.my-bank.com", "ann@login.my-bank.com", "login.myshop.com", "login.my_shop.com")
  expect show("{link} {plain}", scanner) == "⟦web {link}⟧ {plain}"
}

test "an ending matches no spelling that adds, drops or changes a character, apart from case" {
  parts = "-_.0123456789abcdefghijklmnopqrstuvwxyzéßяａ".chars.map(c => "{c}") + ["", "--"]
  for given in parts {
    scanner = Scanner.new(schemes: [], endings: ["my{given}bank.com"])
    for written in parts {
      host = "login.my{written}bank.com"
      for address in [host, "ann@{host}", host.upper_ascii()] {
        is_link = scanner.scan(address).any(piece => piece.url() is not none)
        expect (given, address, is_link) == (given, address, written == given)
      }
    }
  }
}

test "an ending that could never match is refused" {
  ending: Text = each("", ".", "com.", "co..uk", "*.com", "com ")
  expect Scanner.new(schemes: [], endings: [ending]) fails :bad_ending(_)
}
