// A user's name and a password before a host. They can hide where an address leads, as in
// `https://bank.com@evil.net`.
import linkify { Scanner }
import ./helpers { expect_plain, show, usual_scanner }

test "an http or https address with a user's name is plain, and the prose after it is still read" {
  pieces = usual_scanner.scan("Pay at https://bank.com@evil.net/login#top, @ann.")
  expect pieces.map(piece => (piece.kind, piece.start, piece.end))
    == [(:plain, 0, 44), (:mention, 44, 48), (:plain, 48, 49)]
}

test "so is one with a password, or with a name that's empty or looks like prose" {
  text =
    each("https://example.com...@ann", "HTTP://ann:pw@example.com:80/a", "https://@example.com")
  expect show(text) == text
}

test "another scheme may have a user's name, and a path, a query or a fragment an at sign" {
  address = each(
    "ssh://git@example.com/a.git",
    "https://example.com/@ann",
    "https://example.com?to=ann@example.org",
    "https://example.com#ann@example.org",
  )
  expect show(address) == "⟦web {address}⟧"
}

test "an at sign after the end of an address doesn't give it a user's name" {
  (before, address, after) = each(
    ("", "https://example.com", ","),
    ("'", "https://example.com", "'"),
    ("'", "https://example.com:80", "'..."),
    ("(", "https://example.com:port", ")"),
  )
  expect show("{before}{address}{after}@ann") == "{before}⟦web {address}⟧{after}⟦mention @ann⟧"
}

test "an http or https address with any user's name is as plain as one with a refused scheme" {
  scheme = each("http", "https", "HTTPS", "see-https", "ftp")
  user = each(
    "",
    "bank.com",
    "bank.com...",
    "jürgen",
    "ann@bank.com",
    "$a;b.com",
    ":",
    "bank.com:80",
    "ann:p,w",
    "ann:p(w)",
    "ann:p(w",
    "ann:é,$a",
  )
  rest = each("evil.net", "[::1]:80") + each("", "/#top", "?to=a.com,@ann", "/€#top")
  address = "{scheme}://{user}@{rest}"
  expect show("@a {address} #b") == "⟦mention @a⟧ {address} ⟦hashtag #b⟧"
}

test "a user's name and password can have any of their signs" {
  sign = each("-", ".", "_", "~", "%", "!", "$", "&", "'", "*", "+", ";", "=", ":", "@")
  address = "ssh://ann:[REDACTED]@example.com"
  expect show(address) == "⟦web {address}⟧"
}

test "they can have letters outside ASCII too, and a password can have commas and brackets" {
  address = each("ssh://ann:p,w@example.com/a", "ssh://ann:pw,@localhost", "ssh://jürgen@a.de")
  expect show(address) == "⟦web {address}⟧"
}

test "an at sign after any user's name and password belongs to the address" {
  scanner = Scanner.new(schemes: ["https", "ssh"], endings: ["com"])
  name = each("ann", "ann.lee", "jürgen", "анна-1")
  part = each("w", "é", "я", "%20", "(w)", "-._~", "!$&'", "*+;=:", ",")
  password = each("", ":12", ":p{part}", ":p{part}w", ":ü,{part}")
  rest = "{name}{password}@" + each("localhost", "a.com:80/b", "[::1]")
  expect show("(ssh://{rest}),@bob", scanner) == "(⟦web ssh://{rest}⟧),⟦mention @bob⟧"
  expect show("(https://{rest}),@bob", scanner) == "(https://{rest}),⟦mention @bob⟧"
}

test "a host or a port doesn't become a user's name for the prose after it" {
  (address, prose) = each(
    ("https://a.com", ","),
    ("https://a.com", ":("),
    ("https://a.com", ":请联系"),
    ("https://a.com:80", ","),
    ("https://a.com:80", "...привет!"),
    ("ssh://ann:pw@a.com", ","),
    ("https://пример.рф", "..."),
  )
  expect show("{address}{prose}@bob") == "⟦web {address}⟧{prose}⟦mention @bob⟧"
  expect show("{address}{prose}bob@b.com") == "⟦web {address}⟧{prose}⟦email bob@b.com⟧"
}

expect show("https://例子.中国@张三") == "⟦web https://例子.中国⟧⟦mention @张三⟧"

test "a user's name may have a curly apostrophe" {
  expect show("https://o’brien@example.com") == "https://o’brien@example.com"
  expect show("ssh://o’brien@example.com") == "⟦web ssh://o’brien@example.com⟧"
}

test "either apostrophe may stand between any two letters of a user's name or a password" {
  word = each("o", "é", "e\u{301}") + each("'", "’") + each("brien", "é", "b'c’d")
  user = each(word, "sean.{word}", "{word}:pw", "{word}:p,w", "ann:{word}", "jü:1{word}")
  rest = "{user}@" + each("a.com", "localhost:80/#top")
  expect show("(ssh://{rest})") == "(⟦web ssh://{rest}⟧)"
  expect_plain("https://{rest}")
}

test "a curly apostrophe is read as a straight one, whatever else the name has" {
  sign = each("", "+", "%41", "!", "é", ":", ",", "@")
  text = each("https://", "ssh://", "'ssh://") + "a{sign}o'b{sign}c@a.com/#top"
  expect show(text.replace("o'b", "o’b")) == show(text).replace("o'b", "o’b")
}

test "where a mailbox's name couldn't have it, it ends the address" {
  (rest, shown) = each(
    ("’@ann", "’⟦mention @ann⟧"),
    ("’1@b.com", "’⟦email 1@b.com⟧"),
    ("’를@ann", "’를⟦mention @ann⟧"),
    ("’s", "’s"),
  )
  expect show("https://a.com{rest}") == "⟦web https://a.com⟧{shown}"
}

test "an address with a user's name and a port but no scheme is plain" {
  expect show("ann@localhost:3000/#top") == "ann@localhost:3000/#top"
}

test "without a scheme, any user's name, host and port before a path are plain" {
  user = each("ann", "ann.com", "ann-", "_1", "o’brien", "jü", "ann:pw", "@ann")
  host = each("localhost", "my-host", "é") + each(":3000", ".:80")
  expect_plain("{user}@{host}" + each("/#top", "/@bob", "/$a", "?a,@bob", "/?to=b.com"))
}

test "with a period in its host it's an email address, which goes on past its end" {
  user = each("ann", "ann.com", "ann-", "_1", "o’brien", "jü", "ann:pw", "@ann")
  address = "{user}@a.xyz" + each(":3000", ".:80") + each("/#top", "/@bob", "/$a", "?a,@bob")
  expect show("#a {address} @b") == "⟦hashtag #a⟧ {address} ⟦mention @b⟧"
}

expect show("ann@a.xyz:3000/?to=b.com") == "ann@a.xyz:3000/?to=⟦web b.com⟧"

test "a mention before a port and a path is still one" {
  before = each("", "(", "请看", "ann.")
  expect show("{before}@a:1/#b") == "{before}⟦mention @a⟧:1/⟦hashtag #b⟧"
}
