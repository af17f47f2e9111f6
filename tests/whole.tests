// An address is one link or all plain. Its parts aren't links or marks of their own.
import ./helpers { chat_scanner, show }

test "an address with an escape in its host is plain" {
  text = each("https://m%C3%BCnchen.com/#top", "ssh://exa%6dple.com/a")
  expect show(text) == text
}

test "an escape in a path is part of the link, and a lone percent sign after a host is prose" {
  expect show("https://example.com/a%20b") == "⟦web https://example.com/a%20b⟧"
  expect show("https://example.com%") == "⟦web https://example.com⟧%"
}

test "a user's name may have a curly apostrophe" {
  expect show("https://o’brien@example.com") == "https://o’brien@example.com"
  expect show("ssh://o’brien@example.com") == "⟦web ssh://o’brien@example.com⟧"
}

test "an address with a user's name and a port but no scheme is plain" {
  expect show("ann@localhost:3000/#top") == "ann@localhost:3000/#top"
}

// The address is plain, and the prose on either side of it is still read.
fn expect_refused(address: Str) {
  expect show("#a ({address}),@b") == "⟦hashtag #a⟧ ({address}),⟦mention @b⟧"
}

test "an escape anywhere in a host refuses all of the address" {
  host = each("www.a-b.com", "münchen.com", "日本語abc.jp", "例え.jp", "a-._b.com", "localhost")
  start = each("https://", "ssh://", "ssh://ann:pw@", "ftp://")
  rest = each("", ":80", "/#top", ".:80?to=b.com,@ann")
  for at in 0..=host.size {
    if not host.is_boundary(at) { continue }
    for escape in ["%6d", "%C3%BC", "%2E", "%%41"] {
      expect_refused("{start}{host[..at]}{escape}{host[at..]}{rest}")
    }
  }
}

test "with an escape, a host needn't be made of labels" {
  expect_refused(each("https://a.-.b%41", "https://a.com.-b%41", "https://.a%41"))
  expect show("https://a.com.-bc") == "⟦web https://a.com⟧.-bc"
}

test "an escape refuses an IPv6 address too, and a host that can't be read" {
  expect_refused(
    each("https://", "ssh://")
      + each("[fe80::1%25eth0]", "ann@[::1%25a]:80", "*.a%41.com")
      + "/#top"
  )
}

test "prose that touches such a host is read as it is after any other" {
  (prose, shown) = each(
    ("和b.com", "和⟦web b.com⟧"),
    ("を見て@ann", "を見て⟦mention @ann⟧"),
    ("...b.com", "...⟦web b.com⟧"),
    (".#news", ".⟦hashtag #news⟧"),
  )
  expect show("https://a%41.com{prose}") == "https://a%41.com{shown}"
}

test "an escape anywhere else refuses nothing" {
  (before, address, after) = each(
    ("", "ssh://a%40b:c%41@a.com", ""),
    ("", "ssh://jü%41@a.com", ""),
    ("", "https://a.com?%41", ""),
    ("", "https://a.com#%41", ""),
    ("", "file:///%41", ""),
    ("", "tel:%2B1", ""),
    ("", "https://a.com", "%4g"),
    ("", "https://a.com:80", "%41"),
    ("", "https://a.com", ",%41"),
    ("", "https://a.com", "...%41"),
    ("", "https://a.com", "--5%41"),
    ("", "https://a.com", "--5%41."),
    ("", "https://a.com", "は5%41"),
    ("'", "https://a.com", "'@%41"),
  )
  expect show(before + address + after) == "{before}⟦web {address}⟧{after}"
}

test "either apostrophe may stand between any two letters of a user's name or a password" {
  word = each("o", "é", "e\u{301}") + each("'", "’") + each("brien", "é", "b'c’d")
  user = each(word, "sean.{word}", "{word}:pw", "{word}:p,w", "ann:{word}", "jü:1{word}")
  rest = "{user}@" + each("a.com", "localhost:80/#top")
  expect show("(ssh://{rest})") == "(⟦web ssh://{rest}⟧)"
  expect_refused("https://{rest}")
}

test "a curly one is read as a straight one, whatever else the name has" {
  sign = each("", "+", "%41", "!", "é", ":", ",", "@")
  text = each("https://", "ssh://", "'ssh://") + "a{sign}o'b{sign}c@a.com/#top"
  expect show(text.replace("o'b", "o’b")) == show(text).replace("o'b", "o’b")
}

test "where a mailbox's name couldn't have it, it ends the address" {
  (rest, shown) = each(
    ("’@ann", "’⟦mention @ann⟧"),
    ("’1@b.com", "’⟦email 1@b.com⟧"),
    ("’를@ann", "’를⟦mention @ann⟧"),
    ("’s", "’s"),
  )
  expect show("https://a.com{rest}") == "⟦web https://a.com⟧{shown}"
}

test "without a scheme, any user's name, host and port before a path are plain" {
  user = each("ann", "ann.com", "ann-", "_1", "o’brien", "jü", "ann:pw", "@ann")
  host = each("localhost", "my-host", "é") + each(":3000", ".:80")
  expect_refused("{user}@{host}" + each("/#top", "/@bob", "/$a", "?a,@bob", "/?to=b.com"))
}

test "with a period in its host it's an email address, which goes on past its end" {
  user = each("ann", "ann.com", "ann-", "_1", "o’brien", "jü", "ann:pw", "@ann")
  address = "{user}@a.xyz" + each(":3000", ".:80") + each("/#top", "/@bob", "/$a", "?a,@bob")
  expect show("#a {address} @b") == "⟦hashtag #a⟧ {address} ⟦mention @b⟧"
}

expect show("ann@a.xyz:3000/?to=b.com") == "ann@a.xyz:3000/?to=⟦web b.com⟧"

test "a mention before a port and a path is still one" {
  before = each("", "(", "请看", "ann.")
  expect show("{before}@a:1/#b") == "{before}⟦mention @a⟧:1/⟦hashtag #b⟧"
}

test "an escape in a user's name isn't in the host, even if that name has an at sign" {
  address = "ssh://ann@ex%61mple.org@example.com"
  expect show(address) == "⟦web {address}⟧"
}

test "a label doesn't make a link of an address with an escape in its host" {
  text = "[Docs](https://exa%6dple.com/#top)"
  expect show(text, chat_scanner) == text
}
