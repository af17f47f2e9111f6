// An escape such as `%41` refuses an address if it's in the host, and nowhere else.
import ./helpers { chat_scanner, expect_plain, show }

test "an address with an escape in its host is plain" {
  text = each("https://m%C3%BCnchen.com/#top", "ssh://exa%6dple.com/a")
  expect show(text) == text
}

test "an escape in a path is part of the link, and a lone percent sign after a host is prose" {
  expect show("https://example.com/a%20b") == "⟦web https://example.com/a%20b⟧"
  expect show("https://example.com%") == "⟦web https://example.com⟧%"
}

test "an escape anywhere in a host refuses all of the address" {
  host = each("www.a-b.com", "münchen.com", "日本語abc.jp", "例え.jp", "a-._b.com", "localhost")
  start = each("https://", "ssh://", "ssh://ann:pw@", "ftp://")
  rest = each("", ":80", "/#top", ".:80?to=b.com,@ann")
  for at in 0..=host.size {
    if not host.is_boundary(at) { continue }
    for escape in ["%6d", "%C3%BC", "%2E", "%%41"] {
      expect_plain("{start}{host[..at]}{escape}{host[at..]}{rest}")
    }
  }
}

test "with an escape, a host needn't be made of labels" {
  expect_plain(each("https://a.-.b%41", "https://a.com.-b%41", "https://.a%41"))
  expect show("https://a.com.-bc") == "⟦web https://a.com⟧.-bc"
}

test "an escape refuses an IPv6 address too, and a host that can't be read" {
  expect_plain(
    each("https://", "ssh://")
      + each("[fe80::1%25eth0]", "ann@[::1%25a]:80", "*.a%41.com")
      + "/#top"
  )
}

test "prose that touches such a host is read as it is after any other" {
  (prose, shown) = each(
    ("和b.com", "和⟦web b.com⟧"),
    ("を見て@ann", "を見て⟦mention @ann⟧"),
    ("...b.com", "...⟦web b.com⟧"),
    (".#news", ".⟦hashtag #news⟧"),
  )
  expect show("https://a%41.com{prose}") == "https://a%41.com{shown}"
}

test "an escape anywhere else refuses nothing" {
  (before, address, after) = each(
    ("", "ssh://a%40b:c%41@a.com", ""),
    ("", "ssh://jü%41@a.com", ""),
    ("", "https://a.com?%41", ""),
    ("", "https://a.com#%41", ""),
    ("", "file:///%41", ""),
    ("", "tel:%2B1", ""),
    ("", "https://a.com", "%4g"),
    ("", "https://a.com:80", "%41"),
    ("", "https://a.com", ",%41"),
    ("", "https://a.com", "...%41"),
    ("", "https://a.com", "--5%41"),
    ("", "https://a.com", "--5%41."),
    ("", "https://a.com", "は5%41"),
    ("'", "https://a.com", "'@%41"),
  )
  expect show(before + address + after) == "{before}⟦web {address}⟧{after}"
}

test "an escape in a user's name isn't in the host, even if that name has an at sign" {
  address = "ssh://ann@ex%61mple.org@example.com"
  expect show(address) == "⟦web {address}⟧"
}

test "a label doesn't make a link of an address with an escape in its host" {
  text = "[Docs](https://exa%6dple.com/#top)"
  expect show(text, chat_scanner) == text
}
