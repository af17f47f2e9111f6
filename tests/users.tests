// An address with a user's name, such as `https://bank.com@evil.net`, can hide where it leads.
import ./helpers { show, usual_scanner }

test "an http or https address with a user's name is plain, and the prose after it is still read" {
  pieces = usual_scanner.scan("Pay at https://bank.com@evil.net/login#top, @ann.")
  expect pieces.map(piece => (piece.kind, piece.start, piece.end))
    == [(:plain, 0, 44), (:mention, 44, 48), (:plain, 48, 49)]
}

test "so is one with a password, or with a name that's empty or looks like prose" {
  text =
    each("https://example.com...@ann", "HTTP://ann:pw@example.com:80/a", "https://@example.com")
  expect show(text) == text
}

test "another scheme may have a user's name, and a path, a query or a fragment an at sign" {
  address = each(
    "ssh://git@example.com/a.git",
    "https://example.com/@ann",
    "https://example.com?to=ann@example.org",
    "https://example.com#ann@example.org",
  )
  expect show(address) == "⟦web {address}⟧"
}

test "an at sign after the end of an address doesn't give it a user's name" {
  (before, address, after) = each(
    ("", "https://example.com", ","),
    ("'", "https://example.com", "'"),
    ("'", "https://example.com:80", "'..."),
    ("(", "https://example.com:port", ")"),
  )
  expect show("{before}{address}{after}@ann") == "{before}⟦web {address}⟧{after}⟦mention @ann⟧"
}

test "an http or https address with any user's name is as plain as one with a refused scheme" {
  scheme = each("http", "https", "HTTPS", "see-https", "ftp")
  user = each(
    "",
    "bank.com",
    "bank.com...",
    "jürgen",
    "ann@bank.com",
    "$a;b.com",
    ":",
    "bank.com:80",
    "ann:p,w",
    "ann:p(w)",
    "ann:p(w",
    "ann:é,$a",
  )
  rest = each("evil.net", "[::1]:80") + each("", "/#top", "?to=a.com,@ann", "/€#top")
  address = "{scheme}://{user}@{rest}"
  expect show("@a {address} #b") == "⟦mention @a⟧ {address} ⟦hashtag #b⟧"
}
