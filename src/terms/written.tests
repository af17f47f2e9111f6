// The claims that use `is_address` and `is_link` would all still hold if those were never true.

test "an address in its usual form is one, from its first letter to its last" {
  address = each(
    "https://example.com/#top",
    "FTP://ann:secret@my-host.example:21/a_(b)?c[]=d,@e",
    "http://localhost?a=#b",
    "example.com/Moore's_law-#京",
    "10.0.0.1#top",
    "localhost:3000/@ann",
    "o'brien+a.b-@mail-1.example.com",
  )
  before = each("", "See ", "<", "\"(", "**['")
  claim is_address("{before}{address}).", before.size, before.size + address.size)
}

test "prose isn't an address" {
  text =
    each("and/or", "a.com/b c", "a.com/b)", "ann@localhost", "us.@a.com", "@a.com/b", "a.com?!")
  claim not is_address(text, 0, text.size)
}

test "an address is due a link just if it's accepted, and has no refused user's name" {
  (text, is_due) = each(
    ("HTTPS://a.net/b_(c)", true),
    ("www.a.COM:80?b=", true),
    ("ann@a.com", true),
    ("ssh://ann@a.com/b", true),
    ("https://a.com/@b", true),
    ("HTTPS://ann@a.com/b", false),
    ("ftp://a.com/b", false),
    ("a.net/b", false),
    ("ann@a.net", false),
    ("a.com/b.", false),
    ("a.com/b(c", false),
  )
  settings = Settings.new(schemes: ["https", "ssh"], endings: ["com"], markers: [])
  claim is_link("{text}. And", 0, text.size, settings) == is_due
}
