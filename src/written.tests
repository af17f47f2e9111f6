// The claims that use `is_address` would all still hold if it were never true.

test "an address in its usual form is one, from its first letter to its last" {
  address = each(
    "https://example.com/#top",
    "FTP://ann:secret@my-host.example:21/a_(b)?c[]=d,@e",
    "http://localhost?a=#b",
    "example.com/Moore's_law-#京",
    "10.0.0.1#top",
    "localhost:3000/@ann",
    "o'brien+a.b-@mail-1.example.com",
  )
  before = each("", "See ", "<", "\"(", "**['")
  claim is_address("{before}{address}).", before.size, before.size + address.size)
}

test "prose isn't an address" {
  text =
    each("and/or", "a.com/b c", "a.com/b)", "ann@localhost", "us.@a.com", "@a.com/b", "a.com?!")
  claim not is_address(text, 0, text.size)
}
