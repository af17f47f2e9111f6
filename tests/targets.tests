// What a piece says of where it leads.
import linkify { Scanner }
import ./helpers { usual_scanner }

test "an address leads to a URL with a scheme" {
  text = "http://a.com b.com:80/c tel:5 mailto:d@e.com r&d%41+x@f.com @ann #news"
  expect usual_scanner.scan(text).filter_map(piece => piece.url()) == [
    "http://a.com",
    "https://b.com:80/c",
    "tel:5",
    "mailto:d@e.com",
    "mailto:r%26d%2541+x@f.com",
  ]
}

test "a scheme that isn't accepted is never where a click goes" {
  scheme = each("javascript:", "JaVaScRiPt:", "java\tscript:", "https+javascript:", "data:")
  rest = each("alert(1)", "//a.com/%0aalert(1)", "a.com/b", "a@b.com", "1.com", "https://a.com")
  for url in usual_scanner.scan(scheme + rest).filter_map(piece => piece.url()) {
    expect url.starts_with("https://") or url.starts_with("mailto:")
  }
}

test "what follows a host can't turn it into a user's name" {
  text = "a.com" + each(":80@", ".:80@", ":x@", "\\@", ":80.@") + "evil.xyz/b"
  pieces = usual_scanner.scan(text)
  expect pieces.filter_map(piece => piece.url()).all(url => not url.contains("evil"))
}

test "only an address that was written with a scheme says that it has one" {
  pieces = usual_scanner.scan("tel:5 MAILTO:a a.com:80 a@b.com #a")
  expect pieces.filter(piece => piece.has_scheme).map(piece => (piece.kind, piece.text))
    == [(:web, "tel:5"), (:email, "MAILTO:a")]
}

test "a mailbox's usual signs aren't encoded" {
  address = "o'brien_a-b.c+d@my-host.com"
  expect usual_scanner.scan(address).filter_map(piece => piece.url()) == ["mailto:{address}"]
}

test "a name is what follows its marker" {
  scanner = Scanner.new(schemes: [], endings: ["com"], markers: ['＃'])
  names = scanner.scan("@ann #news ＃東京 a@b.com").filter_map(piece => piece.name())
  expect names == ["ann", "news", "東京"]
}
