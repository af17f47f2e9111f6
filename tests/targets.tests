import linkify { Scanner }
import ./helpers { usual_scanner }

test "an address leads to a URL with a scheme" {
  text = "http://a.com b.com:80/c tel:5 mailto:d@e.com r&d%41+x@f.com @ann #news"
  expect usual_scanner().scan(text).filter_map(piece => piece.url()) == [
    "http://a.com",
    "https://b.com:80/c",
    "tel:5",
    "mailto:d@e.com",
    "mailto:r%26d%2541+x@f.com",
  ]
}

test "a mailbox's usual signs aren't encoded" {
  address = "o'brien_a-b.c+d@my-host.com"
  expect usual_scanner().scan(address).filter_map(piece => piece.url()) == ["mailto:{address}"]
}

test "a name is what follows its marker" {
  scanner = Scanner.new(schemes: [], endings: ["com"], markers: ['＃'])
  names = scanner.scan("@ann #news ＃東京 a@b.com").filter_map(piece => piece.name())
  expect names == ["ann", "news", "東京"]
}
