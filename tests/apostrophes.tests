// Phones turn `'` into `’` as one types, and that mustn't change who gets the mail.
import linkify { Scanner }
import ./helpers { chars_in, has_no_spaces, scanner_with, show, usual_scanner }

fn urls(text: Str, scanner: Scanner = usual_scanner) -> List<Text> {
  scanner.scan(text).filter_map(piece => piece.url())
}

test "a curly apostrophe between letters belongs to a mailbox's name" {
  links = usual_scanner.scan("Ask ‘sean.o’brien@example.com’.").filter(p => p.kind != :plain)
  expect links.map(link => (link.kind, link.start, link.end)) == [(:email, 7, 33)]
  expect links[0].text == "sean.o’brien@example.com"
  expect links[0].url() == "mailto:sean.o'brien@example.com"
}

expect show("d’ann@a.com") == "⟦email d’ann@a.com⟧"
expect show("o’brien@example.xyz") == "o’brien@example.xyz"
expect show("d’example.com") == "d’⟦web example.com⟧"
expect show("ann@example.com’s") == "⟦email ann@example.com⟧’s"
expect show("‘京’ann@example.com") == "‘京’⟦email ann@example.com⟧"

test "mail goes to the same mailbox with either apostrophe, wherever it stands between letters" {
  name = each("", "sean.", "_1+", "d'", "r&d-")
    + each("o", "É", "e\u{301}", "कि")
    + "'"
    + each("brien", "é", "я.1", "a'b")
  address = name + each("@a.com", "@a.xyz")
  (before, after) = each(("", "."), ("‘", "’"), ("(", "’s)"), ("请联系：", "了"), ("mailto:", ""))
  scanner = scanner_with(schemes: ["https"])  // So `mailto:` is prose.
  curly = address.replace("'", "’")
  expected = if address.ends_with(".com") { "⟦email {curly}⟧" } else { curly }
  expect show(before + curly + after, scanner) == before + expected + after
  expect urls(before + curly + after, scanner) == urls(address, scanner)
}

test "any letter keeps a curly apostrophe in a mailbox's name, unless its script has no spaces" {
  category = each("Lu", "Ll", "Lt", "Lm", "Lo")
  for c in chars_in(category) {
    for (left, right) in [("{c}", "é"), ("é", "{c}")] {
      expect show("{left}’{right}@a.com")
        == if has_no_spaces(c) {
          "{left}’⟦email {right}@a.com⟧"
        } else {
          "⟦email {left}’{right}@a.com⟧"
        }
    }
  }
}

test "without a letter on each side it's a quote" {
  (left, right) = each(
    ("", "a"),
    ("1", "a"),
    ("a", "1"),
    ("a_", "a"),
    ("a", "_a"),
    ("a.", "a"),
    ("a’", "a"),
    ("1\u{301}", "a"),
    ("か\u{3099}", "a"),
  )
  expect show("{left}’{right}@a.com") == "{left}’⟦email {right}@a.com⟧"
}

test "it doesn't join a word to any other kind of address" {
  (before, shown) = each(("l", "l"), ("#l", "⟦hashtag #l⟧"), ("a.com", "⟦web a.com⟧"))
  address = each("b.com", "b.com/c", "https://b.com", "tel:5")
  expect show("{before}’{address}") == "{shown}’⟦web {address}⟧"
  expect show("{before}’ftp://b.com/#top") == "{shown}’ftp://b.com/#top"
}

test "any other link keeps it in its URL" {
  expect urls("mailto:o’brien@a.com a.com/Moore’s_law")
    == ["mailto:o’brien@a.com", "https://a.com/Moore’s_law"]
}
