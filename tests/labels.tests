// With chat formatting, `[label](address)` is one link.
import linkify { Kind, Scanner }
import ./helpers { chat_scanner, expect_labelled, expect_unformatted, scanner_with, show }

type Labelled { kind: Kind, label: Text, url: Text?, has_scheme: Bool }

fn labelled_in(text: Str) -> List<Labelled> {
  chat_scanner.scan(text).filter(piece => piece.has_label).map(piece => Labelled {
    kind: piece.kind,
    label: piece.shown_text(),
    url: piece.url(),
    has_scheme: piece.has_scheme,
  })
}

test "a labelled link is one piece, with no mark inside it" {
  text = "See [the #news (v1.2)](https://example.org/wiki/A_(b)#top)."
  expect chat_scanner.scan(text).map(piece => (piece.kind, piece.start, piece.end))
    == [(:plain, 0, 4), (:web, 4, 58), (:plain, 58, 59)]
  url = "https://example.org/wiki/A_(b)#top"
  expect labelled_in(text)
    == [Labelled { kind: :web, label: "the #news (v1.2)", url, has_scheme: true }]
}

test "it has its address's kind and scheme, and leads where that does" {
  email = "[Write: here...](sean.o’brien@example.com)"
  site = "[東京](example.com/a)"
  same = "[https://a.com/b](https://a.com/b)"
  text = "{email}!{site} {same}"
  expect show(text, chat_scanner) == "⟦email {email}⟧!⟦web {site}⟧ ⟦web {same}⟧"
  mailbox = "mailto:sean.o'brien@example.com"
  expect labelled_in(text) == [
    Labelled { kind: :email, label: "Write: here...", url: mailbox, has_scheme: false },
    Labelled { kind: :web, label: "東京", url: "https://example.com/a", has_scheme: false },
    Labelled { kind: :web, label: "https://a.com/b", url: "https://a.com/b", has_scheme: true },
  ]
}

test "its address may have brackets of its own" {
  address = each("https://[::1]/a[b]", "https://a.com/(b)", "mailto:a@b.com?subject=[c](d)")
  [piece] = chat_scanner.scan("[a]({address})") else panic("it isn't one piece")
  expect piece.shown_text() == "a" and piece.address() == address and piece.url() == address
  expect piece.name() is none
}

test "a label that could pass for another address is read as it is without the setting" {
  expect_unformatted(
    each(
      "[bank.com](https://evil.net)",
      "[Log in at bank.xyz](https://evil.net)",
      "[@ann](https://evil.net)",
      "[A.com](a.com)",
      "[a.com ](a.com)",
      "[o'b@a.com](o’b@a.com)",
    )
  )
  expect show("[bank.com](https://evil.net) [@ann](https://evil.net)", chat_scanner)
    == "[⟦web bank.com⟧](⟦web https://evil.net⟧) [⟦mention @ann⟧](⟦web https://evil.net⟧)"
}

test "that holds even if its scheme isn't accepted" {
  scanner = scanner_with(schemes: ["https"], chat_formatting: true)
  expect show("[tel:5550100](https://evil.net)", scanner) == "[tel:5550100](⟦web https://evil.net⟧)"
}

test "what follows a period or a colon decides whether a label could pass for an address" {
  for label in ["a.", "a:", "a. b", "a: b", "v1.2", "a...", "a.. b", "10.0.0.1", "a。com"] {
    expect_labelled(label, "https://a.com")
  }

  label =
    each("a@", "a..b", "(a.)", "a.\tb", "a.\u{a0}b", "a.\u{200b}b", "a.٣", "a:1", "a:.", "a::")
  expect_unformatted("[{label}](https://a.com)")
}

test "a label can't be another link, even by an ending that begins with a digit" {
  scanner = Scanner.new(schemes: [], endings: ["net", "4u"], chat_formatting: true)
  expect show("[at bank.4u #a](evil.net) [bank.4u](bank.4u)", scanner)
    == "[at ⟦web bank.4u⟧ ⟦hashtag #a⟧](⟦web evil.net⟧) ⟦web [bank.4u](bank.4u)⟧"
}

test "a refused address is still refused" {
  text = each(
    "[Click](javascript:alert(1))",
    "[Pay](https://bank.com@evil.net)",
    "[Docs](example.xyz/a)",
  )
  expect_unformatted(text)
  expect show(text, chat_scanner) == text
}

test "one web or email link has to fill the round brackets" {
  expect_unformatted(
    each(
      "[Docs](https://a.com/b.)",
      "[Docs](https://a.com/b \"Title\")",
      "[Docs]( a.com)",
      "[Docs] (a.com)",
      "[Docs](a.com,b.com)",
      "[Docs](a.com",
      "[Docs](#top)",
      "[Docs]()",
      "Docs](a.com)",
    )
  )
}

test "a label needs a letter or a digit, and one line" {
  for label in ["1", "٣", "é", " a\t", "\\a\\", "*a* \"b\" “c”"] {
    expect_labelled(label, "https://a.com")
  }

  label = each("", " ", "_-*", "😀", "\u{301}", "\u{3164}", "a\nb", "a\rb", "a`b")
  expect_unformatted("[{label}](https://a.com)")
}

test "a label has no control of direction" {
  control =
    each("\u{202a}\u{202b}\u{202c}\u{202d}\u{202e}\u{2066}\u{2067}\u{2068}\u{2069}".char_list())
  for label in ["Do{control}cs", "{control}Docs", "Docs{control}"] {
    expect show("[{label}](https://a.com)", chat_scanner) == "[{label}](⟦web https://a.com⟧)"
  }
}

test "it may have other invisible characters" {
  for c in "\u{200d}\u{200f}\u{2029}\u{202f}\u{2065}\u{206a}".chars {
    expect_labelled("Do{c}cs", "https://a.com")
  }
}

test "a label's round and curly brackets pair up, and it has no others" {
  for label in ["(a)", "\{a}", "((a)\{})", "(a\{)}"] { expect_labelled(label, "https://a.com") }
  label = each("a) Docs", "(a", ")a(", "a}", "\{a", "(a}", "a]", "[a]", "<a", "a>", "«a»", "（a）")
  expect_unformatted("[{label}](https://a.com)")
}

test "the opening bracket can't be part of another link" {
  expect_unformatted(each("https://a.com/x[b](https://b.com/y)", "https://[1](a.com)"))
  expect show("https://a.com/x[b c](b.com)a.com[d](e.com)", chat_scanner)
    == "⟦web https://a.com/x⟧⟦web [b c](b.com)⟧⟦web a.com⟧⟦web [d](e.com)⟧"
}

test "code comes before a labelled link, and an inner link before an outer one" {
  (text, shown) = each(
    ("`[a](https://a.com)`", "⟦code `[a](https://a.com)`⟧"),
    ("[`ls`](https://a.com)", "[⟦code `ls`⟧](⟦web https://a.com⟧)"),
    ("`[a`b](a.com)", "⟦code `[a`⟧b](⟦web a.com⟧)"),
    ("[a [b](b.com)](c.com)", "[a ⟦web [b](b.com)⟧](⟦web c.com⟧)"),
  )
  expect show(text, chat_scanner) == shown
}

test "the pieces beside code and an inner link show and lead to their own" {
  expect chat_scanner.scan("[`ls`](https://a.com)").map(piece => piece.shown_text())
    == ["[", "ls", "](", "https://a.com", ")"]
  expect labelled_in("[a [b](b.com)](c.com)")
    == [Labelled { kind: :web, label: "b", url: "https://b.com", has_scheme: false }]
}
