// Hebrew and Arabic put words such as "to" and "and" right before the next one, even an address.
import unicode
import ./helpers { chars_in, chat_scanner, has_no_spaces, show, usual_scanner }

test "a Hebrew or Arabic prefix is prose" {
  (text, shown) = each(
    ("כתבו ל-ann@example.com היום", "כתבו ל-⟦email ann@example.com⟧ היום"),
    ("\u{5dc}-www.example.com", "\u{5dc}-⟦web www.example.com⟧"),
    (
      "ann@example.com \u{648}bob@example.com",
      "⟦email ann@example.com⟧ \u{648}⟦email bob@example.com⟧",
    ),
    ("\u{644}\u{640}example.org", "\u{644}\u{640}⟦web example.org⟧"),
  )
  expect show(text) == shown
}

test "a name in those scripts is still whole, and so is a prefix before a digit" {
  text = each("שלום-עולם.com", "שלום@example.com", "مثال.com", "\u{5dc}-24.com")
  [piece] = usual_scanner.scan(text) else panic("it isn't one piece")
  expect piece.kind == if text.has('@') { :email } else { :web }
}

fn any_prefix() -> Text {
  letters = each(
    "\u{5dc}",
    "\u{5d5}\u{5b0}\u{5dc}\u{5b4}",
    "\u{648}\u{64e}",
    "\u{627}\u{644}\u{640}\u{640}",
    "\u{640}\u{644}",
  )
  letters + each("", "-")
}

fn links(text: Str) -> List<Text> {
  pieces = usual_scanner.scan(text).filter(piece => piece.kind != :plain)
  pieces.map(piece => "{piece.kind} {piece.text} {piece.url() else ""}")
}

test "what follows a prefix is read as it would be without it" {
  prefix = any_prefix()
  address = each(
    "a.com",
    "WWW.a-b.com:80/#top",
    "a.com-style",
    "a.xyz/#top",
    "localhost:80/@ann",
    "o’brien+a@a.com",
    "a\u{5dc}-b@\u{5dc}-c.com",
    "ann-@a.xyz",
    "https://a.com/b",
  )
  (before, after) = each(("", "."), ("(", ")"), ("b.com,", ",@ann"), ("src/", ""), ("请看：", "了"))
  expect links(before + prefix + address + after) == links(before + address + after)
}

test "just the letters of those two scripts make a prefix, among scripts that have spaces" {
  category = each("Lu", "Ll", "Lt", "Lm", "Lo", "Nd")
  for c in chars_in(category) {
    if has_no_spaces(c) { continue }
    is_prefix = category != "Nd" and unicode.script(c) is :hebrew | :arabic
    expect show("{c}-a@b.com {c}a.com")
      == if is_prefix {
        "{c}-⟦email a@b.com⟧ {c}⟦web a.com⟧"
      } else {
        "⟦email {c}-a@b.com⟧ ⟦web {c}a.com⟧"
      }
  }
}

test "anything but an ASCII letter after it, or anything before it, makes it part of the name" {
  prefix = any_prefix()
  name = each("{prefix}1a", "{prefix}é", "{prefix}--a", "{prefix}_a", "{prefix}.a", "a{prefix}b")
  expect show("{name}.com {name}@a.com") == "⟦web {name}.com⟧ ⟦email {name}@a.com⟧"
}

test "so does a scheme or an at sign before it" {
  (kind, start) = each(("web", "https://"), ("email", "ann@"), ("email", "mailto:ann@"))
  address = "{start}{any_prefix()}a.com"
  expect show(address) == "⟦{kind} {address}⟧"
}

test "a quotation that opens before a prefix still ends the link" {
  prefix = any_prefix()
  expect show("'{prefix}a.com/b'-c") == "'{prefix}⟦web a.com/b⟧'-c"
}

expect show("@\u{5dc}-a.lee/@b") == "⟦mention @\u{5dc}-a.lee⟧/⟦mention @b⟧"

test "the prefix of a refused address may be the name of a mark" {
  expect show("#\u{5dc}-ann@localhost:3000/#top") == "⟦hashtag #\u{5dc}⟧-ann@localhost:3000/#top"
}

test "a prefix may come before a labelled link, but not inside its round brackets" {
  [prefix, link] =
    chat_scanner.scan("\u{5dc}-[Docs](example.com)") else panic("it isn't two pieces")
  expect prefix.kind == :plain and link.has_label and link.url() == "https://example.com"
  expect show("[Docs](\u{5dc}-example.com)", chat_scanner) == "[Docs](\u{5dc}-⟦web example.com⟧)"
}
