// Hebrew and Arabic put words such as "to" and "and" right before the next one, even an address.
import ./helpers { show, six_scheme_scanner }

test "a Hebrew or Arabic prefix is prose" {
  (text, shown) = each(
    ("כתבו ל-ann@example.com היום", "כתבו ל-⟦email ann@example.com⟧ היום"),
    ("\u{5dc}-www.example.com", "\u{5dc}-⟦web www.example.com⟧"),
    (
      "ann@example.com \u{648}bob@example.com",
      "⟦email ann@example.com⟧ \u{648}⟦email bob@example.com⟧",
    ),
    ("\u{644}\u{640}example.org", "\u{644}\u{640}⟦web example.org⟧"),
  )
  expect show(text, six_scheme_scanner()) == shown
}

test "a name in those scripts is still whole, and so is a prefix before a digit" {
  text = each("שלום-עולם.com", "שלום@example.com", "مثال.com", "\u{5dc}-24.com")
  [piece] = six_scheme_scanner().scan(text) else panic("it isn't one piece")
  expect piece.kind == if text.has('@') { :email } else { :web }
}
