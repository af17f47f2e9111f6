// A link that comes right after a single quote ends at the closing one.
import ./helpers { chars_in, has_no_spaces, show }

test "a link in single quotes ends at the closing one" {
  (open, close) = each(("'", "'"), ("‘", "’"))
  address = each(
    "https://a.b/c",
    "https://a.b/Moore's_law",
    "https://a.b/Teachers’_Day",
    "https://a.b/c('d')",
  )
  rest = each("", ",she", "--she", "/")
  expect show(open + address + close + rest) == "{open}⟦web {address}⟧{close}{rest}"
}

expect show("https://a.b?c='d'&e") == "⟦web https://a.b?c='d'&e⟧"

test "a quoted link ends at its closing quote, before Korean, Chinese or a Finnish suffix" {
  (before, after, shown_after) = each(
    ("자세한 내용은 ‘", "’를 참고하세요.", "’를 참고하세요."),
    ("자세한 내용은 '", "'를 참고하세요.", "'를 참고하세요."),
    ("请打开‘", "’然后联系@ann", "’然后联系⟦mention @ann⟧"),
    ("Katso ’", "’-sivua", "’-sivua"),
  )
  expect show("{before}https://example.com/docs{after}")
    == "{before}⟦web https://example.com/docs⟧{shown_after}"
}

expect show("‘https://example.com/L’été’") == "‘⟦web https://example.com/L’été⟧’"

test "any link ends there, whichever single quotes it's in" {
  (kind, address) = each(
    ("web", "https://a.com"),
    ("web", "https://a.com/b"),
    ("web", "https://a.com/Moore’s_law?c=('d')"),
    ("web", "a.com:80/東京"),
    ("web", "ssh://ann@a.com/b"),
    ("web", "tel:555"),
    ("email", "o'brien@a.com"),
    ("email", "mailto:ann@a.com"),
  )
  open = each("'", "‘", "’")
  rest = each("", ".") + each("'", "’") + each("", " a", "-a", ",a", "/", "를", "を見て", "ก")
  expect show(open + address + rest) == "{open}⟦{kind} {address}⟧{rest}"
}

test "a quote is an apostrophe before just the letters of scripts that have spaces" {
  category = each("Lu", "Ll", "Lt", "Lm", "Lo")
  for c in chars_in(category) {
    expect show("‘a.com/b’{c}")
      == if has_no_spaces(c) { "‘⟦web a.com/b⟧’{c}" } else { "‘⟦web a.com/b’{c}⟧" }
  }
}

test "a quote before a digit is an apostrophe too" {
  expect show("‘https://example.com/summer’24’") == "‘⟦web https://example.com/summer’24⟧’"
}

test "a quotation may open in the word that a scheme ends" {
  expect show("r'https://example.com/a'+path") == "r'⟦web https://example.com/a⟧'+path"
}
