// A link that comes right after a single quote ends at the closing one.
import ./helpers { show, six_scheme_scanner }

test "a quoted link ends at its closing quote, before Korean, Chinese or a Finnish suffix" {
  (before, after, shown_after) = each(
    ("자세한 내용은 ‘", "’를 참고하세요.", "’를 참고하세요."),
    ("자세한 내용은 '", "'를 참고하세요.", "'를 참고하세요."),
    ("请打开‘", "’然后联系@ann", "’然后联系⟦mention @ann⟧"),
    ("Katso ’", "’-sivua", "’-sivua"),
  )
  expect show("{before}https://example.com/docs{after}", six_scheme_scanner())
    == "{before}⟦web https://example.com/docs⟧{shown_after}"
}

expect show("‘https://example.com/L’été’") == "‘⟦web https://example.com/L’été⟧’"
