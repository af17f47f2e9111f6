// An address is one link or all plain. Its parts aren't links or marks of their own.
import ./helpers { show, six_scheme_scanner }

fn expect_shown(text: Str, shown: Str) { expect show(text, six_scheme_scanner()) == shown }

test "an address with an escape in its host is plain" {
  text = each("https://m%C3%BCnchen.com/#top", "ssh://exa%6dple.com/a")
  expect_shown(text, text)
}

test "an escape in a path is part of the link, and a lone percent sign after a host is prose" {
  expect_shown("https://example.com/a%20b", "⟦web https://example.com/a%20b⟧")
  expect_shown("https://example.com%", "⟦web https://example.com⟧%")
}

test "a user's name may have a curly apostrophe" {
  expect_shown("https://o’brien@example.com", "https://o’brien@example.com")
  expect_shown("ssh://o’brien@example.com", "⟦web ssh://o’brien@example.com⟧")
}

test "an address with a user's name and a port but no scheme is plain" {
  expect_shown("ann@localhost:3000/#top", "ann@localhost:3000/#top")
}
