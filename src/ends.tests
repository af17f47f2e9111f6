fn link(text: Str) -> Str { text[..find(text, 0, text.size).end] }

test "a link stops at a space, a quote, an angle bracket or a sign of the prose" {
  after = each(" ", "\n", "\u{a0}", "\"", "<", ">", "`", "\\", "”", "»", "。", "，", "—", "…", "😀")
  expect link("a/b{after}c") == "a/b"
}

test "a link stops at an invisible character that could disguise it" {
  expect link("a/b{each("\u{202e}", "\u{200b}", "\u{0}", "\u{3164}", "\u{fe0f}")}c") == "a/b"
}

test "punctuation is kept inside a link and left out at its end" {
  sign = each(".", ",", ":", ";", "!", "?", "'", "’", "*", "...", "?!", "–", "\u{2010}", "・")
  expect link("a/b{sign}c{sign}") == "a/b{sign}c"
}

test "every ASCII character does to a link what NOTES.md says" {
  for byte in u8(0)..128 {
    text = "a{Char(byte)}b{Char(byte)}"
    expected = if byte.is_letter() or byte.is_digit() or "/-_=+#$%&@".has(byte) {
      text
    } else if ".,:;!?'*~|^".has(byte) {
      "a{Char(byte)}b"
    } else {
      "a"
    }

    expect link(text) == expected
  }
}

test "a link can end with a sign that addresses end with" {
  text = "a/b{each("/", "-", "_", "=", "+", "#", "é", "京", "e\u{301}")}"
  expect link(text) == text
}

test "brackets that open and close inside a link are part of it" {
  text = each("a_(b)", "a?b[]=1", "a/\{b}", "a((b)(c))d", "a(b.)", "a([b])")
  expect link(text) == text
  expect link("{text}).") == text
  expect link("{text}.]x") == text
}

test "a closing bracket that didn't open inside ends the link" {
  expect link("a{each(")", "]", "}", "）", "」", "】")}b") == "a"
  expect link("a)(b)") == "a"
}

test "a bracket that never closes is left out" {
  expect link("a.(b c)") == "a"
  expect link("a(b)((c)") == "a(b)"
  expect link("a(b]") == "a"
  expect link("a（b）") == "a"
  expect find("a(b c)", 0, 6) == Extent { end: 1, reach: 3 }
}

test "only the text between the start and the limit counts" {
  expect find("(a)", 1, 3).end == 2
  expect find("a(b)c", 0, 3).end == 1
}

// The plain version: a link is the longest prefix that breaks no rule.
fn is_allowed(prefix: Str) -> Bool {
  are_paired = [("(", ")"), ("[", "]"), ("\{", "}")].all(((opener, closer)) => {
    for end in 0..=prefix.size {
      if prefix[..end].count(closer) > prefix[..end].count(opener) { return false }
    }

    prefix.count(closer) == prefix.count(opener)
  })

  are_paired and not prefix.has(' ') and not prefix.ends_with(".")
}

test "every short text ends where the plain version says" {
  signs = "a. ()[]\{}"
  for number in 0..signs.size.pow(5) {
    var text = ""
    for place in 0..5 {
      text.push_char(Char(signs[number / signs.size.pow(place) % signs.size]))
    }

    var end = text.size
    while not is_allowed(text[..end]) { end -= 1 }
    expect link(text) == text[..end]
  }
}
