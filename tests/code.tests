// With chat formatting, what lies between backticks is code.
import linkify { Scanner }
import ./helpers { chat_scanner, scanner_with, show }

fn code_in(text: Str) -> List<(Size, Size, Text)> {
  chat_scanner.scan(text)
    .filter(piece => piece.kind == :code)
    .map(piece => (piece.start, piece.end, "{piece.shown_text()}"))
}

test "nothing in code is a link or a mark" {
  text = "Add `@Override` and `curl a.com/$PATH`, @ann."
  expect code_in(text) == [(4, 15, "@Override"), (20, 38, "curl a.com/$PATH")]
  expect show(text, chat_scanner)
    == "Add ⟦code `@Override`⟧ and ⟦code `curl a.com/$PATH`⟧, ⟦mention @ann⟧."
}

test "there's no code unless it's asked for" {
  text = "Add `@Override` and `curl a.com/$PATH`, @ann."
  expect show(text) == "Add `⟦mention @Override⟧` and `curl ⟦web a.com/$PATH⟧`, ⟦mention @ann⟧."
  by_default = Scanner.new(schemes: ["https"], endings: ["com"])
  expect show(text, by_default) == show(text)
}

test "three backticks may close on a later line, but one may not" {
  block = "```c\n#include `a` @bob\n```"
  text = "{block}\nit`s #news\nsee a.com`"
  expect code_in(text) == [(0, 26, "c\n#include `a` @bob\n")]
  expect show(text, chat_scanner) == "⟦code {block}⟧\nit`s ⟦hashtag #news⟧\nsee ⟦web a.com⟧`"
}

test "a run that doesn't close is plain, and a backslash escapes nothing" {
  text = "``#a \\`b ``` @c \\`$D"
  expect code_in(text) == [(6, 18, "b ``` @c \\")]
  expect show(text, chat_scanner) == "``⟦hashtag #a⟧ \\⟦code `b ``` @c \\`⟧⟦marked('$') $D⟧"
}

test "a line ends at a line feed or a carriage return, and at nothing else" {
  run = each("`", "``", "```", "````")
  gap = each("\n", "\r", "\r\n", "\u{b}", "\u{c}", "\u{85}", "\u{2028}")
  text = "{run}a{gap}b{run}"
  is_code = run.size >= 3 or gap is not "\n" | "\r" | "\r\n"
  expect show(text, chat_scanner) == if is_code { "⟦code {text}⟧" } else { text }
}

test "only a run of the same size closes code, and the first one does" {
  expect show("`a``b` ``c`d```e`` ```f```` `g`h`", chat_scanner)
    == "⟦code `a``b`⟧ ⟦code ``c`d```e``⟧ ```f```` ⟦code `g`⟧h`"
}

test "a run that can't close on its line leaves the next line's code whole" {
  expect show("`a\n`b` ``c\r``d``", chat_scanner) == "`a\n⟦code `b`⟧ ``c\r⟦code ``d``⟧"
}

test "code shows its spaces, leads nowhere and has no name" {
  [piece] = chat_scanner.scan("`` `@a.com` ``") else panic("it isn't one piece")
  expect piece.shown_text() == " `@a.com` "
  expect piece.url() is none and piece.name() is none and not piece.has_scheme
}

test "any other piece shows its own text" {
  pieces = chat_scanner.scan("` a.com b@c.com @d #e $f ``")
  expect pieces.all(piece => piece.shown_text() == piece.text)
}

test "a backtick that's a marker marks a name only outside code" {
  scanner = scanner_with(markers: ['`'], chat_formatting: true)
  expect show("`a `b\n`c", scanner) == "⟦code `a `⟧b\n⟦marked('`') `c⟧"
}
