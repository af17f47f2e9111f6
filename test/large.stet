// Scans texts of 2 MB that are written to make a scanner read them again and again. One that did
// would take hours, so the time limit is loose enough for any machine.
import linkify { Scanner }

const text_size = 2_000_000
const time_limit = 10s

// Each text repeats a unit. The number is how many links each repeat adds.
const units: List<(Text, Int)> = [
  ("Ask @ann (ann@example.com) about https://example.com/a_(b), or see #news. ", 4),
  ("Plain words, and nothing that anyone could click. ", 0),
  ("请访问example.com和", 1),
  ("(a.com/b)", 1),
  ("a.com+", 1),
  ("a.com-b,", 1),
  ("a.com❤", 1),
  ("a.com/❤", 1),
  ("a.com??", 1),
  ("@a,", 1),
  ("#a.b/", 1),
  ("(-a.b/)", 1),
  ("#1.2/ ", 0),
  ("a.com:-b.c/)", 1),
  ("\u{5dc}-a.com ", 1),
  ("\u{648}b@a.com,", 1),
  ("\u{644}\u{640}", 0),
  ("て\u{3099}a.com", 1),
  ("\u{3099}", 0),
  ("a\u{3099}\u{3099}@", 0),
  ("-๑", 0),
  ("a", 0),
  ("a.", 0),
  ("a-", 0),
  ("a._", 0),
  ("あ_._", 0),
  ("a+", 0),
  ("a:", 0),
  ("a@", 0),
  ("a@b:1", 0),
  ("a@b:1/(", 0),
  ("a’", 0),
  ("e\u{301}’", 0),
  ("a.com’", 1),
  ("o’b@a.com,", 1),
  ("_", 0),
  ("(", 0),
  ("#", 0),
  ("あa", 0),
  ("1:1", 0),
  ("1.:1", 0),
  ("a.b.?(", 0),
  ("a.b/(", 0),
  ("a.b?(", 0),
  ("tel:(", 0),
  ("https://a@b,", 0),
  ("x://a;", 0),
  ("x://a:é,", 0),
  ("x://[", 0),
  ("x://あa", 0),
  ("https://a%41.com,", 0),
]

// These are for chat formatting, and code counts as a link.
const chat_units: List<(Text, Int)> = [
  ("Run `ls @a`, or see [the #docs](a.com/b).\n", 2),
  ("`a` ", 1),
  ("`a\n", 0),
  ("`a``b\n", 0),
  ("```\n@a\n``` ", 1),
  ("[", 0),
  ("[a](", 0),
  ("[a](a.com)", 1),
  ("](a.com)", 1),
  ("a](a.com)", 1),
  ("[a.com](a.com)", 1),
  ("[#a,#b](a.com)", 1),
  ("[(a](a.com) ", 1),
  ("[a.com/b…](https://a.com/bc)", 1),
  ("[a.com](https://a.com.b.com)", 2),
  ("[b@a.com](mailto:b@a.com?body=d)", 1),
  ("[b@a.com](mailto:b@a.com?c=d)", 2),
]

// Each is one long address or label: its start, a unit to repeat, its end, and how many links it
// has.
const long_texts: List<(Text, Text, Text, Int)> = [
  ("https://", "%41あ", "/#a", 0),
  ("https://", "あ%41.", "/#a", 0),
  ("https://", "%41", "/#a", 0),
  ("https://", "e\u{301}’", "a@a.com", 0),
  ("[", "#a ", "](a.com)", 1),
]

// Each is one long shortened label: a scheme that it leaves off, then its start, a unit to repeat
// and its end, and then what it cuts off.
const long_labels: List<(Text, Text, Text, Text, Text)> = [
  ("https://", "", "a.", "com", "?a"),
  ("https://", "a.com", "/b", "", "?a"),
  ("", "a.", "1.", "com", "?a"),
  ("", "tel:", "1.", "1", ""),
  ("mailto:", "", "b@a.com,", "b@a.com", "?body"),
  ("mailto:", "", "o’", "b@a.com", "?body"),
  ("mailto:", "b@a.com?", "&", "c", "&body"),
  ("mailto:", "b@a.com?", "cc=d&", "c", "&body"),
]

type Problem = wrong_links | too_slow

// Prints how long the scan took, and fails if that's too long or the links are wrong.
fn check(name: Str, text: Str, expected_links: Int, chat_formatting: Bool = true) {
  scanner = Scanner.new(["https", "mailto", "tel"], ["com", "co.uk"], ['-'], chat_formatting)
  began = Clock.monotonic()
  links = scanner.scan(text).count(piece => piece.kind != :plain)
  elapsed = Clock.monotonic() - began

  Console.print("{elapsed.ms()} ms, {links} links: {name.replace("\n", "\\n")}")
  if links != expected_links { fail Problem.wrong_links }
  if elapsed > time_limit { fail Problem.too_slow }
}

// No run closes, and each is of a new size. Searching on from every one would take time that grows
// only as the size to the power 1.5, so it takes a longer text, with many runs to read, to show.
fn unclosed_runs() -> Text {
  List.filled_by(4000, i => "`".repeat(i + 3) + " ").join("") + "`\n".repeat(text_size)
}

fn main() {
  for (chat_formatting, its_units) in [(false, units), (true, units + chat_units)] {
    for (unit, links_in_unit) in its_units {
      repeats = text_size / unit.size
      check(unit, unit.repeat(repeats), repeats * links_in_unit, chat_formatting)
    }
  }

  for (start, unit, end, links) in long_texts {
    check("one long {start}{unit}{end}", start + unit.repeat(text_size / unit.size) + end, links)
  }

  for (scheme, start, unit, end, cut) in long_labels {
    kept = start + unit.repeat(text_size / 2 / unit.size) + end
    check("one long label of {start}{unit}{end}", "[{kept}…]({scheme}{kept}{cut})", 1)
  }

  check("runs of every size", unclosed_runs(), 0)
}
