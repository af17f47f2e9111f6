// Scans texts of 2 MB that are written to make a scanner read them again and again. One that did
// would take hours, so the time limit is loose enough for any machine.
import linkify { Scanner }

const text_size = 2_000_000
const time_limit = 10s

// Each text repeats a unit. The number is how many links each repeat adds.
const units: List<(Text, Int)> = [
  ("Ask @ann (ann@example.com) about https://example.com/a_(b), or see #news. ", 4),
  ("Plain words, and nothing that anyone could click. ", 0),
  ("请访问example.com和", 1),
  ("(a.com/b)", 1),
  ("a.com+", 1),
  ("a.com-b,", 1),
  ("a.com❤", 1),
  ("a.com/❤", 1),
  ("a.com??", 1),
  ("@a,", 1),
  ("#a.b/", 1),
  ("(-a.b/)", 1),
  ("#1.2/ ", 0),
  ("a.com:-b.c/)", 1),
  ("-๑", 0),
  ("a", 0),
  ("a.", 0),
  ("a-", 0),
  ("a._", 0),
  ("あ_._", 0),
  ("a+", 0),
  ("a:", 0),
  ("a@", 0),
  ("a’", 0),
  ("e\u{301}’", 0),
  ("a.com’", 1),
  ("o’b@a.com,", 1),
  ("_", 0),
  ("(", 0),
  ("#", 0),
  ("あa", 0),
  ("1:1", 0),
  ("1.:1", 0),
  ("a.b.?(", 0),
  ("a.b/(", 0),
  ("a.b?(", 0),
  ("tel:(", 0),
  ("https://a@b,", 0),
  ("x://a;", 0),
  ("x://a:é,", 0),
  ("x://[", 0),
  ("x://あa", 0),
]

fn main() -> u8 {
  scanner = Scanner.new(schemes: ["https", "tel"], endings: ["com", "co.uk"], markers: ['-'])
  for (unit, links_in_unit) in units {
    repeats = text_size / unit.size
    text = unit.repeat(repeats)
    began = Clock.monotonic()
    links = scanner.scan(text).count(piece => piece.kind != :plain)
    elapsed = Clock.monotonic() - began

    Console.print("{elapsed.ms()} ms, {links} links: {unit}")
    if links != repeats * links_in_unit or elapsed > time_limit { return 1 }
  }

  0
}
