// With chat formatting, a label may be its address, shortened.
import linkify { Scanner }
import random
import ./helpers { chat_scanner, expect_labelled, expect_unformatted, scanner_with, show }

// The label alone is at fault, since the address could have another.
fn expect_label_refused(label: Str, address: Str) {
  expect_labelled("Docs", address)
  expect_unformatted("[{label}]({address})")
}

test "a label may leave off its address's scheme" {
  text = "See [example.com/docs](https://example.com/docs)."
  [before, link, after] = chat_scanner.scan(text) else panic("it isn't three pieces")
  expect before.kind == :plain and after.kind == :plain
  expect (link.kind, link.start, link.end) == (:web, 4, 48) and link.has_scheme
  expect link.shown_text() == "example.com/docs" and link.url() == "https://example.com/docs"
  expect show(text) == "See [⟦web example.com/docs⟧](⟦web https://example.com/docs⟧)."

  mailbox = "security@example.org"
  expect_labelled(mailbox, "mailto:{mailbox}")
}

test "it may do that and cut off the end too" {
  (label, address) = each(
    ("www.gnu.org", "https://www.gnu.org/"),
    ("v8.dev", "http://v8.dev/features?a=1"),
    ("example.org/東京…", "https://example.org/東京都"),
  )
  expect_labelled(label, address)
}

test "only the whole of those three schemes can be left off, in any case" {
  for scheme in ["http://", "https://", "HTTPS://"] { expect_labelled("a.com", scheme + "a.com") }
  expect_labelled("b@a.com", "MailTo:b@a.com")

  (label, address) = each(
    ("a.com", "ssh://a.com"),
    ("b@a.com", "sip:b@a.com"),
    ("//a.com", "https://a.com"),
    ("s://a.com", "https://a.com"),
    ("http://a.com", "https://a.com"),
    ("https://a.com", "HTTPS://a.com"),
    ("a.com", "https://www.a.com"),
    ("a.com", "mailto:b@a.com"),
  )
  expect_label_refused(label, address)
}

test "the scheme stays on if the rest would read as another address" {
  (scheme, rest) = each(
    ("https://", "请访问bank.com"),
    ("https://", "请访问bank.xyz"),
    ("https://", "_bank.com"),
    ("https://", "\u{5dc}-bank.com"),
    ("https://", "bank.com-x"),
    ("http://", "https://bank.com"),
    ("http://", "https:/bank.com"),
    ("http://", "evil.net://bank.com"),
    ("http://", "see#bank.com"),
    ("http://", "3232235777?bank.xyz"),
    ("http://", "go/(bank.com)"),
    ("http://", "tel:555"),
    ("mailto:", "bank.com"),
    ("mailto:", "bank.com/@evil.net"),
    ("mailto:", "https://bank.com/@evil.net"),
    ("mailto:", "localhost:3000/@evil.net"),
    ("mailto:", "ann@bank.com@evil.net"),
    ("mailto:", "ann@bank.com-x"),
    ("mailto:", "bank.com@evil"),
    ("mailto:", "(ann@bank.com)eve@evil.net"),
    ("mailto:", "eve=ann@bank.com"),
    ("mailto:", "+ann@bank.com"),
    ("mailto:", "京’ann@bank.com"),
    ("mailto:", "\u{648}ann@bank.com"),
    ("mailto:", "ann@bank.com,\u{648}bob@bank.com"),
    ("mailto:", "eve%40evil.net%2Cann@bank.com"),
  )
  expect_label_refused(rest, scheme + rest)
  expect_labelled(scheme + rest, scheme + rest)
}

test "an unusual address may lose it, if it reads the same" {
  (scheme, rest) = each(
    ("https://", "例え.jp/a"),
    ("https://", "a-b._c.xn--p1ai"),
    ("https://", "a.com/?u=https://b.com/@c"),
    ("http://", "10.0.0.1:8080/a"),
    ("http://", "localhost:3000/a.com"),
    ("http://", "my-wiki/a.html"),
    ("mailto:", "sean.o’brien+a@a.xyz"),
    ("mailto:", "ann@localhost"),
    ("mailto:", "ann@\u{5dc}-a.com"),
    ("mailto:", "ann@a.com,bob@b.com?cc=cy@c.com"),
  )
  expect_labelled(rest, scheme + rest)
}

test "an encoded ending's hyphens are part of it, in any case" {
  scanner = scanner_with(endings: ["com"], chat_formatting: true)
  expect show("https://example.XN--P1AI", scanner) == "⟦web https://example.XN--P1AI⟧"
  expect_labelled("example.XN--P1AI", "https://example.XN--P1AI/a", scanner)
}

test "a second :// keeps the scheme on only if the label shows it" {
  address = "http://example.net://bank.com"
  expect_labelled("example.net", address)
  expect show("[example.net://bank.com]({address})", chat_scanner)
    == "[example.net://bank.com](⟦web {address}⟧)"
}

test "a label may cut off the end of its address, and shows its dots" {
  expect_labelled("https://example.com/2027/lo…", "https://example.com/2027/long-title#top")
  expect_labelled("example.com/a/#b...", "example.com/a/#b/c")
}

test "one ellipsis may follow it, even if nothing was cut off" {
  kept = each("a.com", "a.com/b", "a.com/b.", "a.com/b...", "a.com/b...c")
  for dots in ["", "…", "..."] { expect_labelled(kept + dots, "a.com/b...c") }
  for dots in ["……", "…...", "...…", "..", "....", " …", "… "] {
    expect_label_refused("a.com/b{dots}", "a.com/bc")
  }
}

test "what remains has to match byte for byte, and be a label" {
  text = each(
    "[example.com/…/c](https://example.com/a/b/c)",
    "[example.com/docs](https://example.com/blog)",
    "[example.com/A](https://example.com/a)",
    "[see example.com/a](https://example.com/a)",
    "[https://example.com/a](example.com/a)",
    "[example.com/a……](https://example.com/a/b)",
    "[example.org/A_(b…](https://example.org/A_(b_c))",
    "[example.org/A_(b…](example.org/A_(b_c))",
    "[example.xyz/a](example.xyz/a/b)",
    "[…](example.com/a)",
    "[…ample.com/a](example.com/a)",
  )
  expect_unformatted(text)
  expect chat_scanner.scan("[example.xyz/a](example.xyz/a/b)").map(piece => piece.kind) == [:plain]
}

test "a label can't be cut to show another host" {
  (kept, rest) = each(
    ("bank.com", ".evil.net"),
    ("bank.com.", "evil.net/a"),
    ("bank.com", "-evil.net"),
    ("bank.co", "m"),
    ("bank.xyz", ".evil.net"),
    ("bank.4u", ".evil.net"),
    ("bank.com", "@evil.net"),
    ("bank.com@", "evil.net"),
    ("https://bank.com", ".evil.net/"),
    ("https://www.exam", "ple.com"),
    ("https://localhost", ".evil.net"),
    ("https://10.0.0.1", "2/a"),
    ("https://a.cafe", "\u{301}"),
    ("ssh://bank.com", "@evil.net"),
    ("ssh://bank.com:22", "@evil.net"),
    ("ssh://git@bank.com", "@evil.net"),
    ("ssh://bank.com", "@[::1]"),
    ("file://bank.com", ".evil.net/a"),
    ("sip:ann@bank.com", ".evil.net"),
    ("sip:bank.com", ".evil.net"),
    ("blob:https://bank.com", ".evil.net/a"),
  )
  expect_label_refused(kept + each("", "…", "..."), kept + rest)
}

test "nor can it once its scheme is left off" {
  (scheme, kept, rest) = each(
    ("https://", "bank.com", ".evil.net/"),
    ("http://", "bank.com.", "evil.net"),
    ("https://", "bank.co", "m"),
    ("https://", "bank.xyz", "-evil.net"),
    ("https://", "bank.4u", ".evil.net"),
    ("mailto:", "bank.com", "@evil.net"),
    ("mailto:", "localhost:3000/a", "@evil.net"),
    ("mailto:", "ann@bank.com", ".evil.net"),
    ("mailto:", "ann@bank.com", ",eve@evil.net"),
    ("mailto:", "ann@bank.com", "?subject=a&cc=eve@evil.net"),
  )
  expect_label_refused(kept + each("", "…", "..."), scheme + kept + rest)
}

test "it may lose whatever follows the host" {
  (kept, rest) = each(
    ("a.com", "/"),
    ("a.com", "?b"),
    ("a.com", "#b"),
    ("a.com", ":8080/b"),
    ("a.com:80", "80"),
    ("a.com", "./b"),
    ("a.com", "/@ann"),
    ("a.com", "/?u=https://b.com"),
    ("bank.4u", "/a"),
    ("https://10.0.0.1", ":80"),
    ("HTTP://a.com", "/b"),
  )
  expect_labelled(kept + each("", "…", "..."), kept + rest)
}

test "a label can't be cut to show another mailbox, or to hide one" {
  (kept, rest) = each(
    ("ann@bank.com", ".evil.net"),
    ("ann@bank.co", "m"),
    ("mailto:ann", "@evil.net"),
    ("mailto:ann@bank.com", ".evil.net"),
    ("mailto:ann@bank.com", "@evil.net"),
    ("mailto:ann@bank.com", ",eve@evil.net"),
    ("mailto:ann@bank.com", "%2Ceve@evil.net"),
    ("mailto:ann@bank.com", "#,eve@evil.net"),
    ("mailto:ann@bank.com", "?to=eve@evil.net"),
    ("mailto:ann@bank.com?", "CC=eve"),
    ("mailto:ann@bank.com?subject=a", "&bcc=eve%40evil.net"),
    ("mailto:ann@bank.com", "?%63c=eve@evil.net"),
    ("mailto:ann@bank.com?cc=bob@bank.co", "m"),
    ("mailto:?to=ann@bank.com", ".evil.net&subject=a"),
    ("mailto:ann@a.com?to", "pic=b"),
    ("mailto:ann@a.com?subject", "s=b"),
    ("mailto://ann@bank.com", "?cc=eve@evil.net"),
  )
  expect_label_refused(kept + each("", "…", "..."), kept + rest)
}

test "it may lose a subject and a body" {
  (kept, rest) = each(
    ("mailto:ann@a.com", "?subject=Hi%20there&body=Ask%20bob@b.com"),
    ("mailto:ann@a.com?sub", "ject=b"),
    ("mailto:ann@a.com,bob@b.com", "?subject=c"),
    ("mailto:ann@a.com?cc=bob@b.com", "&subject=c"),
  )
  expect_labelled(kept + each("", "…", "..."), kept + rest)
}

test "a label that shows a mailbox cuts off only a subject or a body, and none after a second ?" {
  text = each(
    "[mailto:?to=ann@bank.com](mailto:?to=ann@bank.com?,eve@evil.net)",
    "[ann@bank.com?cc=bob@bank.com](mailto:ann@bank.com?cc=bob@bank.com?,eve@evil.net)",
    "[ann@bank.com](mailto:ann@bank.com?subject=Hi&Resent-To=eve@evil.net)",
    "[ann@a.com](mailto:ann@a.com?subject=Ready?Go)",
  )
  expect_unformatted(text)
}

test "an empty field can't be cut off" {
  address = "mailto:ann@a.com?" + each("subject=Hi&", "&body=Hi")
  expect_label_refused("ann@a.com", address)
  expect show("[ann@a.com]({address})", chat_scanner) == "[⟦email ann@a.com⟧](⟦email {address}⟧)"
}

test "those may be in any case, and a label may show any other field" {
  (label, address) = each(
    ("ann@a.com", "mailto:ann@a.com?subject=Ready%3F&BODY=Go"),
    ("ann@a.com?cc=bob@a.com", "mailto:ann@a.com?cc=bob@a.com&subject=Hi"),
    ("ann@a.com?subject=Ready?Go", "mailto:ann@a.com?subject=Ready?Go"),
    ("ann@a.com?subject=Ready?Go…", "mailto:ann@a.com?subject=Ready?Go"),
  )
  expect_labelled(label, address)
}

test "with a scheme other than http, https or mailto, a label may cut off nothing" {
  text = each(
    "[ssh://bank.com](ssh://bank.com/@evil.net)",
    "[ssh://bank.com/a…](ssh://bank.com/a/b)",
    "[sip:bank.com](sip:bank.com?@evil.net)",
    "[tel:555](tel:5550100)",
  )
  expect_unformatted(text)
}

test "that holds wherever it's cut, even before any host" {
  address = each(
    "ssh://git@a.com:22/b",
    "file:///a.b/c",
    "sip:ann@a.com?subject=b",
    "magnet:?xt=a.bc",
    "blob:https://a.com/b",
    "tel:+1.555.0100",
  )
  for size in address.find_or_end(':') + 2..address.size {
    for dots in ["", "…", "..."] { expect_label_refused(address[..size] + dots, address) }
  }
}

test "it may still be the whole address, or look like none" {
  expect_labelled(each("ssh://bank.com/a", "ssh://bank.com/a…", "the server"), "ssh://bank.com/a")
  expect_labelled("555", "tel:5550100")
  expect_labelled("example.com/a…", "example.com/a/b")
}

test "a label that shows no host or mailbox may stop anywhere" {
  (kept, rest) =
    each(("https://", "a.com"), ("www.", "a.com"), ("ann@", "a.com"), ("mailto:", "ann@a.com"))
  expect_labelled(kept + each("", "…", "..."), kept + rest)
}

const address_parts: List<Text> = [
  "a.com",
  "b@a.com",
  ".b.net",
  "a",
  "京",
  "1",
  ".",
  "-",
  "_",
  "@",
  ":",
  ":80",
  "/",
  "?",
  "#",
  ",",
  "=",
  "%41",
  "(a.org)",
  "https://",
  "mailto:",
  "?cc=",
  "\u{5dc}",
]

// The host or the first mailbox that a URL leads to. It leaves out final punctuation, as the
// scanner does when it reads a label that ends there.
fn destination(url: Str) -> Text {
  name = if url.strip_prefix("mailto:") is some(rest) {
    "mail {rest.cut_in(ascii_set("?,")).0.percent_decode_lenient().utf8_lossy()}"
  } else {
    authority = (url.cut_text("://").1 else url).cut_in(ascii_set("/?#")).0
    "web {(authority.cut_last('@').1 else authority).cut(':').0}"
  }

  name.trim_end_chars(ascii_set(".,:"))
}

// This tries the harm itself, and not the conditions that are meant to prevent it. A reader takes
// the label as the scanner would.
test "a link leads where the first link in its label would" (seed: u64) {
  var rng = random.new(seed)

  // The parts can make these endings before a second address, and a reader would see the first.
  endings: List<Text> = ["com", "org", "net", "coma", "com1"]
  scanner = Scanner.new(["http", "https", "mailto", "ssh"], endings, chat_formatting: true)
  for _ in 0..100 {
    scheme = ["", "http://", "https://", "mailto:", "ssh://"][rng.below(5)]
    rest =
      List.filled_by(1 + rng.below(4), _ => address_parts[rng.below(address_parts.size)]).join("")
    for size in 1..=rest.size {
      for label in ["{scheme}{rest.first_bytes(size)}", "{rest.first_bytes(size)}"] {
        [piece] = scanner.scan("[{label}]({scheme}{rest})") else continue
        shown = scanner.scan(label).filter_map(inner => inner.url()).first() else continue
        if not piece.has_label { continue }
        expect "{piece.text}: {destination(piece.url() else "")}"
          == "{piece.text}: {destination(shown)}"
      }
    }
  }
}
