// Builds addresses from the grammar of a URL (RFC 3986 and 3987), and not from the scanner's rules.
import linkify { Scanner }
import ./helpers { show }

test "an address without slashes is linked whole, whichever of its parts it has" {
  scheme = each("magnet", "SMS", "web+app")
  path = each("", "a", "+1", "/", "a:b/(c)", "%20", "京")
  query = each("", "?a", "?=", "?&a=b,@ann", "?(a)", "?to=ann@a.com")
  fragment = each("", "#", "#top")
  address = "{scheme}:{path}{query}{fragment}"
  expected = if address.ends_with(":") { address } else { "⟦web {address}⟧" }
  scanner = Scanner.new(schemes: [scheme], endings: ["com"])
  expect show("({address}?)", scanner) == "({expected}?)"
}
