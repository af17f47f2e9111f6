// Email addresses without a scheme.
import linkify { Scanner }
import ./helpers { show }

test "an email address with an accepted ending is a link" {
  address = each(
    "ann@example.com",
    "ANN.LEE+news@Mail.Example.co.uk",
    "o'brien@example.com",
    "r&d@example.com",
    "_ann-@example.com",
    "ann.de+x@example.org",
    "jürgen@münchen.de",
    "12345@163.com",
  )
  (before, after) =
    each(("", "."), ("<", ">"), ("('", "'),"), ("so...", "--she"), ("to=", "?"), ("请联系", "了"))
  expect show(before + address + after) == "{before}⟦email {address}⟧{after}"
}

test "no part of an email address with another ending is a link" {
  text =
    each("ann@example.xyz", "ann.de@example.xyz", "ann@example.com.au", "ann@localhost", "ann@")
  expect show(text) == text
}

test "an at sign inside a web address doesn't make an email address" {
  address = each("ssh://ann@example.com", "example.com/ann@example.org", "a.com?to=ann@b.org")
  expect show(address) == "⟦web {address}⟧"
}

expect show("a@b.com,c@d.org/e@f.de") == "⟦email a@b.com⟧,⟦email c@d.org⟧/⟦email e@f.de⟧"
expect show("'sales'+x@example.com") == "'sales'+x@⟦web example.com⟧"
expect show("the dogs'@example.com") == "the dogs'@⟦web example.com⟧"
expect show("you&@example.com") == "you&@⟦web example.com⟧"
expect show("田中.太郎@example.com") == "⟦email 田中.太郎@example.com⟧"
expect show("ann@.example.com") == "ann@.⟦web example.com⟧"
expect show("Write to us.@example.com") == "Write to us.@⟦web example.com⟧"

test "where mailto isn't accepted, the address after it still is" {
  scanner = Scanner.new(schemes: [], endings: ["com"])
  expect show("mailto:ann@example.com", scanner) == "mailto:⟦email ann@example.com⟧"
}
