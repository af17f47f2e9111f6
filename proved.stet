// Laws that run from what a caller gives `Scanner.new` to where a click goes.
import unicode
import ./linkify { Piece, Scanner }
import ./src/settings { Settings }
import ./src/terms/formatting
import ./src/terms/urls

// A click leads to a scheme that the caller gave, or else to the `https` or `mailto` that's added
// to an address without one. So no text can make `javascript:` clickable.
pub proof fn clicks_use_given_schemes(
  schemes: [Text],
  endings: [Text],
  markers: [Char],
  chat_formatting: Bool,
  text: Str,
) {
  claim if Scanner.new(schemes, endings, markers, chat_formatting) returns scanner {
    every piece in scanner.scan(text) {
      if piece.url() returns some(url) {
        urls.has_scheme(url)
          and if piece.has_scheme {
            any given in schemes { urls.scheme_of(url) == urls.scheme_of(given) }
          } else {
            urls.scheme_of(url) == if piece.kind == :web { "https" } else { "mailto" }
          }
      }
    }
  }
}

// A click on an `http` or `https` link goes to the host that's written right after its `://`.
pub proof fn clicks_go_to_shown_hosts(scanner: Scanner, text: Str) {
  claim every piece in scanner.scan(text) {
    if piece.has_scheme and piece.url() returns some(url) and urls.is_http(urls.scheme_of(url)) {
      urls.shows_host(url)
    }
  }
}

// Without a scheme, the host that a browser or a mail program reads in a link's address has an
// ending that the caller gave. `url` only puts `https://` or `mailto:` before it, as its own claims
// say.
pub proof fn clicks_use_given_endings(
  schemes: [Text],
  endings: [Text],
  markers: [Char],
  chat_formatting: Bool,
  text: Str,
) {
  claim if Scanner.new(schemes, endings, markers, chat_formatting) returns scanner {
    every piece in scanner.scan(text) {
      if piece.kind == :web and not piece.has_scheme {
        not urls.has_user(piece.address())
          and has_given_ending(urls.host_of(piece.address()), endings)
      }
    }
  }

  claim if Scanner.new(schemes, endings, markers, chat_formatting) returns scanner {
    every piece in scanner.scan(text) {
      if piece.kind == :email and not piece.has_scheme {
        has_given_ending(urls.domain_of(piece.address()), endings)
      }
    }
  }

  prove every settings: Settings {
    every host: [u8] {
      if settings.has_endings(endings) and settings.allows_host(host) {
        has_given_ending(host, endings)
      }
    }
  }
}

// A label with an at sign, with `://` or with a period before a letter is the address that the link
// leads to, whole or shortened. Here any character outside ASCII counts as a letter.
pub proof fn clicks_go_where_labels_say(scanner: Scanner, text: Str) {
  claim every piece in scanner.scan(text) {
    if piece.has_label and shows_address(piece.shown_text(), piece.shown_text().size) {
      piece.address() == piece.shown_text()
        or formatting.is_start_of(formatting.without_dots(piece.shown_text()), piece.address())
    }
  }

  // However it's shortened, it shows no other host, and hides only an email's subject and body.
  claim every piece in scanner.scan(text) {
    if piece.has_label and piece.shown_text() != piece.address() {
      shows_no_other_place(formatting.without_dots(piece.shown_text()), piece)
    }
  }
}

// Only the program that opens a link such as `ssh://a.com/@b.net` knows where its host is. So a
// label that could pass for an address shows all of it.
pub proof fn other_schemes_are_shown_whole(scanner: Scanner, text: Str) {
  claim every piece in scanner.scan(text) {
    if piece.has_label
        and formatting.has_address_sign(piece.shown_text())
        and formatting.has_other_scheme(piece) {
      piece.shown_text() == piece.address()
        or formatting.without_dots(piece.shown_text()) == piece.address().bytes
    }
  }
}

// Code shows just what's between its backticks.
pub proof fn code_shows_its_inside(scanner: Scanner, text: Str) {
  claim every piece in scanner.scan(text) {
    if piece.kind == :code { formatting.shows_inside(piece, text) }
  }

  prove every piece in scanner.scan(text) {
    if piece.kind == :code { formatting.shows_inside(piece, text) }
  } by {
    formatting.trims_to_inside(piece, text)
  }
}

// An at sign or `://` only counts before `limit`.
spec fn shows_address(label: [u8], limit: Int) -> Bool {
  any i in 0..label.size {
    (label[i] == '@' and i < limit)
      or (appears_at(label, "://", i) and i + 2 < limit)
      or (label[i] == '.' and label.get(i + 1) is some(next) and (next.is_letter() or next >= 128))
  }
}

// Only a host or a mailbox that's begun can mislead, so a sign at the very end doesn't count.
spec fn shows_no_other_place(kept: [u8], link: Piece) -> Bool {
  address = link.address()
  if shows_address(kept, kept.size - 1) {
    if link.kind == :web {
      urls.site_of(kept) == urls.site_of(address)
    } else {
      formatting.shows_all_but_message(kept, address)
    }
  }
}

spec fn has_given_ending(host: [u8], endings: [Text]) -> Bool {
  urls.is_host(host) and any given in endings {
    urls.has_ending(host, unicode.lower_simple(unicode.nfd(given.trim_prefix("."))))
  }
}
