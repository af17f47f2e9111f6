// Laws that run from what a caller gives `Scanner.new` to where a click goes.
import ./linkify { Scanner }
import ./src/urls

// A click leads to a scheme that the caller gave, or else to the `https` or `mailto` that's added
// to an address without one. So no text can make `javascript:` clickable.
pub proof fn clicks_use_given_schemes(
  schemes: [Text],
  endings: [Text],
  markers: [Char],
  text: Str,
) {
  claim if Scanner.new(schemes, endings, markers) returns scanner {
    every piece in scanner.scan(text) {
      if piece.url() returns some(url) {
        urls.has_scheme(url)
          and if piece.has_scheme {
            any given in schemes { urls.scheme_of(url) == urls.scheme_of(given) }
          } else {
            urls.scheme_of(url) == if piece.kind == :web { "https" } else { "mailto" }
          }
      }
    }
  }
}
