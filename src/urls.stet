// The terms in which the claims about where a click goes are written. They read a URL as a browser
// does, and use none of the scanner's own code.

// What comes before the first colon, in lowercase.
pub spec fn scheme_of(url: [u8]) -> [u8] { url[..colon_in(url)].lower_ascii() }

// Where the first colon is, or else the end.
pub spec fn colon_in(url: [u8]) -> Int { url.find_where(byte => byte == ':') else url.size }

// A browser reads the scheme as it's written. There's no space or tab in it for the browser to
// drop, and it can't be taken for the start of a path.
pub spec fn has_scheme(url: [u8]) -> Bool { colon_in(url) < url.size and is_scheme(scheme_of(url)) }

pub spec fn is_scheme(name: [u8]) -> Bool {
  name.size > 0
    and name[0] is 'a'..='z'
    and every byte in name { byte is 'a'..='z' | '0'..='9' | '+' | '-' | '.' }
}

// A URL that begins with a scheme's name in either case, and then a colon, has that scheme.
pub proof fn read_scheme(url: [u8], name: [u8]) {
  require is_scheme(name), name.size < url.size, url[name.size] == ':'
  require url[..name.size].equals_no_case_ascii(name)
  claim has_scheme(url) and scheme_of(url) == name

  prove colon_in(url) == name.size
}
