// Holds what a caller accepts, in the form that the scanner compares.
import unicode
import ./chars
import ./hosts
import ./pieces { Piece }
import ./terms/rules
import ./terms/urls

// Each case holds the setting as it was given.
pub type SettingError = bad_scheme(Text) | bad_ending(Text) | bad_marker(Char)

SettingError is Shown {
  fn text(self) -> Text {
    match self {
      :bad_scheme(given) => "\"{given}\" isn't a scheme, such as \"https\""
      :bad_ending(given) => "\"{given}\" isn't a domain ending, such as \"com\" or \"co.uk\""
      :bad_marker(given) => "'{given}' can't be a marker: use a sign that isn't a bracket or '_'"
    }
  }
}

// `most_labels` is how many labels the longest ending has, such as 2 for `co.uk`.
pub type Settings {
  pub readonly schemes: List<Text>,
  pub readonly endings: Set<Text>,
  most_labels: Int,
  markers: List<Char>,
}
  claim every scheme in @schemes { urls.is_scheme(scheme) }
  claim @endings.size == 0 or @most_labels >= 1
  claim every marker in @markers { not rules.is_bracket(marker) }

const scheme_chars = ascii_set_where(c => c.is_letter() or c.is_digit() or "+-.".has(c))

pub fn Settings.new(schemes: [Text], endings: [Text], markers: [Char]) -> Settings {
  claim if succeeds { result.has_schemes(schemes) and result.has_endings(endings) }

  for marker in markers {
    if not can_be_marker(marker) { fail SettingError.bad_marker(marker) }
  }

  Settings {
    schemes: schemes.map(given => read_scheme(given)),
    endings: Set.of(endings.map(given => read_ending(given))),
    most_labels: endings.map(given => given.trim_prefix(".").count(".") + 1).max() else 0,
    markers,
  }
}

fn read_scheme(given: Str) -> Text {
  claim if succeeds {
    urls.is_scheme(result) and result.bytes == urls.scheme_of(given)
  }

  name = given.trim_suffix("://").trim_suffix(":")
  if name.is_empty() or not name[0].is_letter() or name.skip(0, scheme_chars) < name.size {
    fail SettingError.bad_scheme(given)
  }

  name.lower_ascii()
}

fn read_ending(given: Str) -> Text {
  claim if succeeds { urls.has_key(given.trim_prefix("."), result) }

  name = given.trim_prefix(".")
  if name.is_empty() or hosts.name_end(name, 0) < name.size { fail SettingError.bad_ending(given) }
  hosts.name_key(name)
}

// A bracket would be left unbalanced in its link, and an underscore is part of a name.
fn can_be_marker(c: Char) -> Bool {
  unicode.is_punctuation_or_symbol(c) and not chars.is_bracket(c) and c != '_'
}

pub fn Settings.has_marker(self, c: Char) -> Bool {
  claim if result { not rules.is_bracket(c) }

  @markers.has(c)
}

// Returns the size of the longest accepted scheme that `word` ends with, as `see-https` ends with
// `https`. A scheme can't begin right after an ASCII letter or digit, so `sftp` isn't `ftp`.
pub fn Settings.scheme_size(self, word: Str) -> Size? {
  claim if result is some(size) { size <= word.size and word.is_boundary(word.size - size) }
  claim if result is some(size) {
    any scheme in @schemes { word.bytes[word.size - size..].equals_no_case_ascii(scheme) }
  }

  claim if @has_scheme(word) { result == word.size }

  @schemes
    .filter_map(scheme => {
      start = try Size.of(word.size - scheme.size)
      is_joined = start > 0 and (word[start - 1].is_letter() or word[start - 1].is_digit())
      if word.bytes[start..].equals_no_case_ascii(scheme) and not is_joined {
        scheme.size
      } else {
        none
      }
    })
    .max()
}

// Whether `host` is one or more labels and then an accepted ending.
pub fn Settings.accepts_host(self, host: Str) -> Bool {
  claim if result { @has_ending(host) }
  claim if @has_last_label(host) { result }

  var head = host
  for labels in 0..@most_labels {
    invariant if labels == 0 { head.size == host.size } else { not @has_last_label(host) }
    invariant head.size <= host.size and head.bytes == host.bytes[..head.size]

    period = head.find_last('.') else return false
    if @endings.has(hosts.name_key(host[period + 1..])) { return true }
    head = host[..period]
  }

  false
}

// The schemes are just those that were given.
pub spec fn Settings.has_schemes(self, given: [Text]) -> Bool {
  @schemes.size == given.size
    and every i in 0..given.size { @schemes[i].bytes == urls.scheme_of(given[i]) }
}

// The endings are just those that were given.
pub spec fn Settings.has_endings(self, given: [Text]) -> Bool {
  (every key in @endings {
    any ending in given { urls.has_key(ending.trim_prefix("."), key) }
  })
    and every ending in given {
      any key in @endings { urls.has_key(ending.trim_prefix("."), key) }
    }
}

// Whether `link` may be reported as a web or email link.
pub spec fn Settings.allows(self, link: Piece) -> Bool {
  address = link.address()
  if link.has_scheme {
    @allows_scheme(address)
      and if urls.is_http(urls.scheme_of(address)) { urls.shows_host(address) }
  } else if link.kind == :web {
    not urls.has_user(address) and @allows_host(urls.host_of(address))
  } else {
    @allows_host(urls.domain_of(address))
  }
}

pub spec fn Settings.allows_scheme(self, url: [u8]) -> Bool {
  urls.has_scheme(url) and any scheme in @schemes { scheme.bytes == urls.scheme_of(url) }
}

pub spec fn Settings.allows_host(self, host: [u8]) -> Bool {
  urls.is_host(host) and @has_ending(host)
}

pub spec fn Settings.has_ending(self, host: [u8]) -> Bool {
  any key in @endings { urls.has_ending(host, key) }
}

pub spec fn Settings.has_scheme(self, name: [u8]) -> Bool {
  any scheme in @schemes { name.equals_no_case_ascii(scheme) }
}

// What follows the host's last period is an accepted ending.
pub spec fn Settings.has_last_label(self, host: [u8]) -> Bool {
  period = host.find_last('.') else return false
  any key in @endings { urls.has_key(host[period + 1..], key) }
}
