// Holds what a caller accepts, in the form that the scanner compares.

// Each case holds the setting as it was given.
pub type SettingError = bad_scheme(Text)

SettingError is Shown {
  fn text(self) -> Text {
    match self {
      :bad_scheme(given) => "\"{given}\" isn't a scheme, such as \"https\""
    }
  }
}

pub type Settings { schemes: List<Text> }

const scheme_chars = ascii_set_where(c => c.is_letter() or c.is_digit() or "+-.".has(c))

pub fn Settings.new(schemes: [Text]) -> Settings {
  Settings { schemes: schemes.map(given => read_scheme(given)) }
}

fn read_scheme(given: Str) -> Text {
  name = given.trim_suffix("://").trim_suffix(":")
  if name.is_empty() or not name[0].is_letter() or name.skip(0, scheme_chars) < name.size {
    fail SettingError.bad_scheme(given)
  }

  name.lower_ascii()
}

// Returns the size of the longest accepted scheme that `word` ends with, as `see-https` ends with
// `https`. A scheme can't begin right after an ASCII letter or digit, so `sftp` isn't `ftp`.
pub fn Settings.scheme_size(self, word: Str) -> Size? {
  @schemes
    .filter_map(scheme => {
      start = try Size.of(word.size - scheme.size)
      is_joined = start > 0 and (word[start - 1].is_letter() or word[start - 1].is_digit())
      if word.bytes[start..].equals_no_case_ascii(scheme) and not is_joined {
        scheme.size
      } else {
        none
      }
    })
    .max()
}
