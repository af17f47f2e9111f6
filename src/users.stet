// Reads the user's name and password that may come between `://` and a host.
import ./chars
import ./escapes
import ./hosts
import ./terms/written

// A URL's user name may also have commas and brackets, but in prose those come after a host or a
// port. So only a password can have them.
const user_chars = ascii_set_where(c => c.is_letter() or c.is_digit() or "-._~%!$&'*+;=:@".has(c))

// Returns how far a user's name and password could go. They end at the last at sign in that.
pub fn limit(text: Str, start: Size) -> Size {
  require text.is_boundary(start)
  claim if result > start { text[start] is not '/' | '\\' | '?' | '#' }
  claim if written.path_after_user(text, start) is not none {
    result == text.skip(start, user_chars)
  }

  name = user_name_end(text, start)
  sign = if text.get(name) == ':' { password_end(text, name) } else { name }

  // A mention may touch a host in a script without spaces, as in `https://例子.中国@张三`.
  has_user = text.get(sign) == '@' and not chars.follows_unspaced(text, name)
  first_end = user_chars_end(text, if has_user { sign } else { start })
  chars.past_joiners(text, first_end, chars.is_curly_apostrophe, user_chars_end)
}

fn user_chars_end(text: Str, start: Size) -> Size {
  require text.is_boundary(start)

  text.skip(start, user_chars)
}

// Reads a user's name that has the form of a host's, but for apostrophes and escapes.
fn user_name_end(text: Str, start: Size) -> Size {
  require text.is_boundary(start)
  claim start <= result and text.is_boundary(result)
  claim every i in start..result { text[i] is not ':' | '@' | '/' | '\\' | '?' | '#' }

  chars.past_joiners(text, hosts.name_end(text, start), joins_name, hosts.name_end)
}

fn joins_name(text: Str, at: Size) -> Bool {
  require text.is_boundary(at)

  escapes.is_at(text, at)
    or chars.is_apostrophe(text, at, '\'')
    or chars.is_curly_apostrophe(text, at)
}

// Reads a colon and a password, up to its first at sign.
fn password_end(text: Str, colon: Size) -> Size {
  require text.get(colon) == ':'
  claim colon < result and text.is_boundary(result)
  claim every i in colon..result { text[i] is not '/' | '?' | '#' }

  // After what may be a port, commas, brackets and other scripts are prose.
  is_port = hosts.port_end(text, colon) > colon
  var end = colon + 1
  while end < text.size and text[end] != '@' {
    c = chars.at(text, end)
    is_inner_sign = c is ',' | '(' | ')' and end > colon + 1
    is_user_char = user_chars.has(text[end]) or chars.is_curly_apostrophe(text, end)
    if not is_user_char and (is_port or not (chars.is_spaced_word(c) or is_inner_sign)) { break }
    end += c.utf8_size()
  }

  end
}
