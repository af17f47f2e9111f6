// Finds the escapes in a host, such as the `%C3` in `m%C3%BCnchen.com`. A browser decodes them, so
// a reader can't tell where such a host leads, and its address is refused.
import ./chars
import ./hosts

const name_signs = ascii_set("-_.%")
const label_signs = name_signs.without(".")
const final_signs = name_signs.without("%")
const escape_or_end = ascii_set("%/: ")

// Whether a `%` and two hex digits begin at `at`.
pub fn is_at(text: [u8], at: Int) -> Bool {
  0 <= at < text.size - 2
    and text[at] == '%'
    and text[at + 1].to_digit(16) is not none
    and text[at + 2].to_digit(16) is not none
}

// Whether `name` has an escape anywhere.
pub fn are_in(name: [u8]) -> Bool {
  claim if result { name.has('%') }

  for at in 0..name.size {
    if is_at(name, at) { return true }
  }

  false
}

// Returns where the letters and signs from `start` end, if there's an escape among them, so that
// all of them can be refused. They needn't form labels, as a name in `hosts` must: an escape could
// stand for a period or a letter.
pub fn run_end(text: Str, start: Size) -> Size? {
  require text.is_boundary(start)
  claim if result is some(end) {
    start < end
      and text.is_boundary(end)
      and text.bytes[start..end].has('%')
      and every i in start..end { text[i] is not ':' | '/' | '\\' | '?' | '#' }
  }

  // Few hosts have one, and this spares the rest a second reading.
  if text[start + (try text.bytes[start..].find_in(escape_or_end))] != '%' { return none }

  // Scripts may mix before the first period.
  first_end = chars.run_end(text, start, label_signs)
  var end = if text.get(first_end) == '.' { first_end } else { start }
  loop {
    invariant every i in start..end { text[i] is not ':' | '/' | '\\' | '?' | '#' }
    decreases text.size - end

    end = word_end(text, end)

    // An escape could be a letter of any script, so no word ends beside one.
    follows_escape = is_at(text, end - 3) and chars.is_word(chars.at(text, end))
    if text.get(end) != '%' and not follows_escape { break }
  }

  end = hosts.without_dash(text, start, start + text[start..end].trim_end_chars(final_signs).size)
  if are_in(text[start..end]) { end } else { none }
}

// Returns the end of a word that may have escapes, and the signs of a host's name.
pub fn word_end(text: Str, start: Size) -> Size {
  require text.is_boundary(start)

  chars.word_end(text, start, name_signs)
}
