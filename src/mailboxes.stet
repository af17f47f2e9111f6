// Reads the name before the at sign of an email address.
import ./chars
import ./terms/written

// The signs that a scheme or a mailbox's name can have in it. The standard for mail allows more,
// such as `=` and `/`, but in prose those come before an address.
pub const word_signs = ascii_set("_.+-'%&")

// Returns the end of a word that could be a scheme, or the first part of a mailbox's name.
pub fn word_end(text: Str, start: Size) -> Size {
  require text.is_boundary(start)

  chars.word_end(text, start, word_signs)
}

// Returns where a mailbox's name ends, given where its first word does.
pub inline fn name_end(text: Str, first_end: Size) -> Size {
  require text.is_boundary(first_end)
  claim first_end <= result and text.is_boundary(result)
  claim result == first_end or text[first_end] >= 128
  claim every i in first_end..result { text[i] != '@' and not written.is_gap(text[i]) }

  chars.past_joiners(text, first_end, chars.is_curly_apostrophe, word_end)
}

// Before an at sign these signs are prose, as in `Write to us.@ann`.
pub fn can_end_name(c: Char) -> Bool { c is not '.' | '\'' | '&' }

// Whether all of `name` would be read as a mailbox's name, if an at sign followed it.
pub fn is_whole_name(name: Str) -> Bool {
  chars.is_word_or_underscore(chars.at(name, 0))
    and chars.prefix_size(name) == 0
    and name_end(name, word_end(name, 0)) == name.size
    and can_end_name(chars.before(name, name.size))
}
