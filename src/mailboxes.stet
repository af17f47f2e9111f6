// Reads the name before the at sign of an email address.
import ./chars
import ./terms/written

// The signs that a scheme or a mailbox's name can have in it. The standard for mail allows more,
// such as `=` and `/`, but in prose those come before an address.
pub const word_signs = ascii_set("_.+-'%&")

// Returns where a mailbox's name ends, given where its first word does.
pub inline fn name_end(text: Str, word_end: Size) -> Size {
  require text.is_boundary(word_end)
  claim word_end <= result and text.is_boundary(result)
  claim result == word_end or text[word_end] >= 128
  claim every i in word_end..result { text[i] != '@' and not written.is_gap(text[i]) }

  chars.past_joiners(text, word_end, chars.is_curly_apostrophe, at => {
    chars.word_end(text, at, word_signs)
  })
}

// Before an at sign these signs are prose, as in `Write to us.@ann`.
pub fn can_end_name(c: Char) -> Bool { c is not '.' | '\'' | '&' }

// Whether all of `name` would be read as a mailbox's name, if an at sign followed it.
pub fn is_whole_name(name: Str) -> Bool {
  chars.is_word_or_underscore(chars.at(name, 0))
    and chars.prefix_size(name) == 0
    and name_end(name, chars.word_end(name, 0, word_signs)) == name.size
    and can_end_name(chars.before(name, name.size))
}
