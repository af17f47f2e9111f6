// Why no address in its usual form is missed or cut short. No step of the search crosses a gap, so
// the search comes to the address's first letter. The candidate that it reads there has room for
// all of the address, and settling its end leaves none of that out.
part of addresses

// Each address in its usual form that begins before `limit` lies within one that was found.
pub spec fn misses_none(addresses: [Address], text: Str, limit: Int) -> Bool {
  every start in 0..limit {
    every end in start..=text.size {
      if written.is_address(text, start, end) {
        any address in addresses { address.start == start and end <= address.reach }
      }
    }
  }
}

// The candidate was read at `at`, and has room for any address that's written there.
spec fn Candidate.has_room(self, text: Str, at: Size) -> Bool {
  every end in at..=text.size {
    if written.is_address(text, at, end) { @start == at and end <= @limit }
  }
}

spec fn has_no_address(text: Str, at: Size) -> Bool {
  every end in at..=text.size { not written.is_address(text, at, end) }
}

// No word begins after `start` and before `end`.
spec fn is_one_word(text: Str, start: Int, end: Int) -> Bool {
  every at in start + 1..end { not written.begins_word(text, at) }
}

proof fn stays_in_word(text: Str, start: Size, end: Size) {
  require start < text.size,
    end <= text.size,
    text.is_boundary(start),
    starts_word(chars.at(text, start))
  require every i in start..end { not written.is_gap(text[i]) }
  claim is_one_word(text, start, end)

  prove every at in start + 1..=end { not written.stands_apart(text, at) }
}

// Which reader an address's form leaves it to. `word_end` is the end of its first word.
proof fn first_word(text: Str, start: Size, word_end: Size) {
  require chars.is_run(text, start, word_end, word_signs)
  require not chars.word_goes_on(text, start, word_end, word_signs)
  claim if written.has_scheme_and_path(text, start) { word_end == written.scheme_end(text, start) }
  claim if written.host_end(text, start) is some(end) { word_end == end }
  claim if written.mailbox_end(text, start) is some(sign) { word_end == sign }
}

proof fn address_is_whole(candidate: Candidate, address: Address, text: Str, at: Size) {
  require candidate.has_room(text, at), candidate.reaches(address, text), address.is_part_of(text)
  claim every end in at..=text.size {
    if written.is_address(text, at, end) { address.start == at and end <= address.reach }
  }
}

spec fn Candidate.reaches(self, address: Address, text: Str) -> Bool {
  address.start == @start
    and (address.reach == @limit or not rules.goes_on(text, @start, address.reach))
    and every i in @start..address.reach { not written.is_gap(text[i]) }
}

// One step of the search, from `at` to `next`, which finds `address` or nothing.
proof fn step(addresses: [Address], address: Address?, text: Str, at: Size, next: Size) {
  require misses_none(addresses, text, at), is_one_word(text, at, next)
  require every end in at..=text.size {
    if written.is_address(text, at, end) {
      address is some(found) and found.start == at and end <= found.reach
    }
  }

  claim if address is some(found) {
    misses_none(addresses + [found], text, next)
  } else {
    misses_none(addresses, text, next)
  }
}
