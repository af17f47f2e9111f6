// Why no address in its usual form is missed or cut short. No step of the search crosses a gap, so
// the search comes to the address's first letter. The candidate that it reads there has room for
// all of the address, and settling its end leaves none of that out.
part of addresses

// Each address in its usual form that begins before `limit` lies within one that was found, and
// within its link if it's accepted.
pub spec fn misses_none(addresses: [Address], text: Str, limit: Int, settings: Settings) -> Bool {
  every start in 0..limit {
    every end in start..=text.size {
      if written.is_address(text, start, end) {
        any address in addresses { address.takes_in(text, start, end, settings) }
      }
    }
  }
}

spec fn Address.takes_in(self, text: Str, start: Size, end: Int, settings: Settings) -> Bool {
  @start == start
    and end <= @reach
    and if written.is_link(text, start, end, settings) { @link is some(link) and end <= link.end }
}

// The candidate was read at `at`, and has room for any address that's written there.
spec fn Candidate.has_room(self, text: Str, at: Size, settings: Settings) -> Bool {
  every end in at..=text.size {
    if written.is_address(text, at, end) {
      @start == at
        and end <= @limit
        and if written.is_accepted(text, at, end, settings) {
          @is_due_link(text, end) and @body < end
        }
    }
  }
}

// Nothing refuses the candidate, if it gets as far as `end`.
spec fn Candidate.is_due_link(self, text: Str, end: Int) -> Bool {
  @is_listed and match @form {
    :site | :email | :without_slashes(_) => true
    :without_host(scheme) if scheme.needs_host => false
    :with_host(_) | :without_host(_) => @body <= text.size
      and not @has_refused_user(text, text.size)
      and @body + urls.path_in(text.bytes[@body..]) < end
      and not urls.has_percent_in_host(text.bytes[@body..])
  }
}

// The address goes as far as it can, but crosses no gap, and its link goes as far as it can too.
spec fn Candidate.is_filled_by(self, address: Address, text: Str) -> Bool {
  @may_begin_at(text, address.start)
    and (address.reach == @limit or not rules.goes_on(text, address.start, address.reach))
    and (every i in @start..address.reach { not written.is_gap(text[i]) })
    and every end in max(address.start, @body) + 1..=address.reach {
      if @is_due_link(text, end) and rules.can_end_at(text, address.start, end) {
        address.link is some(link) and end <= link.end
      }
    }
}

// The word from `start` to `end` is the scheme, the host or the mailbox's name of any address
// there.
spec fn is_first_word(text: Str, start: Size, end: Size) -> Bool {
  (if written.has_scheme_and_path(text, start) { end == written.scheme_end(text, start) })
    and (if written.host_end(text, start) is some(host_end) { end == host_end })
    and if written.mailbox_end(text, start) is some(sign) { end == sign }
}

// The first word ends with an at sign, and any usual domain after that lies before `name_end`.
spec fn is_mailbox(text: Str, start: Size, sign: Size, name_end: Size) -> Bool {
  start <= sign
    and is_first_word(text, start, sign)
    and text.get(sign) == '@'
    and (every i in start..sign { text[i] != '@' })
    and every end in sign + 1..=text.size {
      if written.is_host(text, sign + 1, end) { end <= name_end }
    }
}

// No word begins after `start` and before `end`.
spec fn is_one_word(text: Str, start: Int, end: Int) -> Bool {
  every at in start + 1..end { not written.begins_word(text, at) }
}

// From `at` on, no word begins in the stretches that the search won't read again.
spec fn Search.hides_no_word(self, text: Str, at: Int) -> Bool {
  is_one_word(text, at - 1, @word_end) and is_one_word(text, at - 1, @mailbox_end)
}

// In the usual form, a browser finds the same path and user's name, and no `%` in the host.
proof fn usual_authority(text: Str, start: Size) {
  require start <= text.size
  claim if written.path_after_user(text, start) is some(path) {
    start + urls.path_in(text.bytes[start..]) == path
      and urls.has_user(text.bytes[start..text.size]) == (any i in start..path { text[i] == '@' })
      and not urls.has_percent_in_host(text.bytes[start..])
  }
}

proof fn stays_in_word(text: Str, start: Size, end: Size) {
  require start < text.size, end <= text.size, text.is_boundary(start)
  require chars.is_word_or_underscore(chars.at(text, start)),
    every i in start..end { not written.is_gap(text[i]) }
  claim is_one_word(text, start, end)
}

proof fn first_word(text: Str, start: Size, end: Size) {
  require chars.is_run(text, start, end, mailboxes.word_signs)
  require not chars.word_goes_on(text, start, end, mailboxes.word_signs)
  claim is_first_word(text, start, end)
}

// A step of the search that finds `address`.
proof fn add(
  found: [Address],
  candidate: Candidate,
  address: Address,
  text: Str,
  at: Size,
  settings: Settings,
) {
  require misses_none(found, text, at, settings), is_one_word(text, at, address.reach)
  require candidate.has_room(text, at, settings), candidate.is_filled_by(address, text)
  require address.is_part_of(text)
  claim misses_none(found + [address], text, address.reach, settings)
}
