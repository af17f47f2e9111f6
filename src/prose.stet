// Follows the prose between addresses, to know where a mark may begin. The search for addresses
// leaves `$BRK.B/$SPY` alone only if the search for marks will find a mark there, so both of them
// keep their place in a `Prose`.
import ./addresses { Address }
import ./chars
import ./ends

// An address's tail is the part that goes on past its `reach`, as `€#top` does in
// `https://a.org/€#top`. No mark begins before `start`, which is past the first `tails_passed`
// addresses and their tails. The prose `touches_address` until there's a space after one.
pub type Prose {
  pub readonly start: Size = 0,
  pub readonly tails_passed: Size = 0,
  pub readonly touches_address: Bool = false,
}

pub fn Prose.new() -> Prose { Prose {} }

pub fn Prose.pass_char(edit self, c: Char) {
  if @touches_address and c.is_space() { @touches_address = false }
}

pub fn Prose.pass_address(edit self) { @touches_address = true }

// Moves `start` past the next of the addresses in `found`, and its tail. A later address can show
// that a host has no tail. So one that's passed before the next is found may have a longer tail.
pub inline fn Prose.pass_tail(edit self, text: Str, found: [Address]) {
  proved require @tails_passed < found.size, addresses.are_in_order(found, text, text.size)
  claim @tails_passed == old @tails_passed + 1
  claim @start >= old @start and @start >= found[old @tails_passed].reach
  claim @start == old @start or text.is_boundary(@start)

  address = found[@tails_passed]
  @tails_passed += 1

  // A tail may hold other addresses, and is read only once.
  if address.reach < @start { return }
  has_tail = if address.ends_at_host {
    next = found.get(@tails_passed)?.start else text.size
    ends.leads_to_path(text[address.reach..next])
  } else {
    ends.is_odd_sign(chars.at(text, address.reach))
  }

  @start = if has_tail { ends.tail_end(text, address.reach) } else { address.reach }
}
