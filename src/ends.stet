// Decides where a link ends, amid brackets, quotes and sentence punctuation.
import ./chars
import ./terms/rules
import ./terms/written

// `end` is where the link ends. `reach` is where the search stopped, which is after any punctuation
// and unclosed brackets that were left out. Going on from there keeps a scan's time linear.
pub data Extent { end: Size, reach: Size }

type Bracket = round | square | curly

// A link can end with a `body` character. It has `punctuation` only if more of the link follows,
// and it never has a `stop`.
type Role = body | punctuation | opens(Bracket) | closes(Bracket) | stop

fn role(c: Char) -> Role {
  claim if result is :body | :punctuation { not rules.is_bracket(c) }
  claim if rules.is_sentence_sign(c) { result is :punctuation | :stop }
  claim rules.can_end_link(c) == (result is :body | :closes(_))

  match c {
    '(' => :opens(:round)
    ')' => :closes(:round)
    '[' => :opens(:square)
    ']' => :closes(:square)
    '{' => :opens(:curly)
    '}' => :closes(:curly)
    '.' | ',' | ':' | ';' | '!' | '?' | '\'' | '*' | '~' | '|' | '^' => :punctuation
    // Titles on a wiki have these apostrophes, hyphens and dashes.
    '’' | '\u{2010}' | '–' => :punctuation
    '"' | '<' | '>' | '`' | '\\' => :stop
    '!'..='~' => :body
    // Brackets and quotes outside ASCII belong to the prose, so they all stop a link.
    else => if chars.is_word(c) {
      :body
    } else if chars.is_word_joiner(c) {
      :punctuation
    } else {
      :stop
    }
  }
}

// Whether `c` shows that the question mark or colon before it is part of an address.
pub fn continues_link(c: Char) -> Bool { role(c) is :body | :opens(_) }

// Whether `c` opens a quotation in single quotes. Finnish and Swedish have `’` on both sides.
pub fn is_opening_quote(c: Char) -> Bool { c is '\'' | '‘' | '’' }

// Finds the end of a link that begins at `start` and can't go past `limit`.
pub fn find(text: Str, start: Size, limit: Size, is_quoted: Bool = false) -> Extent {
  require start <= limit, text.is_boundary(start), text.is_boundary(limit)
  claim start <= result.end <= result.reach <= limit
  claim text.is_boundary(result.end) and text.is_boundary(result.reach)
  claim if start < limit and role(chars.at(text, start)) == :body { result.reach > start }
  claim result.end == start or rules.is_clean(text, start, result.end)
  claim result.is_whole(text, start, limit)
  claim every i in start..result.reach { not written.is_gap(text[i]) }

  extent = balance(text, start, limit, is_quoted)
  Extent { ..extent, end: trim(text, start, extent.end) }
}

// Reads up to a stop, a closing bracket that didn't open since `start`, or the end of a quotation
// that the link began. The link ends at the last place on the way where no bracket was open.
fn balance(text: Str, start: Size, limit: Size, is_quoted: Bool) -> Extent {
  require start <= limit, text.is_boundary(start), text.is_boundary(limit)
  claim start <= result.end <= result.reach <= limit
  claim text.is_boundary(result.end) and text.is_boundary(result.reach)
  claim if start < limit and role(chars.at(text, start)) == :body { result.reach > start }
  claim rules.is_balanced(text, start, result.end)
  claim has_no_stop(text, start, result.reach)
  claim result.is_whole(text, start, limit)

  var open = [0; 3], at = start, end = start
  while at < limit {
    invariant start <= end <= at <= limit and text.is_boundary(at)
    invariant rules.closes_only_its_own(text, start, at)
    invariant rules.depths(text, start, at) == (open[0], open[1], open[2])
    invariant rules.depths(text, start, end) == (0, 0, 0)
    invariant has_no_end(text, start, end, at)

    c = chars.at(text, at)
    if is_quoted and open == [0; 3] and is_closing_quote(text, at) { break }
    match role(c) {
      :stop => break
      :opens(bracket) => open[Int(bracket)] += 1
      :closes(bracket) if open[Int(bracket)] == 0 => break
      :closes(bracket) => open[Int(bracket)] -= 1
      :body | :punctuation => {
        proof rules.pass_char(text, start, at)
      }
    }

    at += c.utf8_size()
    if open == [0; 3] { end = at }
  }

  Extent { end, reach: at }
}

// Tells a closing quote from an apostrophe, such as those in `Moore's_law` and `Teachers'_Day`.
// A script without spaces has no apostrophes, and its next word touches the quote.
fn is_closing_quote(text: Str, at: Size) -> Bool {
  require text.is_boundary(at)

  c = chars.at(text, at)
  if c is not '\'' | '’' { return false }
  next = chars.at(text, at + c.utf8_size())
  not chars.is_spaced_word(next) and next != '_'
}

// Returns `end`, moved back over any punctuation.
fn trim(text: Str, start: Size, end: Size) -> Size {
  require start <= end, text.is_boundary(start), text.is_boundary(end)
  proved require rules.closes_only_its_own(text, start, end)
  claim start <= result <= end and text.is_boundary(result)
  claim result == start or role(chars.before(text, result)) != :punctuation
  claim rules.depths(text, start, result) == rules.depths(text, start, end)
  claim has_no_end(text, start, result, end)

  var at = end
  while at > start {
    c = chars.before(text, at)
    if role(c) is not :punctuation { break }
    at -= c.utf8_size()
    proof rules.pass_char(text, start, at)
  }

  at
}

// Whether `c` stops a link, though an address may well go on past it.
pub fn is_odd_sign(c: Char) -> Bool { c == '\\' or chars.is_symbol(c) }

// Returns where an address ends if it goes on from `start`, past its link.
pub fn tail_end(text: Str, start: Size) -> Size {
  require text.is_boundary(start)
  claim start <= result and text.is_boundary(result)

  var at = start
  while at < text.size {
    c = chars.at(text, at)
    if role(c) == :stop and not is_odd_sign(c) { break }
    at += c.utf8_size()
  }

  at
}

// Whether `rest` is more of an odd host and then a path, as `❤.ws/a` and `:port/a` are, or a query
// that begins with punctuation. `rest` runs from the end of a host up to the next address.
pub fn leads_to_path(rest: Str) -> Bool {
  var is_query = false
  for c in rest.chars {
    is_word = chars.is_spaced_word(c)
    if c == '/' or (is_query and (is_word or c == '=')) { return true }
    if c == '?' { is_query = true }
    goes_on = if is_query {
      role(c) == :punctuation
    } else {
      is_word or chars.is_symbol(c) or c is '.' | '-' | '_' | ':' | '%' | '{' | '}'
    }

    if not goes_on { return false }
  }

  is_query
}

spec fn has_no_stop(text: Str, start: Int, end: Int) -> Bool {
  every at in start..end {
    if text.is_boundary(at) { role(chars.at(text, at)) != :stop }
  }
}

// The link isn't cut short: the search stopped for a reason, and passed no later place to end.
pub spec fn Extent.is_whole(self, text: Str, start: Int, limit: Int) -> Bool {
  (@reach == limit or not rules.goes_on(text, start, @reach))
    and has_no_end(text, start, @end, @reach)
}

spec fn has_no_end(text: Str, start: Int, after: Int, limit: Int) -> Bool {
  every end in after + 1..=limit { not rules.can_end_at(text, start, end) }
}
