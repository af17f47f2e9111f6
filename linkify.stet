// Finds web addresses, email addresses, mentions and hashtags in ordinary prose, and decides where
// each one ends amid brackets, quotes and sentence punctuation.

pub module

// A viewer scans whatever strangers send it.
must not panic

import ./src/addresses { Address }
import ./src/code
import ./src/labels
import ./src/marks
import ./src/pieces
import ./src/prose { Prose }
import ./src/settings { Settings }
import ./src/terms/formatting
import ./src/terms/rules
import ./src/terms/written

pub type Kind = pieces.Kind
pub type Piece = pieces.Piece
pub type SettingError = settings.SettingError

// Holds what counts as a link. Make one, and use it for any number of texts.
pub type Scanner { settings: Settings, chat_formatting: Bool }

// `schemes` are names such as "https" and "mailto". `endings` are domain endings such as "com" and
// "co.uk", and an address without a scheme needs one of them. Case is ignored in both.
// `markers` are signs such as '$' that mark a name, in addition to '@' and '#'.
// With `chat_formatting`, code between backticks and `[label](address)` are read too.
pub fn Scanner.new(
  schemes: [Text],
  endings: [Text],
  markers: [Char] = [],
  chat_formatting: Bool = false,
) -> Scanner fails SettingError {
  claim if succeeds { result.settings.has_schemes(schemes) }
  claim if succeeds { result.settings.has_endings(endings) }
  claim if succeeds { result.chat_formatting == chat_formatting }

  Scanner { settings: Settings.new(schemes, endings, markers), chat_formatting }
}

// Cuts `text` into plain pieces and links, in order. The pieces borrow from it.
pub fn Scanner.scan(self, text: Str) -> List<Piece> {
  from text
  claim terminates

  // The pieces join up to exactly the text, and their offsets leave no gap and no overlap.
  claim pieces.covers(result, text, text.size)

  // A closing bracket is in a link only if it opened inside that link, and no link ends with a sign
  // of the sentence.
  claim every piece in result {
    piece.kind is :plain | :code or rules.is_clean(text, piece.start, piece.end)
  }

  // Nothing is a web or email link unless the settings accept it. proved.stet carries this on to
  // `url`.
  claim are_allowed(result, @settings)

  // An address in its usual form that the settings accept is a link, and none of it is left out,
  // unless it's in code. A labelled link counts as the link of the addresses in it.
  claim links_all_written(result, text, @settings)

  // No mark overlaps an address in its usual form, even one that isn't accepted.
  claim marks_avoid_written(result, text)

  // Nor does one overlap any other address that was found, and no accepted one is dropped.
  claim marks_avoid(result, addresses.find(text, @settings))
  claim has_links_of(result, addresses.find(text, @settings))

  // Chat formatting adds code and labelled links, and changes nothing outside them.
  claim only_adds_formatting(result, text, find_links(text, @settings))
  claim if @chat_formatting {
    formatting.misses_no_code(result, text, text.size)
  } else {
    every piece in result { not piece.is_formatted() }
  }

  links = find_links(text, @settings)
  if not @chat_formatting { return pieces.fill_gaps(text, links) }
  reported = with_formatting(text, links)
  all = pieces.fill_gaps(text, reported)

  // What holds of the links still does once they're formatted and the gaps are filled.
  prove only_adds_formatting(all, text, links)
  proof stay_allowed(all, text, links, @settings)
  proof still_link_all_written(all, text, links, @settings)
  prove formatting.misses_no_code(all, text, text.size) by {
    prove formatting.misses_no_code(reported, text, text.size)
    prove every piece in reported { all.has(piece) }
  }

  all
}

// Formatting is laid over the links, so that it can't change how the text around it is read.
fn with_formatting(text: Str, links: [Piece]) -> List<Piece> {
  proved require pieces.are_in_order(links, text, 0, text.size)
  proved require every link in links { labels.is_bare(link, text) }
  claim pieces.are_in_order(result, text, 0, text.size)
  claim only_adds_formatting(result, text, links)
  claim formatting.misses_no_code(result, text, text.size)

  labelled = labels.find(text, links)
  snippets = code.find(text)
  with_labels = pieces.overlay(text, labelled, links)
  reported = pieces.overlay(text, snippets, with_labels)

  // Code begins and ends with a backtick, so it has all or none of whatever has no backtick.
  prove every over in snippets { text[over.start] == '`' and text[over.end - 1] == '`' }
  prove every piece in labelled {
    reported.has(piece)
      or any over in reported { over.kind == :code and over.holds(piece.start, piece.end) }
  }

  // So each link is accounted for, whether the labelled links left it in place...
  prove every link in links {
    if with_labels.has(link) { is_kept_or_displaced(link, reported) }
  }

  // ...or one of them displaced it.
  prove every link in links {
    every piece in labelled {
      if piece.overlaps(link) { is_kept_or_displaced(link, reported) }
    }
  }

  reported
}

// Addresses win every overlap, because marks are only looked for in the gaps between them.
fn find_links(text: Str, settings: Settings) -> List<Piece> {
  from text
  claim pieces.are_in_order(result, text, 0, text.size)
  claim every link in result { labels.is_bare(link, text) }
  claim are_allowed(result, settings)
  claim links_all_written(result, text, settings)
  claim marks_avoid_written(result, text)
  claim marks_avoid(result, addresses.find(text, settings))
  claim has_links_of(result, addresses.find(text, settings))

  found = addresses.find(text, settings)
  var links = List<Piece>(), prose = Prose.new()
  for index, address in found {
    // The prose has passed just the addresses before this one.
    invariant prose.tails_passed == index and text.is_boundary(prose.start)
    invariant every i in 0..index { found[i].reach <= prose.start }
    invariant pieces.are_in_order(
      links,
      text,
      0,
      if index == 0 { 0 } else { found[index - 1].reach },
    )
    invariant every link in links { labels.is_bare(link, text) }
    invariant are_allowed(links, settings)
    invariant marks_avoid(links, found)
    invariant has_links_of(links, found[..index])

    links.append(marks.find(text, prose, address.start, settings))
    if address.link is some(link) { links.push(link) }
    prose.pass_address()
    prose.pass_tail(text, found)
  }

  links.append(marks.find(text, prose, text.size, settings))
  links
}

// Each piece that isn't plain is one of `links`, code, or one of `links` with a label. Only those
// last two displace a link or a mark, and they take in the whole of a link.
spec fn only_adds_formatting(reported: [Piece], text: Str, links: [Piece]) -> Bool {
  opaque

  (every piece in reported {
    if piece.has_label {
      labels.is_sound(piece, text, links)
    } else if piece.kind == :code {
      formatting.is_code(text, piece.start, piece.end)
    } else {
      piece.kind == :plain or links.has(piece)
    }
  }) and every link in links { is_kept_or_displaced(link, reported) }
}

spec fn is_kept_or_displaced(link: Piece, reported: [Piece]) -> Bool {
  reported.has(link) or any piece in reported {
    piece.is_formatted()
      and piece.overlaps(link)
      and if link.kind is :web | :email { piece.holds(link.start, link.end) }
  }
}

spec fn are_allowed(reported: [Piece], settings: Settings) -> Bool {
  every piece in reported {
    if piece.kind is :web | :email { settings.allows(piece) }
  }
}

spec fn links_all_written(reported: [Piece], text: Str, settings: Settings) -> Bool {
  every start in 0..text.size {
    every end in start..=text.size {
      if written.is_link(text, start, end, settings) {
        any piece in reported {
          piece.holds(start, end)
            and (piece.is_formatted() or (piece.kind is :web | :email and piece.start == start))
        }
      }
    }
  }
}

spec fn marks_avoid_written(reported: [Piece], text: Str) -> Bool {
  every piece in reported {
    if piece.kind is :mention | :hashtag | :marked(_) {
      every start in 0..text.size {
        every end in start..=text.size {
          if written.is_address(text, start, end) { piece.end <= start or end <= piece.start }
        }
      }
    }
  }
}

spec fn marks_avoid(reported: [Piece], found: [Address]) -> Bool {
  every piece in reported {
    if piece.kind is :mention | :hashtag | :marked(_) {
      every address in found { piece.end <= address.start or address.reach <= piece.start }
    }
  }
}

spec fn has_links_of(reported: [Piece], found: [Address]) -> Bool {
  every address in found {
    if address.link is some(link) {
      reported.has(link)
        or any piece in reported { piece.is_formatted() and piece.holds(link.start, link.end) }
    }
  }
}

// A labelled link has the address of a link that was allowed.
proof fn stay_allowed(reported: [Piece], text: Str, links: [Piece], settings: Settings) {
  require only_adds_formatting(reported, text, links), are_allowed(links, settings)
  require every link in links { not link.has_label }
  claim are_allowed(reported, settings)
}

// A link that was displaced lies within what displaced it.
proof fn still_link_all_written(reported: [Piece], text: Str, links: [Piece], settings: Settings) {
  require every link in links {
    not link.is_formatted() and is_kept_or_displaced(link, reported)
  }

  require links_all_written(links, text, settings)
  claim links_all_written(reported, text, settings)
}
