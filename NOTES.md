# Notes

## Open questions about the spec
None.

## Rules that must always hold
1. The pieces, joined in order, are exactly my text. None overlaps another, and each one's offsets
   say where it is.
2. A closing bracket is part of a link only if it opened inside that link.
3. A link never swallows the period, comma or quote that follows it.
4. No mention, hashtag or marked name is reported inside a web or email address, even a refused one.
5. Nothing becomes a web or email link unless I gave its scheme, or it has none and I gave its host's
   ending, apart from case and how its accents are encoded.
6. No message can crash or hang my viewer, however it's written.
7. An `http` or `https` link never has a user's name, so a click goes to the host that's written right
   after its `://`.
8. A labelled link leads to the whole address in its round brackets. If its label shows a web or email
   address, it never goes to any other host or mailbox.
9. With chat formatting on, nothing inside code is a link or a mark.

## Other rules
README.md explains the words *mark*, *marker* and *refused*, and gives the main rules.

What counts as an address:
- Without `//`, only an accepted scheme shows an address, so otherwise `sms:+1555?body=a,@ann` has a
  mention.
- `"ann"@a.net`, `ann!@a.net`, `ann-@localhost`, `localhost/#top`, `[::1]/#top` and `i❤.ws/#top` are
  prose, like `Thanks!@ann.lee`, so each has a mark. But with a port and a path it's a refused address,
  as in `ann@localhost:3000/#top`, unless the at sign follows a script without spaces.

Hebrew and Arabic prefixes:
- Letters of those scripts that begin an address without a scheme are a prefix if an ASCII letter
  follows them, directly or after one hyphen. Their accents and U+0640 go with them, but U+0640 alone
  isn't a prefix. So `ל-ann@example.com` writes to `ann@example.com`, and all of `ל-24.com` is one link.
- A prefix is prose even if the address is refused, so it may be the name of a mark. A quote or a slash
  before it counts for the address as if the prefix weren't there.

Where a link ends:
- It stops at a space, `"`, `<`, `>`, a backtick, a backslash, an emoji, and at brackets, quotes and
  most other signs outside ASCII. It also stops at an invisible character, unless that joins letters.
- Punctuation outside ASCII ends the address too, or prose without spaces would lose its marks. So
  `a.jp/東京（都）#概要` and `a.jp/娘。#概要` have a hashtag.
- An address goes on past its link at a symbol or a backslash in its path, and where an odd host, port
  or query leads on, as in `a.com/b😀#tag`, `a.com:port/b` and `a.com?~b`. That part has no marks, up to
  a space, `"`, `<`, `>`, a backtick or punctuation outside ASCII. Another address in it is still a link.
- `. , : ; ! ? ' ’ * ~ | ^ –` may be inside it, but are left out at its end. `/ - _ = + #` are kept.
- If it comes right after `'`, `‘` or `’`, it ends at the closing quote. That's the first `'` or `’`
  outside its brackets that no letter, digit or `_` follows, other than one of a script without spaces,
  such as Korean. So all of the address in `‘https://example.com/L’été’` is a link.
- It ends before a bracket that never closes. The rest of the address is plain, and has no marks. A
  second address that touches the bracket is lost, as in `a.com/b(c.com is better)`.
- A path takes in letters of any script, so Chinese or Japanese prose that touches it becomes part of
  it. A host or a mailbox's name ends where such a script meets ASCII, apart from README.md's limits.
- U+3099 or U+309A on a letter of a script with spaces is only an accent, and doesn't make it Japanese.

Web addresses:
- `http`, `https`, `ws`, `wss` and `ftp` need `//` and a host, and `file` needs `//`. Any other
  accepted scheme also works without slashes, as in `tel:+15550100` and `magnet:?xt=a`. What follows
  its `:` or `:?` can't be punctuation, so `*Tel:*555` is plain, and so is `tel:*67`.
- A user's name counts even if it looks like prose, so `https://example.com...@ann` is refused. An at
  sign after the address's end isn't part of it, so `https://example.com,@ann` and
  `'https://example.com'@ann` each have a link and a mention.
- A user's name and password may have letters outside ASCII, except in scripts without spaces. After
  its first character a password may have commas and round brackets too. One that begins like a port
  may have none of these.
- An escape that touches a host after `://` is part of it, so `https://example.com%20` is refused. So is
  an IPv6 address with a zone, as in `ssh://[fe80::1%25eth0]`.
- An address without a path ends with its host or port, as in `example.com,and` and `example.com's`.
- A host's labels may begin or end with `-` or `_`, as in `ann-.tumblr.com`, except for the last.
  Without a scheme, signs before the first label are left to the prose, as in `_example.com_`.
- A host may end with a period before a port, a path or a query, as in `example.com.:8080/a`. But
  `example.com.#news` is a link, a period and a hashtag. The same goes for `https://example.com.#news`,
  a colon there, and `?!`.
- Without a scheme, a host's last labels have to be an accepted ending. So `com` doesn't link any part
  of `example.com.au`, though it does link `example.com` in `example.com-style`. `рф` and `xn--p1ai`
  are different endings, and so are `straße.de` and `strasse.de`.
- Without a scheme, an IP address isn't a link, and nor is a name after a slash, as in `src/main.rs`.

Email addresses:
- A mailbox's name has letters, digits and `_ . + - ' % &`. Quoted names and IP addresses aren't read.
- It also has each `’` that has a letter on each side, unless either letter is of a script without
  spaces. A letter's accents count as part of it. So `d’ann@a.com` is one address. Such a `’` counts in
  a web address's user's name or password too, as `'` does.
- A `mailto:` link has the kind `email`. If that scheme isn't accepted, the address after it is read
  like any other without a scheme.

Marks:
- A name has letters of any script, digits and `_`, and needs a letter, so `#1` and `$5` are plain.
- A mention or a marked name may have single periods and hyphens inside it. A hashtag may not.
- A marker doesn't count after a letter, a digit, `_`, `&`, `=`, a backslash or itself, though it may
  touch a script without spaces. Nor does it count after a slash, if it's joined to an address.
- An address wins every overlap, so the first `@` is plain in `@ann@example.com` and `@example.com`.
- But where a marker begins a mark, what follows it isn't a web address without a scheme unless its
  ending is accepted. So `@a.lee/@b.lee`, `$BRK.B/$SPY` and `#Node.js/#React` have two marks each. After
  `@` that holds even where no mention begins, so `@10.30/@ann` has one.
- An address in its usual form (README.md) has no marks even if the sign before it is a caller's
  marker, so `*a.xyz/#top*` is plain. With `*` as a marker, `*a_b.xyz/#top*` has two marks.
- A caller's marker has to be a punctuation mark or a symbol, and not a bracket or `_`.

Code, with chat formatting on:
- Runs of backticks are paired from left to right. One that doesn't close opens no code, and the search
  goes on after it.
- A line ends only at a line feed or a carriage return.

Labelled links, with chat formatting on:
- Outside code, `[label](address)` is one link if, with the setting off, one web or email link fills the
  round brackets exactly, and the `[` isn't part of another link.
- The label needs a letter or a digit, of any script. An accent or an invisible letter isn't enough.
- It has no line feed, carriage return or backtick. Its round and curly brackets pair up, each kind by
  itself, and it has no other bracket. Those are the ones that can't be markers: `[ ] < > « » ‹ ›`, and
  all that Unicode calls opening or closing punctuation, such as `（`, `「` and `„`.
- It has no control of direction, which is U+202A to U+202E or U+2066 to U+2069.
- Each label is judged alone. It could pass for an address if it has a web or email link in it with the
  setting off, or any of these signs, whatever schemes and endings are accepted:
  - an at sign;
  - a colon that's followed, in the label, by anything but an ASCII space;
  - a period that's followed, in the label, by anything but an ASCII space, an ASCII digit or a period.

How a label that could pass for an address may be shortened:
- It may leave off its address's `http://`, `https://` or `mailto:`, in any case, and may cut off its
  end. The rest matches byte for byte, so it can't leave out its middle. One `…` or `...` may follow,
  even if nothing was cut off, and even with another scheme.
- README.md's proofs say what it has to keep of a host, of an email's fields and of an address with
  another scheme. A label that's cut in its host or mailboxes isn't allowed even if it's innocent, as
  `www.exam…` may be. It may lose a port, or a period that ends the host.
- A field's name is `subject` or `body` in any case, but not with an escape. An empty field is neither.
- A label may stop sooner if it shows no host or mailbox at all, as in `https://…`, `www.…` and `ann@…`,
  unless the address has another scheme. It shows one if, before its dots, anything follows an at sign
  or `://`, or anything but a digit follows a period. It also does if it has a link in it.
- The scheme stays on if the rest would read as another address:
  - if prose wouldn't read the host as one name, as with `_bank.com`, `请访问bank.com` and `bank.com-x`,
    or with a Hebrew or Arabic prefix;
  - if `://` and another host follow the host, and the label shows that `://`. So
    `http://evil.net://bank.com` may have the label `evil.net`, but not `evil.net://bank.com`;
  - if a host or a domain has no period and the label has a link in it, as with `mailto:bank.com@evil`;
  - if anything but a port and a path follows a host that has no period, as in `http://see#bank.xyz`;
  - if anything before the first `?` of a `mailto:` address isn't a mailbox that prose would read whole,
    or has a `%`, as in `mailto:bank.com/@evil.net`. Commas may part the mailboxes.
