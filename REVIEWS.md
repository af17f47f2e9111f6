# Reviews
Each review describes the commit that it names. Bugs 1, 2, 3, 6, 7 and 10 have since been fixed, and a
label can no longer cut off a mail field other than `subject` or `body`, or part of another scheme's
address. Bugs 4, 5, 8, 9, 11 and 12 still stand.

## 2027-01-07, of ac35516
I tried the library through a caller of my own:
- the ticket's cases, the gaps that README.md and NOTES.md name, and a few hundred odd texts by hand;
- 200,000 messages built from known links amid quotes, brackets and punctuation, with chat formatting
  off and on. All came out right;
- 586,000 shortened labels, with Node's URL parser to say where the accepted ones lead. None of the
  `http`, `https` or `ftp` links led to another host than its label's. The `mailto:` ones showed bug 1;
- 15,000 repeated patterns of 150,000 characters, and a host with a million accents. None panicked or
  took over 0.2 s.

Below, the schemes are `http`, `https` and `mailto`, and the endings are `com`, `org` and `net`. Chat
formatting is on wherever there's a label.

### Bugs, worst first
1. **A shortened label can hide an email's recipient.**
   - Input: `[ann@bank.com?cc=bob@bank.com](mailto:ann@bank.com?cc=bob@bank.com?,eve@evil.net)`. So too
     `[mailto:?to=ann@bank.com](mailto:?to=ann@bank.com?,eve@evil.net)`.
   - Right: no labelled link, as when the second `?` is left out. Rule 9 forbids another mailbox, and
     NOTES.md has a label keep the whole of each `to`, `cc` and `bcc` field. Node reads this `cc` as
     `bob@bank.com?,eve@evil.net`, and Python's mail parser finds `eve@evil.net` in that.
   - Got: one labelled email link, whose label doesn't show `eve@evil.net`. README.md called this rule
     proved, but the claim allows this answer.
   - The reverse happens too. `[ann@a.com](mailto:ann@a.com?subject=Ready?%20Go)` loses only a subject,
     so it should be a labelled link, but it's read as raw brackets and two links.
2. **A shortened `sip:` or `ssh://` label can show one host and lead to another.**
   - Input, with those schemes accepted: `[ssh://bank.com](ssh://bank.com/@evil.net)` and
     `[sip:bank.com](sip:bank.com?@evil.net)`.
   - Right: no labelled link, by rule 9, as when the `/` or the `?` is left out. OpenSSH's `ssh -G` reads
     the first as the user `bank.com/` at the host `evil.net`, though a browser's parser reads the host
     `bank.com`. It does the same with `?` or `#` in place of the `/`. By SIP's grammar (RFC 3261, 25.1),
     the second is the user `bank.com?` at `evil.net`. I had no SIP client to try.
   - Got: one labelled link each, which shows just `ssh://bank.com` or `sip:bank.com`.
3. **A quoted link swallows its closing quote if Korean or Chinese follows.**
   - Input: `자세한 내용은 ‘https://example.com/docs’를 참고하세요.`, which is ordinary Korean, and the same
     with `'` for both quotes. So too `请打开‘https://example.com/docs’然后联系@ann`.
   - Right: the link `https://example.com/docs`, and in the last the mention `@ann`. Rule 3 says that a
     link never swallows the quote that follows it, and NOTES.md that one right after a single quote
     ends at the closing one. It's the quote that touches the path here, and not the prose.
   - Got: the links `https://example.com/docs’를` and `https://example.com/docs’然后联系@ann`, which lead
     to other pages, and no mention.
4. **A `mailto:` link's domain takes in the prose that touches it.**
   - Input: `mailto:ann@example.comまでご連絡ください`.
   - Right: the link `mailto:ann@example.com`. NOTES.md says that a host ends where such a script meets
     ASCII, and it does without the `mailto:`.
   - Got: all of the text is one link, to a domain that doesn't exist. The link also runs on in
     `mailto:ann@example.com's inbox` and `mailto:ann@example.com,@bob`, which loses its mention.
5. **An email address is lost if a quoted word begins it.** This one is rare.
   - Input: `'ann'+bob@example.com`, or with `-` or `.` for the `+`.
   - Right: an email link, with or without the `ann'+`. README.md called this a usual form, which is
     proved to be a link.
   - Got: a plain `'ann'+bob@`, and a web link to `https://example.com`.

### Gaps that could hurt a user, for the owner to decide
I saw each of these, and the documents name or allow it.
- A label may cut off any mail field but `to`, `cc` and `bcc`. So `[ann@bank.com](mailto:ann@bank.com?X)`
  is accepted where X is `reply-to=eve@evil.net`, `Resent-To=eve@evil.net`, `attach=/etc/passwd` or
  `subject=a%0Abcc:eve@evil.net`. The harm depends on the mail program.
- `[bank。com](https://evil.net)`, `[https：//bank．com](https://evil.net)` and
  `[ann＠bank．com](mailto:eve@evil.net)` are labelled links. `。` and `．` don't only look like periods:
  a browser reads them as periods.
- A label that's an IP address may lead anywhere, as in `[192.168.1.1/admin](http://evil.net/a)` and
  `[10.0.0.1](http://10.0.0.12/a)`. So may a phone number, as in `[tel:555](tel:5550100)`.
- `[bank.](evil.net)[com](evil.net)` reads as `bank.com`. A U+202E just before the `[` is allowed too,
  and reverses the label in `[evil.net/moc.knab…](https://evil.net/moc.knab/x)`.
- A link can lead to part of a name, which someone else may own. `www.24時間.com` leads to `時間.com`,
  `exam` + a soft hyphen + `ple.com` to `ple.com`, and `bounce+ann=a.com@b.com` to `a.com@b.com`.
- Some addresses still have a mark in them, as `localhost/#top` and `a.jp/東京（都）#概要` do.

## 2027-01-07, a second look, of 65f5f99
The code is as it was for the review above, so its five bugs stand. I looked where it didn't, through a
caller of my own and with the same schemes and endings:
- prose in other languages by hand, each emoji and each character of a script without spaces beside an
  address, and each character outside ASCII inside a host, with Node's URL parser to read the links;
- 78,000 real lines with addresses, from programs' documents and translations. I sampled the answers
  that looked odd, and they showed no bug;
- 400,000 random texts, with one thing changed at a time: the markers, schemes or endings, the case, how
  accents are encoded, and what's around the text. That showed bug 12;
- 31,000 texts of 120,000 characters, each of two repeated patterns, and 8.7 MB with 10,000 endings.
  None panicked, the patterns took at most 11 ms, and the large text 0.8 s;
- README.md's example from a project that adds the package, and the demo on odd bytes. Both were right.

### Bugs, worst first
They're numbered on from those above. None needs chat formatting.

6. **A Hebrew or Arabic prefix becomes part of the address.**
   - Input: `כתבו ל-ann@example.com היום` ("write to … today") and `היכנסו ל-www.example.com היום`. That's
     the usual way to put "to" before a Latin word: U+05DC and a hyphen. So too Arabic's "and", U+0648,
     which touches its word, as in `ann@example.com وbob@example.com` and `example.com وexample.org`.
   - Right: links to `ann@example.com`, `www.example.com`, `bob@example.com` and `example.org`. The prefix
     is prose, and a host's label can't begin with a right-to-left letter and go on in Latin ones.
   - Got: `mailto:%D7%9C-ann@example.com` and `mailto:%D9%88bob@example.com`, which are other mailboxes.
     Each web link has the prefix in its host, and Node refuses it as an invalid URL.
7. **Japanese prose becomes part of an address if it ends with a separate voicing mark, or with `ｰ`.**
   - Input: `あとでexample.comを見て`, `あとでann@example.comに送って` and `あとで@ann`, with `で` written as
     U+3066 U+3099, as it is in decomposed text (NFD). So too the half-width `ｻｰﾊﾞｰexample.com` and
     `ﾕｰｻﾞｰ@ann`, and any word that ends with U+309A, U+FF9E or U+FF9F.
   - Right: `example.com`, `ann@example.com` and `@ann`, as with the composed `で` and the full-width `ー`.
     NOTES.md ends a host or a mailbox's name where such a script meets ASCII, and lets a marker touch it.
   - Got: links to `xn--example-s33fzlja.com` and `xn--example-2u4flitpb.com`, as Node reads them, which
     anyone could own. The email link has `あとで` in its mailbox, and neither mention is found.
8. **A dash after a port takes the port out of the link.**
   - Input: `Try http://localhost:3000--it works`. So too `example.com:8443--it`, and one hyphen, as in
     `https://example.com:8443-style`.
   - Right: the link `http://localhost:3000`. By NOTES.md an address without a path ends with its host or
     port, and `https://example.com--it` does end at its dash.
   - Got: the link `http://localhost`, which leads to port 80, and a plain `:3000--it works`.
9. **A host takes in Chinese or Japanese prose after `-` or `_`.**
   - Input: `https://example.com-官网`, and the emphasis in `_https://example.com_を見て`,
     `_example.com_を見て` and `_ann@example.com_まで`.
   - Right: each link ends at `.com`, as in `example.com-官网` and `_example.com_ を見て`. NOTES.md ends a
     host where such a script meets ASCII.
   - Got: the first two lead to `example.xn--com--tg9g424p` and `example.xn--com_-3b4c3j9708c`, as Node
     reads them. The last two have no link.
10. **A link swallows its closing quote if `’` also opened the quotation,** as in Finnish and Swedish.
    - Input: `Katso ’https://example.com/docs’-sivua`.
    - Right: the link `https://example.com/docs`, as when `'` or `‘` opens it. Rule 3 says so, and so does
      NOTES.md of a link right after a single quote. Unlike in bug 3, no letter follows the closing quote.
    - Got: the link `https://example.com/docs’-sivua`.
11. **A link or a mark takes in the first character of `ℹ️`, or of a keycap such as `2️⃣`.**
    - Input: `https://example.comℹ️`, `https://example.com/a2️⃣`, `example.com2️⃣` and `@ann1️⃣`.
    - Right: `https://example.com`, `https://example.com/a`, `example.com` and `@ann`. NOTES.md says that a
      link stops at an emoji.
    - Got: a link that Node reads as `example.comi`, a link to `/a2`, no link, and the mention `@ann1`. The
      first, second and fourth cut the emoji in two.
12. **An address is lost if a sign joins it to one that has a scheme.** This one is rare.
    - Input: `example.com&https://example.org`, or with `+` or `-` for the `&`. So too
      `ann@example.com.https://example.org`.
    - Right: two links, as in `example.com&example.org`.
    - Got: `example.com` is plain, and the text with the email address has no link at all.

### Gaps that could hurt a user, for the owner to decide
I saw each of these. The documents allow it, or the text could fairly be read either way.
- A price, a score or a time counts as a refused address, and hides the links and marks that touch it.
  `$9.99/mo(https://example.com/pricing)`, `评分4.5/5详见https://example.com` and `Ready at 10:30?@ann` are
  all plain.
- A mention with a period is read as an email address after a script without spaces, or after `+` or `-`.
  `请联系@ann.lee` and `@ann+@bob.lee` have no mention, and `关注@ann.com` is an email link.
- Prose can join a name, so that a click goes to another host or mailbox. Each of `site--example.com`,
  `감사합니다.example.com`, `https://example.com.감사합니다` and the Hungarian `https://example.com-on` is one
  link, and Python's `u'ann@example.com'` writes to `u'ann`.
- A path keeps a sentence's period before a footnote or the end of emphasis, as in
  `https://example.com/docs.[1]` and `_See https://example.com/docs._`. It also runs across the cells of
  `|https://example.com/a|ann@example.com|`.
- Git's `git@github.com:ann/repo.git` has an email link.
- With a scheme that wraps another address, a label may be cut in that address's host. With its scheme
  accepted, `[microsoft-edge:?url=https://bank.com](microsoft-edge:?url=https://bank.com.evil.net)` is a
  labelled link. I had no such program to try it in.
- README.md says that a label can't have a line break, but it may have U+000B, U+000C, U+0085, U+2028 or
  U+2029. NOTES.md only rules out a line feed and a carriage return.
