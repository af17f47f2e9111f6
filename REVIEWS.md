# Reviews

## 2027-01-07, of ac35516
I tried the library through a caller of my own:
- the ticket's cases, the gaps that README.md and NOTES.md name, and a few hundred odd texts by hand;
- 200,000 messages built from known links amid quotes, brackets and punctuation, with chat formatting
  off and on. All came out right;
- 586,000 shortened labels, with Node's URL parser to say where the accepted ones lead. None of the
  `http`, `https` or `ftp` links led to another host than its label's. The `mailto:` ones showed bug 1;
- 15,000 repeated patterns of 150,000 characters, and a host with a million accents. None panicked or
  took over 0.2 s.

Below, the schemes are `http`, `https` and `mailto`, and the endings are `com`, `org` and `net`. Chat
formatting is on wherever there's a label.

### Bugs, worst first
1. **A shortened label can hide an email's recipient.**
   - Input: `[ann@bank.com?cc=bob@bank.com](mailto:ann@bank.com?cc=bob@bank.com?,eve@evil.net)`. So too
     `[mailto:?to=ann@bank.com](mailto:?to=ann@bank.com?,eve@evil.net)`.
   - Right: no labelled link, as when the second `?` is left out. Rule 9 forbids another mailbox, and
     NOTES.md has a label keep the whole of each `to`, `cc` and `bcc` field. Node reads this `cc` as
     `bob@bank.com?,eve@evil.net`, and Python's mail parser finds `eve@evil.net` in that.
   - Got: one labelled email link, whose label doesn't show `eve@evil.net`. README.md called this rule
     proved, but the claim allows this answer.
   - The reverse happens too. `[ann@a.com](mailto:ann@a.com?subject=Ready?%20Go)` loses only a subject,
     so it should be a labelled link, but it's read as raw brackets and two links.
2. **A shortened `sip:` or `ssh://` label can show one host and lead to another.**
   - Input, with those schemes accepted: `[ssh://bank.com](ssh://bank.com/@evil.net)` and
     `[sip:bank.com](sip:bank.com?@evil.net)`.
   - Right: no labelled link, by rule 9, as when the `/` or the `?` is left out. OpenSSH's `ssh -G` reads
     the first as the user `bank.com/` at the host `evil.net`, though a browser's parser reads the host
     `bank.com`. It does the same with `?` or `#` in place of the `/`. By SIP's grammar (RFC 3261, 25.1),
     the second is the user `bank.com?` at `evil.net`. I had no SIP client to try.
   - Got: one labelled link each, which shows just `ssh://bank.com` or `sip:bank.com`.
3. **A quoted link swallows its closing quote if Korean or Chinese follows.**
   - Input: `자세한 내용은 ‘https://example.com/docs’를 참고하세요.`, which is ordinary Korean, and the same
     with `'` for both quotes. So too `请打开‘https://example.com/docs’然后联系@ann`.
   - Right: the link `https://example.com/docs`, and in the last the mention `@ann`. Rule 3 says that a
     link never swallows the quote that follows it, and NOTES.md that one right after a single quote
     ends at the closing one. It's the quote that touches the path here, and not the prose.
   - Got: the links `https://example.com/docs’를` and `https://example.com/docs’然后联系@ann`, which lead
     to other pages, and no mention.
4. **A `mailto:` link's domain takes in the prose that touches it.**
   - Input: `mailto:ann@example.comまでご連絡ください`.
   - Right: the link `mailto:ann@example.com`. NOTES.md says that a host ends where such a script meets
     ASCII, and it does without the `mailto:`.
   - Got: all of the text is one link, to a domain that doesn't exist. The link also runs on in
     `mailto:ann@example.com's inbox` and `mailto:ann@example.com,@bob`, which loses its mention.
5. **An email address is lost if a quoted word begins it.** This one is rare.
   - Input: `'ann'+bob@example.com`, or with `-` or `.` for the `+`.
   - Right: an email link, with or without the `ann'+`. README.md called this a usual form, which is
     proved to be a link.
   - Got: a plain `'ann'+bob@`, and a web link to `https://example.com`.

### Gaps that could hurt a user, for the owner to decide
I saw each of these, and the documents name or allow it.
- A label may cut off any mail field but `to`, `cc` and `bcc`. So `[ann@bank.com](mailto:ann@bank.com?X)`
  is accepted where X is `reply-to=eve@evil.net`, `Resent-To=eve@evil.net`, `attach=/etc/passwd` or
  `subject=a%0Abcc:eve@evil.net`. The harm depends on the mail program.
- `[bank。com](https://evil.net)`, `[https：//bank．com](https://evil.net)` and
  `[ann＠bank．com](mailto:eve@evil.net)` are labelled links. `。` and `．` don't only look like periods:
  a browser reads them as periods.
- A label that's an IP address may lead anywhere, as in `[192.168.1.1/admin](http://evil.net/a)` and
  `[10.0.0.1](http://10.0.0.12/a)`. So may a phone number, as in `[tel:555](tel:5550100)`.
- `[bank.](evil.net)[com](evil.net)` reads as `bank.com`. A U+202E just before the `[` is allowed too,
  and reverses the label in `[evil.net/moc.knab…](https://evil.net/moc.knab/x)`.
- A link can lead to part of a name, which someone else may own. `www.24時間.com` leads to `時間.com`,
  `exam` + a soft hyphen + `ple.com` to `ple.com`, and `bounce+ann=a.com@b.com` to `a.com@b.com`.
- Some addresses still have a mark in them, as `localhost/#top` and `a.jp/東京（都）#概要` do.
