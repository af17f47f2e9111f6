# Notes

## Open questions about the spec
- Do the accepted endings also limit an address that has a scheme? We say no, so that
  `http://localhost:3000` is a link. They limit `example.com` and `ann@example.com`.
- Is an address whose scheme or ending isn't accepted still an address? We say yes. It stays plain,
  and nothing is reported inside it, so `ftp://example.com/#top` has no hashtag.
- What about a bracket that opens in an address and never closes? We end the link before it.
- Is `@ann@example.com` or `@example.com` a mention? We let the address win, as in every overlap, and
  leave the first `@` plain.

## Rules that must always hold
1. The pieces, joined in order, are exactly my text. None overlaps another, and each one's offsets
   say where it is.
2. A closing bracket is part of a link only if it opened inside that link.
3. A link never swallows the period, comma or quote that follows it.
4. A mention or hashtag is never reported inside a web or email address.
5. Nothing becomes a web or email link unless I accepted its scheme or its ending.
6. No message can crash or hang my viewer, however it's written.
