# Notes

## Open questions about the spec

- **Is a delegation without glue "broken", when the zone that it leads to wasn't supplied?** A name
  server whose name is inside the zone that it serves needs an address in the parent zone. The
  missing line belongs in a supplied file, so it's reported as a fault of that file.
- **Is `MX 10 192.0.2.1.` a target outside the supplied zones?** It's taken as an address that was
  written where a name must go, and is an error.
- **Does a name "exist in its own right" if only names below it have records?** Yes, as in RFC 4592.
  A record for `_dmarc.shop` stops `*` from answering for `shop`.

## Rules that must always hold

1. Changing the letter case of a name never changes what I'm told.
2. A wildcard never answers for a name that exists in its own right.
3. A target outside the zones that I supplied is called unverified, and never broken.
4. Aliases or sender lists that go round in a circle are reported, and never hang the checker.
   Nothing else is called a loop.
5. Every finding gives me the line, and the symptom that the customer would notice.
6. A line that the checker can't read is reported, and never passed over in silence.
