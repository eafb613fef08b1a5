# Notes

## Rules that must always hold

1. Changing the letter case of a name never changes what I'm told.
2. A wildcard never answers for a name that exists in its own right.
3. A target outside the zones that I supplied is called unverified, and never broken. It never
   counts toward a limit on empty lookups.
4. Aliases or sender lists that go round in a circle are reported, and never hang the checker.
   Nothing else is called a loop.
5. Every finding gives me the line, and the symptom that the customer would notice.
6. A line that the checker can't read is reported, and never passed over in silence.
7. `compare` tells me of every compared name whose answers are known to differ, for IPv4 or IPv6,
   and never calls an answer changed when it's only written differently.
8. Hiding unverified findings never hides an error or a warning, and never changes the totals or the
   exit code.

## Other rules

### Reading files

- A line ends with LF, CR LF or a lone CR, even inside quotes. CR CR LF is one line end.
- `$ORIGIN .` doesn't name the zone, unless an SOA record has the root as its name.
- Two files for the same zone are refused.
- Only the case of A to Z is ignored, as in DNS. Other bytes are shown as `\DDD`, and international
  names have to be written in their `xn--` form. Where a finding or a trace quotes the file, it
  keeps the file's capitals.
- Values are read for A, AAAA, CNAME, DNAME, ALIAS, ANAME, NS, MX, SRV, PTR, SOA, TXT and SPF. Other
  known types only need to have one. An unknown type, or a class other than IN, is an error.
- An indented line that begins with one of those other types, and goes on with a whole A, AAAA or
  CNAME record, is an error and counts as a record of an unknown type. That's so even if it could be
  a record of the first type, as ` HINFO CNAME x` could.
- `$INCLUDE` and `$GENERATE` aren't followed. In a zone that has one, an unclosed `(` or an
  unreadable directive other than `$TTL`, a name that's missing or that a wildcard would answer for
  is unverified.
- A record whose value can't be read, or is in `\#` form, still makes its name exist. An answer that
  depends on it is unverified. But one of an unknown type is never taken for a delegation, a DNAME
  record or glue.
- A second SOA record at the zone's top is harmless if it has the first one's names and numbers,
  however they're spelled. One that can't be read is only reported as that.

### Names and targets

- A name is answered by the closest supplied zone, even if its parent doesn't delegate to it.
- A name exists in its own right even if only names below it have records, as in RFC 4592. A record
  for `_dmarc.shop` stops `*` from answering for `shop`.
- Names with a part that begins with `_` aren't expected to have an address. Nor are the hashed
  names of NSEC3 records, which may also sit below a DNAME record at the zone's top. An alias in a
  reverse zone is fine if it leads to a PTR record.
- The targets of records that are never served, and the names in an SOA record, aren't followed.
- A name server whose name is inside the zone that it serves needs an address in the parent zone. If
  that's missing, it's a fault of the parent's file, even if the delegated zone wasn't supplied.
- ALIAS and ANAME are followed for addresses only, and may sit beside other records. Each whose
  target differs from that of the name's first, of either type, is an error. Lookups use the first
  ALIAS record, or if there's none, the first ANAME.
- A chain of more than 10 aliases gets a warning. One that hasn't ended after 32 is an error
  wherever it leads, even if only IPv4 or only IPv6 meets it. A loop that long is reported as such a
  chain.
- A DNAME record isn't blamed if its target's own alias is broken, since the names below don't use it.

### Forgotten dots

- After a forgotten dot in `$ORIGIN` or the SOA record's own name, the file is read as it was meant.
- A target is blamed on a forgotten dot if, with the dot, it would be in a supplied zone or end in a
  common or two-letter top-level domain, and nothing was meant for the longer name. That's so if the
  longer name doesn't exist, or rests on other forgotten dots: it exists only through records whose
  own names get `missing-dot`, or only such a wildcard, DNAME record or delegation answers for it. An
  indented record counts with the name above it.
  - If the target fails now, it's an error. If a wildcard or an unread line may give the longer name
    what the record needs, it's only an error if the name that was meant is in a supplied zone, and is
    otherwise a warning. Either way it replaces the target's other findings, but for a loop or an
    endless chain.
  - If other forgotten dots make the target work or leave it unverified, even by leading it outside
    the supplied zones, it gets the warning `likely-missing-dot`. That only replaces `wildcard-target`,
    so an unverified finding stays.
  - The names in an SOA record are judged in the same way, but only ever get a warning.

### Mail

- A mail server isn't called private if its ALIAS or ANAME may give it a public address of the other
  family. Shared (100.64.0.0/10), documentation and reserved addresses don't count as private.
- Two TXT records are two records if their text differs only in case, or is split into different
  strings, as in DNS. So two such sender lists or DMARC policies at one name are an error, even if
  only the case of a name in them differs. An exact copy isn't.
- A sender list is judged for a sender that matches none of its terms. A list outside the supplied
  zones counts as one lookup.
- An `a`, `mx` or `exists` term is empty if its lookup ends at a name that doesn't exist or lacks the
  records asked for. Empty terms are counted as lookups are, through includes and redirects. A list
  with more than two gets one error beside their warnings, unless it's broken or over 10 lookups.
- An `mx` term that finds more than 10 different servers breaks its list, and those that include it.
  A server counts wherever its name is, but `.` and a record that can't be read don't.
- Just `include`, `a`, `mx`, `ptr`, `exists`, `ip4` and `ip6` get a warning if `=` follows them, even
  after `all`. Such a term isn't followed.
- Each `ip4` or `ip6` term that ends in `/0` gets a warning, if it has no qualifier but `+` and comes
  before any `all`.
- A TXT record is taken for a DKIM record if it begins with `v=DKIM1`, or if its name is below
  `_domainkey` and doesn't begin with `_`. It needs a `p=` tag, which is empty if the key was withdrawn.
- At a name whose first part is `_dmarc`, a text is judged as a policy if it begins with `v=DMARC`, or
  contains `DMARC1` or a `p=` tag, in any case. It gets one error at most, for the first of these: its
  first tag, its `p=`, any `sp=` whose value `p=` couldn't have, or a different policy before it.

### The report

- Findings are listed by severity, then by file and line. In `compare`, OLD counts as the first file.
  On one line, the findings of `check` come first, and the changes go by name as text, then in the
  order that the name's questions are asked.
- A finding about a whole zone is on line 1. One about a name is on its first record's line, or if it
  has none, on that of the first below it.
- A change is on the line of the first record that `trace` lists only after it, or else only before
  it, or else on line 1 of NEW. Records match by name, type and value, however they're spelled.
- Before and After give the values, sorted as text, and the wildcard that holds them, if one does.
  A sender list is shown in lower case, and a `"` or `\` in a text as `\DDD`. With no values, they
  give the reason as `trace` does, or a delegation's servers.

### Comparing

- In deciding whether a name is just an NSEC3 record's hashed name, its records in every supplied zone
  count, and so does one of an unknown type.
- A reverse name is asked for PTR, TXT, SRV and NS, in that order. Any other name with a part that
  begins with `_` is asked for TXT, SRV, NS and PTR. Only the remaining names are asked less for being
  a CNAME of a zone's top, which goes by the name's first CNAME in the closest supplied zone.
- A name is asked for A and then AAAA, in place of its address, if its lookup ends on either side at an
  ALIAS or ANAME beside just one of them, even if one of those records wasn't read. So it is if both
  sides have an A or AAAA record that wasn't read, and the other family is known to differ.
- Two lookups leave the supplied zones at the same name if their aliases end at it. Two names below
  one delegation aren't the same.
- If only some of an answer's records, or of a delegation's, could be read, it depends on unread
  lines. But values that were read still show a loss, a gain or a value that the other side lacks.
  An `$INCLUDE` line or a record of an unknown type isn't taken to add to an answer.
- A name's unverified questions share one finding, about the first that differs. It's `lost-answer`
  if that lookup left the supplied zones before, and now the name has no address of either family (or
  no answer at all, if it isn't asked for an address).
- An error or warning of `check` is new unless OLD has its code for the same name and, if it's about
  a target, for the same target.
  - The name is that of the record on its line, or the name or zone that the finding is about. A line
    with no name, such as a bad directive, goes by the finding's words.
  - The target is the name that a record points to or a sender list looks up, however it's spelled,
    and not where its aliases lead. Priorities, and the type of the record or term, don't count. The
    names in an SOA record aren't targets, and nor is a value that can't be read, such as an address
    or a URL in place of a name.
