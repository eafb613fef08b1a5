# whydns

whydns finds out why a domain's website or mail doesn't work. It's for support staff who have a
customer's zone files, which list the records that say where the website and the mail live. It follows
names through aliases, wildcards and delegations, and gives the line of each problem and the symptom
that the customer would notice. It reads only the files that you name, and never uses the network.

## Checking a domain

`stet build` writes the program to tmp/main. Its main command is `check`. Give it every zone that you
have for the customer, since a name outside them can only be reported as unverified.

    $ tmp/main check examples/*.zone
    examples/bakery.example.zone:8: error: mail.bakery.example has no final dot, so it means mail.bakery.example.bakery.example [missing-dot]
      Symptom: Mail to bakery.example goes to the wildcard's server, which may refuse it.
      To do:   Write "mail.bakery.example." with its final dot, or add the longer name if it was meant.
    ...
    6 errors, 1 warning, 1 unverified.

An **error** can't work, a **warning** probably isn't what the customer meant, and what's
**unverified** can't be judged from the supplied files. A report with no findings doesn't show that
all is well, so read the [limits](#limits) too.

`check --hide-unverified` leaves the unverified findings out of the report. The option may also follow
the files. The totals still count those findings, the exit code is the same, and a line before the
totals says how many were hidden, if any were.

    $ tmp/main check --hide-unverified examples/*.zone
    ...
    1 unverified finding not shown.
    6 errors, 1 warning, 1 unverified.

If a hidden finding is about a line that wasn't read, such as `$INCLUDE`, that line is listed on
standard error. `trace` and `compare` refuse the option.

## Tracing a name, and comparing two versions

`trace` shows how one name resolves. It looks for an address, unless you add `--type MX` or another.

    $ tmp/main trace order.bakery.example examples/*.zone
    order.bakery.example -> cart.shop.bakery.example -> shop.bakery.example
      examples/bakery.example.zone:17: order.bakery.example CNAME cart.shop
      examples/bakery.example.zone:20: shop.bakery.example NS ns1.hosting.example.
      examples/shop.bakery.example.zone:7: cart.shop.bakery.example CNAME @
      examples/shop.bakery.example.zone:6: shop.bakery.example A 192.0.2.30
    Found: shop.bakery.example has its own address.

On standard error, `trace` lists any line that it couldn't read, and any `$ORIGIN` line or SOA record
that it read as if a forgotten dot were there.

`compare OLD NEW` shows what a change to a zone does. Name any other zones after those two, and they
apply on both sides. Here a record was deleted, and the wildcard now answers in its place.

    $ tmp/main compare examples/bakery.example.zone examples/changed/bakery.example.zone
    examples/changed/bakery.example.zone:10: warning: the address of mail.bakery.example changed [changed-answer]
      Before:  192.0.2.25
      After:   192.0.2.10 (from *.bakery.example)
      Symptom: Visitors to mail.bakery.example may reach a different server.
      To do:   Make sure that this was meant.

    Compared bakery.example (14 records in examples/bakery.example.zone, 13 in examples/changed/bakery.example.zone).
    0 errors, 1 warning, 0 unverified.

## Files and exit codes

Each file holds one zone, in the usual BIND format. The zone's name comes from its `$ORIGIN` line or
SOA record. To name it yourself, pass `--origin example.com`, once for each file.

Otherwise it's guessed from the file's name. A leading `db.` is taken off, and then the endings
`.zone`, `.db`, `.txt`, `.hosts`, `.dns` and `.bak`, as many as there are. What's left names the zone
if it has just letters, digits, hyphens, underscores and dots, has two parts or more, and ends in a
common or two-letter top-level domain. If not, the file is refused until you pass `--origin`.

The guess can be wrong: `example.com.bk` and `old-example.com.txt` aren't taken for example.com,
so its broken targets are only unverified. The last lines of `check` say which zones were checked.

The exit code is 1 if there's an error or the traced name is broken, 2 if the files or the options
can't be used, 3 if the output couldn't be written (141 for a closed pipe), and otherwise 0.

## What `check` looks for

| About | Errors | Warnings |
|-|-|-|
| Final dots | forgotten in a target, a record's name or `$ORIGIN` | probably forgotten, or in a target that only works because others were forgotten too |
| Aliases | loops, an alias beside other records, two aliases for one name (ALIAS and ANAME too) | long chains, a server whose name is an alias |
| Addresses | a target that doesn't exist, a server with no address, an IP address or URL in place of a name | an alias of a name that only has other records, www works but the bare name doesn't |
| Wildcards | | a name that a wildcard skips, a target or a sender list's term that only a wildcard answers for, a `*` that isn't a wildcard |
| Delegations | every name server is inside the delegated zone, and the parent gives none an address | missing or stale glue, parent and child disagree, records that are never served |
| Sender lists (SPF) | lists that include each other, including a missing or broken list, two lists, bad syntax, over 10 lookups, over 2 that find nothing, `mx` with over 10 servers | `+all`, a network of `/0`, terms that never match, `include=` in place of `include:` |
| Other mail settings | "no mail" beside a mail server, a bad DMARC policy, a DKIM record with no key | a mail server with only private addresses, a DMARC policy at the zone's top in place of `_dmarc` |
| The file | unreadable lines, records outside the zone, a second SOA | no SOA or NS record |

## What `compare` looks for

It takes every name that exists in a supplied zone on either side, and looks it up on both as `trace`
does, for address, MX, TXT, SRV, NS and PTR. An answer that's lost is an error, and one that's changed
or gained is a warning. If a lookup leaves the supplied zones or depends on an unread line, a change
is unverified, unless the name led outside before and has now stopped working. Where an ALIAS or ANAME
supplies just one of IPv4 and IPv6, the two are compared apart.

It also prints the errors and warnings of `check` that are new with NEW, and lists every file's
unread lines on standard error. To see the problems that OLD had too, run `check`.

These differences don't count as changes:
- Order, TTLs, copies and spelling don't count, and nor do the aliases or wildcards on the way to an
  answer. A text's strings are joined, and its case counts except in a sender list.
- A missing name, a missing record and endless aliases all count as having no answer.
- Reverse names, and names with a part that begins with `_`, aren't asked for an address or MX.
- A name such as `www` that's a CNAME of a supplied zone's top is only asked for an address, and for the
  types that it has records of on either side.
- Nobody looks up the hashed names of NSEC3 records. So a name is left out if, on each side where it
  exists, it has an NSEC3 record and no other records but RRSIG.

## Limits

These are the known bugs and gaps. In each list, those that you're likeliest to meet come first.

**`check` misses some problems.**
- A DMARC policy at the wrong name is only found at the zone's top, so one at `dmarc` passes. A bad
  policy passes if an alias or a wildcard answers for `_dmarc`. Only the first tag, `p=` and `sp=` are
  judged, so a `rua=` with no `mailto:` passes.
- A line that has lost its indent, such as `IN MX 10 mail` at the margin, is read as a record for the
  name `in`. An indent that begins with a no-break space does the like.
- A sender list passes with `a/0`, `mx/0`, two `exp=` terms or a length such as `/024` or `/00`. One
  that begins `spf1` or `v=sfp1` isn't noticed.
- Most types' values aren't read (NOTES.md lists those that are), so `@ CAA nonsense` passes, and the
  targets of HTTPS and SVCB records aren't followed, even into a loop.
- Some names that a wildcard skips get no warning. They include one with just an AAAA record beside
  `* A`, any host beside a wildcard's sender list, and one that misses the MX records behind `* CNAME`.
- A reverse name's alias passes if it leads to a host that has an address and no PTR record.
- A bare name with no address passes if `www` is a zone of its own.
- A name that's indented by mistake and spelled like a type may pass. ` cert IN A 192.0.2.2` is an
  error, but ` cert IN MX 10 mail` passes as a CERT record, and ` txt IN A 192.0.2.2` as a TXT record.
  An indented `$ORIGIN` or `$TTL` is obeyed.
- A mistyped target passes if a DNAME record takes it to a wildcard.
- Two delegations pass if each one's servers can only be found through the other.

**`check` makes some problems look milder than they are.**
- In a zone with an `$INCLUDE` line, a missing target is only unverified, so `--hide-unverified` hides it.
- A missing space or a comma in a sender list, as in `include:a.net,include:b.net`, can pass for an
  outside name, and is then only unverified. So is bad syntax in a term that has a `%`.
- A wildcard can turn an error into a warning. That happens to a DKIM alias's forgotten dot beside
  `* A`, and to a mistyped alias beside `* TXT`.
- A forgotten dot isn't named if a DNAME record or a delegation takes the longer name, and the advice
  may then be to use that name.
- A chain of exactly 33 aliases only gets a warning, though `trace` calls it broken.

**`check` gives some findings that are wrong.**
- An old Sender ID record, `v=spf2.0/pra ...`, is an error even beside a sound sender list. Following
  the advice would give the name two lists.
- A mail server is called an alias if its ALIAS record leads to a CNAME.
- A working DMARC policy at a zone's top is called misplaced, even if `_dmarc` is that zone or is an
  alias of it. Following the advice would break it.
- A reverse zone, or one such as `_domainkey`, is told to add addresses if it has a wildcard alias.
- A parent and a child that agree are said not to if the child gives its server's address by an ALIAS,
  or writes that address or its NS record in `\#` form.
- A broken PTR record that lists a service is given the symptom of a reverse name.
- Rare types that some servers know, such as RESINFO, are errors. So is a relative target that looks
  like an address, as in `1.0.0.0 DNAME 2.0.0.0` in an IPv6 reverse zone.

**`compare` misses some changes, or shows them poorly.**
- Other types of record aren't compared, such as SOA, CAA, HTTPS, TLSA, DS and the rest of DNSSEC. Nor
  is anything outside the supplied zones.
- An `$INCLUDE` line turns losses into unverified changes. So does a record of a numbered type, such as
  TYPE65534, for its own name.
- Two answers that both depend on unread lines aren't compared, so a changed A record is missed if both
  sides have a bad one beside it. That doesn't hide a change to the AAAA records, or the other way round.
- Glue isn't compared, and nor are a parent's NS records for a zone that you supplied. So a delegation
  can move in silence, and deleting one is only a warning if its zone is supplied.
- An address or URL in place of a name isn't a target, so an old one hides a new one at the same name.
  Run `check` on NEW too.
- Mail can be lost in silence if a name becomes, or stops being, a CNAME of a zone's top. A mail server
  whose name begins with `_` can move in silence too.
- Names that exist on neither side aren't compared. A wildcard is compared under its own name, but a
  DNAME record can be changed or deleted in silence unless a name exists below it or leads through it.
- Before and After can read the same when an alias moves between two names below one delegation.

**Very large zones are slow.** A zone of a million records takes about 4 seconds and 750 MB. Long names
cost far more: an IPv6 reverse zone of 50,000 scattered addresses takes about 20 seconds and 1.3 GB.
`compare` takes about six times as long as `check`, and two to three times the memory. It reads an
answer again for each name that leads to it, so 10,000 aliases of a name with 10,000 addresses take
about 10 seconds.

## What's proved, and what's tested

What's proved holds for every input, and `stet prove` checks it. What's tested was tried on examples
and on generated zones, by `stet test --scripts`. The numbers below are those of the rules in NOTES.md.

These gaps apply to every rule:
- The text at both ends is only tested. That covers splitting a file into entries, reading names,
  values and a sender list's terms, and wording the findings. So is printing them, apart from rule 8.
- Deciding that a zone has lines that could define any name, such as `$INCLUDE`, is only tested. In
  such a zone, a missing name is unverified and not an error.
- A record's target is the name in a CNAME, DNAME, ALIAS, ANAME, NS, MX, SRV or PTR record, other
  than the `.` that means "no service". `check` looks up its address, so the proofs don't say whether
  an alias leads to the PTR or TXT record that it's there for.
- The proofs don't rule out a crash. They also share a few small helpers with the code, which are
  only tested. Those give a name's ancestors and children, whether a name is delegated, which types
  answer a question, how a sender list begins, and each kind of finding's severity.

1. **Letter case.** It's proved that no name is held with a capital letter A to Z in it. It's only
   tested that case changes no finding. Two sender lists or DMARC policies at one name are still two
   if they differ only in case.
2. **Wildcards.** It's proved that a zone loses no record that was read, and makes none up. It's also
   proved that a wildcard never answers for a name that has a record in that zone, or has one below it.
   A name is only called missing if the wildcard at its closest existing ancestor doesn't exist either.
3. **Outside targets.** These things are proved:
   - A lookup ends as unverified if, within 32 aliases, it leaves the supplied zones or enters a
     delegated zone that wasn't supplied. The only other causes are unread lines in the zone where it
     ends, and a wildcard that's delegated.
   - A served record whose target's lookup ends so gets an unverified finding on its line, and no
     error about that target. That leaves out three cases that may be faults of the supplied files: a
     target in a supplied zone that has no final dot and no records, DNAME records that never end, and
     aliases that never end for one of IPv4 and IPv6. Missing glue is a separate check.
   - When a sender list's term is followed and its lookup ends so, or it has a macro, it's
     unverified. It gives no error, and doesn't lead to another list. `ptr` isn't followed.
   - A list's own count of empty lookups is that of its `a`, `mx` and `exists` terms that end at a
     missing name or record, so an unverified term adds nothing.
   - A file is only taken for the root zone, which nothing is outside, if `--origin` or an SOA
     record says so.

   It's only tested that every served list is judged and its findings are kept, and which lists a
   broken one breaks in turn. So are the limits on lookups through includes, and finding the name of
   any other zone.
4. **Loops.** These things are proved:
   - Reading a file, a lookup and the checks always end.
   - Each step of a lookup uses the name's own alias record, or that of its wildcard or the DNAME
     above it, and goes where that record says.
   - Aliases that come back to a name within 32 steps are called a loop, and longer rings are called
     endless. No other aliases are called a loop.
   - Each served record whose target leads into a loop is reported, even if only IPv4 or only IPv6
     meets it. A DNAME record is tried with one name below its target, and with the target itself
     unless that has an alias of its own.

   Finding loops among sender lists is only tested.
5. **Lines.** These things are proved:
   - Each record is given a line where an entry begins.
   - A check's finding about a record is on the line of a record whose type can have that problem, as
     src/blame.stet lists.
   - If the finding says how a target's lookup ends, that record is served and its target's lookup
     does end so. If it's about a sender list, that list is served.

   It's only tested which of several such records is blamed, which line a wildcard's gap or a bare
   name gets, and that lines are counted rightly. That a finding has a symptom is checked as it's made.
6. **Unread lines.** It's proved that each entry is taken as a record, or is an `$ORIGIN` or `$TTL`
   line, or gets a finding on its line. One with an unbalanced quote or bracket always gets a finding.
   That doesn't mean that a record with no finding is valid, since most types' values aren't read.
7. **Comparing.** These things are proved of the list of changes that `compare` works out:
   - An answer has just the values of the records at its lookup's end. There's no answer just if
     `trace` calls the lookup broken.
   - Every name on either side is covered, but for the hashed ones, which are never listed. For each
     question that a name is asked, an answer that's lost, gained or changed is listed as that. If
     the answers differ in another way, the name is listed, unless both depend on unread lines.
   - Nothing is listed for answers that are the same. An answer is only called changed if one side has
     a value that the other is known to lack. It's only called lost if its lookup is now broken, so
     never if it now leads outside the supplied zones.
   - Finding the changes always ends. Rule 2 holds on each side.

   It's only tested which questions a name is asked, and so that a change to just IPv4 or just IPv6 is
   noticed. It's only tested which of `check`'s findings are new, which values count as the same, when
   two lookups that leave the zones are the same, and when such a name has stopped working. The same
   goes for putting each file on its side, for each change's severity, line and order in the report, and
   for the exit code.
8. **Hiding.** It's proved that `--hide-unverified` takes out just the unverified findings, and that
   the report begins with the rest, in the same order. It ends with the same totals either way, and
   `check` counts as failed just if it found an error.

   Handing the findings and the option to the report is only tested. So are the counting behind the
   totals, turning that failure into the exit code, the `Checked` and `not shown` lines, and the list
   of unread lines on standard error.

Two more things are proved of the check of one record's target, though it's only tested that these
findings reach the report:
- A target whose lookup finds no such name, or never ends, gets an error, even if its dot was
  forgotten. A DNAME record is tried as in rule 4. A target with no address gets an error too,
  except from a CNAME, DNAME or PTR record.
- A target that a wildcard answers for directly always gets some finding, which may be just an
  unverified one.

Whether the other checks find what they should is only tested. Lookups, the errors about targets,
the findings about sender lists and the changes that `compare` lists are compared with a plain model,
on generated zones with a child and a sibling zone, IPv4 and IPv6, wildcards, DNAME, ALIAS, NSEC3 and
unread lines. The results haven't been compared with a real name server's.
