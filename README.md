# whydns

Finds out why a domain misbehaves, from its zone files alone. It follows names through aliases,
wildcards and delegations, and gives the line of each problem and the symptom that the customer
would notice. It reads only the files that you name, and never uses the network.

## Running it

`stet build` writes the program to tmp/main. Give it every zone that you have for the ticket, since
a target outside them can only be reported as unverified.

    $ tmp/main check examples/*.zone
    examples/bakery.example.zone:8: error: mail.bakery.example has no final dot, so it means mail.bakery.example.bakery.example [missing-dot]
      Symptom: Mail to bakery.example goes to the wildcard's server, which may refuse it.
      To do:   Write "mail.bakery.example." with its final dot, or add the longer name if it was meant.
    ...
    6 errors, 1 warning, 1 unverified.

`check --hide-unverified` leaves the unverified findings out of the report. The option may also follow
the files. The totals still count those findings, the exit code is the same, and a line before the
totals says how many were hidden, if any were.

    $ tmp/main check --hide-unverified examples/*.zone
    ...
    1 unverified finding not shown.
    6 errors, 1 warning, 1 unverified.

If a hidden finding is about a line that wasn't read, such as `$INCLUDE`, that line is listed on
standard error. `trace` and `compare` refuse the option.

`trace` shows how one name resolves. It looks for an address, unless you add `--type MX` or another.

    $ tmp/main trace order.bakery.example examples/*.zone
    order.bakery.example -> cart.shop.bakery.example -> shop.bakery.example
      examples/bakery.example.zone:17: order.bakery.example CNAME cart.shop
      examples/bakery.example.zone:20: shop.bakery.example NS ns1.hosting.example.
      examples/shop.bakery.example.zone:7: cart.shop.bakery.example CNAME @
      examples/shop.bakery.example.zone:6: shop.bakery.example A 192.0.2.30
    Found: shop.bakery.example has its own address.

On standard error, `trace` lists any line that it couldn't read, and any `$ORIGIN` line or SOA record
that it read as if a forgotten dot were there.

`compare OLD NEW` shows what a change to a zone does. Name any other zones after those two, and they
apply on both sides. Here a record was deleted, and the wildcard now answers in its place.

    $ tmp/main compare examples/bakery.example.zone examples/changed/bakery.example.zone
    examples/changed/bakery.example.zone:10: warning: the address of mail.bakery.example changed [changed-answer]
      Before:  192.0.2.25
      After:   192.0.2.10 (from *.bakery.example)
      Symptom: Visitors to mail.bakery.example may reach a different server.
      To do:   Make sure that this was meant.

    Compared bakery.example (14 records in examples/bakery.example.zone, 13 in examples/changed/bakery.example.zone).
    0 errors, 1 warning, 0 unverified.

Each file holds one zone, in the usual BIND format. The zone's name comes from its `$ORIGIN` line or
SOA record. To name it yourself, pass `--origin example.com`, once for each file.

Otherwise it's guessed from the file's name. A leading `db.` is taken off, and then the endings
`.zone`, `.db`, `.txt`, `.hosts`, `.dns` and `.bak`, as many as there are. What's left names the zone
if it has just letters, digits, hyphens, underscores and dots, has two parts or more, and ends in a
common or two-letter top-level domain. If not, the file is refused until you pass `--origin`.

The guess can be wrong: `example.com.bk` and `old-example.com.txt` aren't taken for example.com,
so its broken targets are only unverified. The last lines of `check` say which zones were checked.

The exit code is 1 if there's an error or the traced name is broken, 2 if the files or the options
can't be used, 3 if the output couldn't be written (141 for a closed pipe), and otherwise 0.

## What it finds

An **error** can't work, a **warning** probably isn't what the customer meant, and what's
**unverified** can't be judged from the supplied files.

| About | Errors | Warnings |
|-|-|-|
| Final dots | forgotten in a target, a record's name or `$ORIGIN` | probably forgotten, or in a target that only works because others were forgotten too |
| Aliases | loops, an alias beside other records, two aliases for one name (ALIAS and ANAME too) | long chains, a server whose name is an alias |
| Addresses | a target that doesn't exist, a server with no address, an IP address or URL in place of a name | an alias of a name that only has other records, www works but the bare name doesn't |
| Wildcards | | a name that a wildcard skips, a target or a sender list's term that only a wildcard answers for, a `*` that isn't a wildcard |
| Delegations | no name server can be found | missing or stale glue, parent and child disagree, records that are never served |
| Sender lists (SPF) | lists that include each other, including a missing or broken list, two lists, bad syntax, over 10 lookups, over 2 that find nothing, `mx` with over 10 servers | `+all`, a network of `/0`, terms that never match, `include=` in place of `include:` |
| Other mail settings | "no mail" beside a mail server, a bad DMARC policy, a DKIM record with no key | a mail server with only private addresses, DMARC at the wrong name |
| The file | unreadable lines, records outside the zone, a second SOA | no SOA or NS record |

It has these limits:
- A DMARC policy is judged by its first tag, `p=` and `sp=`. Other tags, such as `rua=` and `pct=`,
  aren't checked.
- The targets of HTTPS and SVCB records aren't followed, even into a loop.
- Rare types that some servers know, such as RESINFO, are errors.
- Most types' values aren't read (NOTES.md lists those that are). So a name that's indented by mistake
  and spelled like such a type is only noticed if the rest of its line is a whole A, AAAA or CNAME
  record. ` cert IN A 192.0.2.2` is an error, but ` cert IN MX 10 mail` passes as a CERT record. And
  ` txt IN A 192.0.2.2` passes because it's a valid TXT record.

## What `compare` finds

It takes every name that exists in a supplied zone on either side, and looks it up on both as `trace`
does, for address, MX, TXT, SRV, NS and PTR. An answer that's lost is an error, and one that's changed
or gained is a warning. If a lookup leaves the supplied zones or depends on an unread line, a change
is unverified, unless the name led outside before and has now stopped working.

An ALIAS or ANAME beside just one of A and AAAA supplies the other. If a name's address lookup ends at
such a place on either side, it's asked for A and then AAAA in place of its address, and the symptoms
speak of IPv4 or IPv6 visitors.

It also prints the errors and warnings of `check` that are new with NEW, and lists every file's
unread lines on standard error. A finding is new unless OLD has its code for the same name and, if
it's about a target, the same target. To see the problems that OLD had too, run `check`. An address
or URL in place of a name isn't a target, so an old one hides a new one at the same name. Run `check`
on NEW too.

These aren't compared:
- Other types of record, such as SOA, CAA, HTTPS, TLSA, DS and the rest of DNSSEC.
- Order, TTLs, copies, spelling, and the aliases or wildcards on the way to an answer. A text's
  strings are joined, and its case counts except in a sender list.
- Why there's no answer. A missing name, a missing record and endless aliases are all nothing.
- The address and MX of reverse names, and of names with a part that begins with `_`.
- The types other than an address that a name such as `www` only gets by being a CNAME of a supplied
  zone's top.
- The hashed names of NSEC3 records, which nobody looks up. A name is left out if, on each side where
  it exists, it has an NSEC3 record and no other records but RRSIG.
- Names that exist on neither side. A wildcard is compared under its own name, but a DNAME record
  only through the names that exist below it or lead there.
- What's outside the supplied zones, and two answers that both depend on unread lines. An unread A
  record doesn't hide a known change to the AAAA records, or the other way round.
- Glue, and a parent's NS records for a zone that you supplied. Only `check`'s findings cover those.

## What's proved, and what's tested

The numbers follow the rules in NOTES.md. These gaps apply to all of them:
- The text at both ends is only tested. That's splitting a file into entries, reading names, values
  and a sender list's terms, and wording the findings. So is printing them, apart from rule 8.
- Deciding that a zone has lines that could define any name, such as `$INCLUDE`, is only tested. In
  such a zone, a missing name is unverified and not an error.
- A record's target is the name in a CNAME, DNAME, ALIAS, ANAME, NS, MX, SRV or PTR record, other
  than the `.` that means "no service". `check` looks up its address, so the proofs don't say whether
  an alias leads to the PTR or TXT record that it's there for.
- The proofs don't rule out a crash. They also share a few small helpers with the code, which are
  only tested: a name's ancestors and children, whether a name is delegated, which types answer a
  question, how a sender list begins, and each kind of finding's severity.

1. **Letter case.** Proved: no name is held with a capital letter A to Z in it. That case changes no
   finding is only tested, on drawn files with every kind of line. Two sender lists or DMARC policies
   at one name are still two if they differ only in case (see NOTES.md).
2. **Wildcards.** Proved: a zone loses no record that was read, and makes none up. A wildcard never
   answers for a name that has a record in that zone, or has one below it. A name is only called
   missing if the wildcard at its closest existing ancestor doesn't exist either.
3. **Outside targets.** Proved:
   - A lookup ends as unverified if, within 32 aliases, it leaves the supplied zones or enters a
     delegated zone that wasn't supplied. The only other causes are unread lines in the zone where it
     ends, and a wildcard that's delegated.
   - A served record whose target's lookup ends so gets an unverified finding on its line, and no
     error about that target. That leaves out three cases that may be faults of the supplied files: a
     target in a supplied zone that has no final dot and no records, DNAME records that never end, and
     aliases that never end for one of IPv4 and IPv6. Missing glue is a separate check (see NOTES.md).
   - When a sender list's term is followed and its lookup ends so, or it has a macro, it's
     unverified. It gives no error, and doesn't lead to another list. `ptr` isn't followed.
   - A list's own count of empty lookups is that of its `a`, `mx` and `exists` terms that end at a
     missing name or record, so an unverified term adds nothing.
   - A file is only taken for the root zone, which nothing is outside, if `--origin` or an SOA
     record says so.

   Only tested: that every served list is judged and its findings kept, which lists a broken one
   breaks in turn, the limits on lookups through includes, and finding any other zone's name.
4. **Loops.** Proved:
   - Reading a file, a lookup and the checks always end.
   - Each step of a lookup uses the name's own alias record, or that of its wildcard or the DNAME
     above it, and goes where that record says.
   - Aliases that come back to a name within 32 steps are called a loop, and longer rings are called
     endless. No other aliases are called a loop.
   - Each served record whose target leads into a loop is reported, even if only IPv4 or only IPv6
     meets it. A DNAME record is tried with one name below its target, and with the target itself
     unless that has an alias of its own.

   Only tested: finding loops among sender lists.
5. **Lines.** Proved:
   - Each record is given a line where an entry begins.
   - A check's finding about a record is on the line of a record whose type can have that problem, as
     src/blame.stet lists.
   - If the finding says how a target's lookup ends, that record is served and its target's lookup
     does end so. If it's about a sender list, that list is served.

   Only tested: which of several such records is blamed, the line for a wildcard's gap or a bare
   name, and the counting of lines. That a finding has a symptom is checked as it's made.
6. **Unread lines.** Proved: each entry is taken as a record, or is an `$ORIGIN` or `$TTL` line, or
   gets a finding on its line. One with an unbalanced quote or bracket always gets a finding. That
   doesn't mean that a record with no finding is valid: most types' values aren't read, so
   `@ CAA nonsense` passes.
7. **Comparing.** Proved of the list of changes that `compare` works out:
   - An answer has just the values of the records at its lookup's end. It's nothing just if `trace`
     calls the lookup broken.
   - Every name on either side is covered, but for the hashed ones, which are never listed. For each
     question that a name is asked, an answer that's lost, gained or changed is listed as that. If
     the answers differ in another way, the name is listed, unless both depend on unread lines.
   - Nothing is listed for answers that are the same. An answer is only called changed if one side has
     a value that the other is known to lack. It's only called lost if its lookup is now broken, so
     never if it now leads outside the supplied zones.
   - Finding the changes always ends. Rule 2 holds on each side.

   Only tested:
   - Which questions a name is asked. So it's only tested that a change to just IPv4 or just IPv6 is
     noticed.
   - Which of `check`'s findings are new.
   - What counts as the same value: that two spellings do, and that another priority or port doesn't.
   - When two lookups that leave the zones are the same, and when such a name has stopped working.
   - That each change reaches the report, with the right severity, line and order, and the exit code.
8. **Hiding.** Proved: `--hide-unverified` takes out just the unverified findings, and the report
   begins with the rest, in the same order. It ends with the same totals either way. `check` counts
   as failed just if it found an error.

   Only tested: handing the findings and the option to the report, the counting behind the totals,
   turning that failure into the exit code, the `Checked` and `not shown` lines, and the list of
   unread lines on standard error.

Two more things are proved of the check of one record's target. That these findings reach the report
is only tested.
- A target whose lookup finds no such name, or never ends, gets an error, even if its dot was
  forgotten. A DNAME record is tried as in rule 4. A target with no address gets an error too,
  except from a CNAME, DNAME or PTR record.
- A target that a wildcard answers for directly always gets some finding, which may be just an
  unverified one. One that a DNAME record first renames may get none.

Whether the other checks find what they should is only tested. Lookups, the errors about targets,
the findings about sender lists and the changes that `compare` lists are compared with a plain model,
on generated zones with a child and a sibling zone, IPv4 and IPv6, wildcards, DNAME, ALIAS, NSEC3 and
unread lines. The results haven't been compared with a real name server's.

A zone of a million records takes about 4 seconds and 750 MB. Long names cost far more: an IPv6
reverse zone of 50,000 scattered addresses takes about 20 seconds and 1.3 GB. `compare` takes
about six times as long as `check`, and two to three times the memory. It reads an answer again for
each name that leads to it, so 10,000 aliases of a name with 10,000 addresses take about 10 seconds.
