# whydns

Finds out why a domain misbehaves, from its zone files alone. It follows names through aliases,
wildcards and delegations, and gives the line of each problem and the symptom that the customer
would notice. It reads only the files that you name, and never uses the network.

## Running it

`stet build` writes the program to tmp/main. Give it every zone that you have for the ticket, since
a target outside them can only be reported as unverified.

    $ tmp/main check examples/*.zone
    examples/bakery.example.zone:8: error: mail.bakery.example has no final dot, so it means mail.bakery.example.bakery.example [missing-dot]
      Symptom: Mail to bakery.example goes to the wildcard's server, which may refuse it.
      To do:   Write "mail.bakery.example." with its final dot, or add the longer name if it was meant.
    ...
    6 errors, 1 warning, 1 unverified.

`trace` shows how one name resolves. It looks for an address, unless you add `--type MX` or another.

    $ tmp/main trace order.bakery.example examples/*.zone
    order.bakery.example -> cart.shop.bakery.example -> shop.bakery.example
      examples/bakery.example.zone:17: order.bakery.example CNAME cart.shop
      examples/bakery.example.zone:20: shop.bakery.example NS ns1.hosting.example.
      examples/shop.bakery.example.zone:7: cart.shop.bakery.example CNAME @
      examples/shop.bakery.example.zone:6: shop.bakery.example A 192.0.2.30
    Found: shop.bakery.example has its own address.

If any lines couldn't be read, `trace` lists them on standard error.

Each file holds one zone, in the usual BIND format. The zone's name comes from its `$ORIGIN` line or
SOA record, or else from a file name such as `example.com.zone` or `db.example.com`. To name it
yourself, pass `--origin example.com`, once for each file.

The exit code is 1 if there's an error or the traced name is broken, 2 if the files or the options
can't be used, 3 if the output couldn't be written, and otherwise 0.

## What it finds

An **error** can't work, a **warning** probably isn't what the customer meant, and what's
**unverified** can't be judged from the supplied files.

| About | Errors | Warnings |
|-|-|-|
| Final dots | forgotten in a target, a record's name or `$ORIGIN` | probably forgotten |
| Aliases | loops, an alias beside other records, two aliases for one name | long chains, a server whose name is an alias |
| Addresses | a target that doesn't exist, a server with no address, an IP address or URL in place of a name | an alias of a name that only has other records, www works but the bare name doesn't |
| Wildcards | | a name that a wildcard skips, a target that only a wildcard answers for, a `*` that isn't a wildcard |
| Delegations | no name server can be found | missing or stale glue, parent and child disagree, records that are never served |
| Sender lists (SPF) | lists that include each other, including a missing or broken list, two lists, bad syntax, over 10 lookups | `+all`, terms that never match |
| Other mail settings | "no mail" beside a mail server, a bad DMARC policy, a DKIM record with no key | a mail server with only private addresses, DMARC at the wrong name |
| The file | unreadable lines, records outside the zone, a second SOA | no SOA or NS record |

## What's proved, and what's tested

Proved, for all zones once they've been read:

- No name is held with a capital letter A to Z in it.
- A zone never matches a name to a wildcard if that name, or one below it, has a record there. A
  lookup's final answer never comes from a wildcard in that case either.
- A record whose target is outside the supplied zones gets an unverified finding from the checks
  of that target, and no error. (The target `.`, which means "no service", needs no finding.)
- A lookup that aliases lead outside the supplied zones ends as unverified. It only ends with "no
  such name" or "no such record" if a supplied zone holds the name and hasn't delegated it.
- A lookup always ends, and ends as a loop only if its steps came back to a name that they'd passed.

Checked as each finding is made: it has a line number and a symptom.

Only tested: reading the files, that wildcards do answer where they should, that each alias is
followed to the right name, which records get checked, the wording, and every other check. That
includes sender lists and their outside targets, and which finding comes from a lookup that began
inside the supplied zones. Lookups, the findings for a mail server, and loops and lookup counts in
sender lists are compared with plain models on generated zones. Generated zones also test that
letter case changes no finding, and that each line gives a record or a finding. The results haven't
been compared with a real name server's.

A zone of a million records takes about 4 seconds and 750 MB.
