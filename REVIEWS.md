# Reviews

## 2027-01-09, at fbeb27c

I ran the built program on hand-written zones: mail settings, reverse zones, delegations, DNAME,
ALIAS, unread lines, and the gaps that README.md and NOTES.md name. I also tried links, pipes, a
folder, the same file twice, a full disk and each place for `--hide-unverified`. There was no name
server to compare with.

On about 47,000 random zones, some with damaged lines, no command crashed or hung. Hiding took out
just the unverified findings, with the same totals and exit code, and no zone differed from itself.
I found no bug in the last ticket's work.

Below, each zone is acme.com unless it's named, and begins with `$ORIGIN`, a sound SOA and NS record
and, in acme.com, `ns1 A 192.0.2.53`. "Nothing" means `0 errors, 0 warnings, 0 unverified.` and exit
code 0.

### Bugs, worst first

1. **A bad DMARC policy passes if `_dmarc` is an alias.**
   - Input: `check`, with `_dmarc CNAME _policy` and `_policy TXT "v=DMARC1; p=rejct"`.
   - Right: a `bad-mail-policy` error, as the same text gets at `_dmarc`. Receivers follow the alias,
     and README.md lists a bad policy as an error.
   - Got: nothing. It's the same if the alias leads into another supplied zone, if two policies are
     there, or if `* TXT "v=DMARC1; p=rejct"` answers for `_dmarc`.
2. **A reverse name's alias passes when it leads to a host with no PTR record.**
   - Input: `check` on 2.0.192.in-addr.arpa with `25 CNAME mail.acme.com.` (CNAME in place of PTR),
     and acme.com with `mail A 192.0.2.25`.
   - Right: a finding that the reverse lookup fails. `trace 25.2.0.192.in-addr.arpa --type PTR` says
     `Broken`, and `check` does warn if `mail` has only a TXT record.
   - Got: nothing.
3. **A DMARC policy at the wrong name passes, unless that name is the zone's top.**
   - Input: `check`, with `dmarc TXT "v=DMARC1; p=reject"` and no `_dmarc`. `_dmrac` does the same.
   - Right: a `misplaced-mail-policy` warning. The policy is never applied, and README.md lists
     "DMARC at the wrong name".
   - Got: nothing.
4. **A working DMARC policy is said not to apply, and the advice would break it.**
   - Input: `check` on acme.com with `_dmarc NS ns1`, and the zone _dmarc.acme.com with
     `@ TXT "v=DMARC1; p=reject"`.
   - Right: nothing. `trace _dmarc.acme.com --type TXT` finds the policy.
   - Got: `warning: this DMARC policy isn't at _dmarc._dmarc.acme.com`, and `Change its name to
     _dmarc.` A policy at `@` that `_dmarc CNAME @` leads to gets that warning too.
5. **Two delegations whose servers can never be found pass.**
   - Input: `check` on acme.com with `a NS ns.b`, `b NS ns.a` and no glue. The zones a.acme.com and
     b.acme.com are supplied, each with that same NS record and an address for its `ns`.
   - Right: an error, since each server's address can only be had from the other. README.md lists
     "no name server can be found".
   - Got: nothing.
6. **A mistyped target passes if a DNAME record takes it to a wildcard.**
   - Input: `check`, with `old DNAME new`, `*.new A 192.0.2.1` and `w CNAME typo.old`.
   - Right: a `wildcard-target` warning, as `w CNAME typo.new` gets. README.md lists a target that
     only a wildcard answers for, and `trace w.acme.com` says that the wildcard answers.
   - Got: nothing.
7. **A mail server with an ALIAS record is called an alias, if the ALIAS leads to a CNAME.**
   - Input: `check`, with `@ MX 10 @`, `@ ALIAS www`, `www CNAME web` and `web A 192.0.2.1`.
   - Right: nothing, as with `www A 192.0.2.1`. Senders get a plain address for acme.com either way.
   - Got: `warning: mail for acme.com goes to acme.com, which is an alias, and MX records mustn't
     name one`.
8. **Zones that have no website are told to add addresses, if they have a wildcard alias.**
   - Input: `check` on _domainkey.acme.com with `* CNAME keys.mailer.net.`, or on
     2.0.192.in-addr.arpa with `* CNAME generic.isp.net.` and `25 PTR mail.acme.com.`
   - Right: no warning. NOTES.md says that a name with a `_` part isn't expected to have an address,
     and nobody visits a reverse name.
   - Got: `warning: www._domainkey.acme.com is set up, but _domainkey.acme.com has no address`. The
     reverse zone gets the like, and a `wildcard-gap` warning for the PTR record's name.
9. **A chain of exactly 33 aliases isn't an error.**
   - Input: `check`, with `h0 CNAME h1` up to `h32 CNAME h33`, and `h33 A 192.0.2.1`.
   - Right: an error on h0's line. NOTES.md says so of a chain that hasn't ended after 32, and
     `trace h0.acme.com` says `Broken`.
   - Got: only warnings (`it takes 33 aliases`), and exit code 0.
10. **Glue is called stale on the strength of a line that wasn't read.**
    - Input: `check` on acme.com with `sub NS ns.sub` and `ns.sub A 192.0.2.7`, and sub.acme.com with
      `@ NS ns` and `ns A \# 4 C0000207`, which is that same address.
    - Right: no warning. NOTES.md says that an answer that depends on such a line is unverified.
    - Got: `warning: the zone sub.acme.com doesn't give ns.sub.acme.com the address 192.0.2.7`.

### For the owner to decide

These follow the tickets or the notes, or are left open by them, but each could hurt a user. All but
the last two end in exit code 0.

- **One unread line turns losses into unverified changes.** With `$INCLUDE Kacme.key` on both sides,
  `compare` gives no error when `www` and `mail` are deleted. `check --hide-unverified` then shows no
  finding for `@ MX 10 mail`, and only lists the `$INCLUDE` line on standard error.
- **So does a record of a numbered type, for its own name.** With `@ TYPE65534 \# 5 0D30390001`, as in
  zones that BIND signs, losing the top's address and MX is one unverified change, about the address.
- **`compare` says nothing when a delegation moves.** That's so if the glue changes and the child zone
  isn't supplied. It's also so if the parent's NS record goes to another host, the child is supplied,
  and the two already disagreed.
- **An old error hides a new one at the same name.** If OLD has `@ MX 20 gone`, changing `@ MX 10 mail`
  to `mial` stops all mail, and `compare` gives just a `changed-answer` warning.
- **Mail can be lost in silence through an alias of a zone's top.** `compare` gives nothing when
  `shop CNAME hub` becomes `shop CNAME @`, where the address is the same and only `hub` has an MX
  record. Nor does it when `post CNAME acme.net.` is deleted, and that supplied zone has MX records
  but no address.
- **A changed address is passed over beside a bad line.** If both sides have `www A bad`, changing
  `www A 192.0.2.1` to `192.0.2.2` gives no finding. Standard error lists the bad lines.
- **Some lines that look wrong get no finding:** `@ CAA nonsense`, `@ HTTPS 0 gone`,
  ` cert IN MX 10 mail`, and an indented `$ORIGIN` or `$TTL`, which is obeyed. In a sender list, nor
  do two `exp=` terms, `ip4:192.0.2.0/024` or `ip4:0.0.0.0/00`, which RFC 7208 rules out.
- **Some sound lines are errors:** a RESINFO record, and `1.0.0.0 DNAME 2.0.0.0` in an IPv6 reverse
  zone, whose target is taken for an address.
- **IPv6 reverse zones are slow.** On 50,000 scattered addresses (3.4 MB), `check` took 16 seconds and
  1 GB. `compare`, with one record removed, took 92 seconds and 2.8 GB.
