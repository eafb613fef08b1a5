# Reviews

Since these reviews, bugs 11, 12 and 13, the third input of bug 15, and "An old error hides a new one"
have been fixed.

## 2027-01-09, at fbeb27c

I ran the built program on hand-written zones: mail settings, reverse zones, delegations, DNAME,
ALIAS, unread lines, and the gaps that README.md and NOTES.md name. I also tried links, pipes, a
folder, the same file twice, a full disk and each place for `--hide-unverified`. There was no name
server to compare with.

On about 47,000 random zones, some with damaged lines, no command crashed or hung. Hiding took out
just the unverified findings, with the same totals and exit code, and no zone differed from itself.
I found no bug in the last ticket's work.

Below, each zone is acme.com unless it's named, and begins with `$ORIGIN`, a sound SOA and NS record
and, in acme.com, `ns1 A 192.0.2.53`. "Nothing" means `0 errors, 0 warnings, 0 unverified.` and exit
code 0.

### Bugs, worst first

1. **A bad DMARC policy passes if `_dmarc` is an alias.**
   - Input: `check`, with `_dmarc CNAME _policy` and `_policy TXT "v=DMARC1; p=rejct"`.
   - Right: a `bad-mail-policy` error, as the same text gets at `_dmarc`. Receivers follow the alias,
     and README.md lists a bad policy as an error.
   - Got: nothing. It's the same if the alias leads into another supplied zone, if two policies are
     there, or if `* TXT "v=DMARC1; p=rejct"` answers for `_dmarc`.
2. **A reverse name's alias passes when it leads to a host with no PTR record.**
   - Input: `check` on 2.0.192.in-addr.arpa with `25 CNAME mail.acme.com.` (CNAME in place of PTR),
     and acme.com with `mail A 192.0.2.25`.
   - Right: a finding that the reverse lookup fails. `trace 25.2.0.192.in-addr.arpa --type PTR` says
     `Broken`, and `check` does warn if `mail` has only a TXT record.
   - Got: nothing.
3. **A DMARC policy at the wrong name passes, unless that name is the zone's top.**
   - Input: `check`, with `dmarc TXT "v=DMARC1; p=reject"` and no `_dmarc`. `_dmrac` does the same.
   - Right: a `misplaced-mail-policy` warning. The policy is never applied, and README.md lists
     "DMARC at the wrong name".
   - Got: nothing.
4. **A working DMARC policy is said not to apply, and the advice would break it.**
   - Input: `check` on acme.com with `_dmarc NS ns1`, and the zone _dmarc.acme.com with
     `@ TXT "v=DMARC1; p=reject"`.
   - Right: nothing. `trace _dmarc.acme.com --type TXT` finds the policy.
   - Got: `warning: this DMARC policy isn't at _dmarc._dmarc.acme.com`, and `Change its name to
     _dmarc.` A policy at `@` that `_dmarc CNAME @` leads to gets that warning too.
5. **Two delegations whose servers can never be found pass.**
   - Input: `check` on acme.com with `a NS ns.b`, `b NS ns.a` and no glue. The zones a.acme.com and
     b.acme.com are supplied, each with that same NS record and an address for its `ns`.
   - Right: an error, since each server's address can only be had from the other. README.md lists
     "no name server can be found".
   - Got: nothing.
6. **A mistyped target passes if a DNAME record takes it to a wildcard.**
   - Input: `check`, with `old DNAME new`, `*.new A 192.0.2.1` and `w CNAME typo.old`.
   - Right: a `wildcard-target` warning, as `w CNAME typo.new` gets. README.md lists a target that
     only a wildcard answers for, and `trace w.acme.com` says that the wildcard answers.
   - Got: nothing.
7. **A mail server with an ALIAS record is called an alias, if the ALIAS leads to a CNAME.**
   - Input: `check`, with `@ MX 10 @`, `@ ALIAS www`, `www CNAME web` and `web A 192.0.2.1`.
   - Right: nothing, as with `www A 192.0.2.1`. Senders get a plain address for acme.com either way.
   - Got: `warning: mail for acme.com goes to acme.com, which is an alias, and MX records mustn't
     name one`.
8. **Zones that have no website are told to add addresses, if they have a wildcard alias.**
   - Input: `check` on _domainkey.acme.com with `* CNAME keys.mailer.net.`, or on
     2.0.192.in-addr.arpa with `* CNAME generic.isp.net.` and `25 PTR mail.acme.com.`
   - Right: no warning. NOTES.md says that a name with a `_` part isn't expected to have an address,
     and nobody visits a reverse name.
   - Got: `warning: www._domainkey.acme.com is set up, but _domainkey.acme.com has no address`. The
     reverse zone gets the like, and a `wildcard-gap` warning for the PTR record's name.
9. **A chain of exactly 33 aliases isn't an error.**
   - Input: `check`, with `h0 CNAME h1` up to `h32 CNAME h33`, and `h33 A 192.0.2.1`.
   - Right: an error on h0's line. NOTES.md says so of a chain that hasn't ended after 32, and
     `trace h0.acme.com` says `Broken`.
   - Got: only warnings (`it takes 33 aliases`), and exit code 0.
10. **Glue is called stale on the strength of a line that wasn't read.**
    - Input: `check` on acme.com with `sub NS ns.sub` and `ns.sub A 192.0.2.7`, and sub.acme.com with
      `@ NS ns` and `ns A \# 4 C0000207`, which is that same address.
    - Right: no warning. NOTES.md says that an answer that depends on such a line is unverified.
    - Got: `warning: the zone sub.acme.com doesn't give ns.sub.acme.com the address 192.0.2.7`.

### For the owner to decide

These follow the tickets or the notes, or are left open by them, but each could hurt a user. All but
the last two end in exit code 0.

- **One unread line turns losses into unverified changes.** With `$INCLUDE Kacme.key` on both sides,
  `compare` gives no error when `www` and `mail` are deleted. `check --hide-unverified` then shows no
  finding for `@ MX 10 mail`, and only lists the `$INCLUDE` line on standard error.
- **So does a record of a numbered type, for its own name.** With `@ TYPE65534 \# 5 0D30390001`, as in
  zones that BIND signs, losing the top's address and MX is one unverified change, about the address.
- **`compare` says nothing when a delegation moves.** That's so if the glue changes and the child zone
  isn't supplied. It's also so if the parent's NS record goes to another host, the child is supplied,
  and the two already disagreed.
- **An old error hides a new one at the same name.** If OLD has `@ MX 20 gone`, changing `@ MX 10 mail`
  to `mial` stops all mail, and `compare` gives just a `changed-answer` warning.
- **Mail can be lost in silence through an alias of a zone's top.** `compare` gives nothing when
  `shop CNAME hub` becomes `shop CNAME @`, where the address is the same and only `hub` has an MX
  record. Nor does it when `post CNAME acme.net.` is deleted, and that supplied zone has MX records
  but no address.
- **A changed address is passed over beside a bad line.** If both sides have `www A bad`, changing
  `www A 192.0.2.1` to `192.0.2.2` gives no finding. Standard error lists the bad lines.
- **Some lines that look wrong get no finding:** `@ CAA nonsense`, `@ HTTPS 0 gone`,
  ` cert IN MX 10 mail`, and an indented `$ORIGIN` or `$TTL`, which is obeyed. In a sender list, nor
  do two `exp=` terms, `ip4:192.0.2.0/024` or `ip4:0.0.0.0/00`, which RFC 7208 rules out.
- **Some sound lines are errors:** a RESINFO record, and `1.0.0.0 DNAME 2.0.0.0` in an IPv6 reverse
  zone, whose target is taken for an address.
- **IPv6 reverse zones are slow.** On 50,000 scattered addresses (3.4 MB), `check` took 16 seconds and
  1 GB. `compare`, with one record removed, took 92 seconds and 2.8 GB.

## 2027-01-09, second review, at 0b87ccb

The code is as it was for the review above, so its ten bugs still stand. I looked where it didn't:
the text of DMARC, DKIM and sender records, ALIAS beside an address, a forgotten dot that meets
another rule, pasted text, a zone inside another, and `--origin`. There was no name server to compare
with, and I cite the RFCs from memory.

Two things turned up no bug:
- On about 18,000 random sets of zones, `check` gave the same findings when the records and files were
  reordered and respelled. `compare` saw no change between the spellings, and after a real change it
  listed the same names in both directions.
- Large inputs took about 5 seconds at most. They included 100,000 sender lists in a chain or a ring,
  100,000 changed names, delegations or bad lines, and 10,000 files.

The zones begin as above, "nothing" means the same, and the numbers go on from there.

### Bugs, worst first

11. **An ALIAS record is ignored beside an AAAA record, though `trace --type A` follows it.**
    - Input: `compare`, where OLD has `@ AAAA 2001:db8::1`, `@ ALIAS web` and `web A 192.0.2.1`, and
      NEW lacks the ALIAS line.
    - Right: a finding, since every IPv4 visitor loses the site. `trace acme.com --type A` says `Found`
      with OLD and `Broken` with NEW. NOTES.md says that ALIAS may sit beside other records.
    - Got: nothing. It's the same if the ALIAS moves to another host, or if it led outside the zones.
    - `check` is wrong too. `@ AAAA 2001:db8::1`, `@ ALIAS www` and `www CNAME @` give nothing, though
      `trace acme.com --type A` says that `the aliases go round in a loop`.
12. **A DKIM record with no key passes, unless it begins with `v=DKIM1`.**
    - Input: `check`, with `s1._domainkey TXT k=rsa; p=MIGfMA0GCSq`. With no quotes, the key is a
      comment. `s1._domainkey TXT "k=rsa; MIGf"` does the same.
    - Right: a `bad-signing-key` error, as the first line gets with `v=DKIM1; ` in front. That tag is
      optional (RFC 6376, 3.6.1), and README.md lists "a DKIM record with no key".
    - Got: nothing.
13. **A bad DMARC policy passes at `_dmarc` itself.**
    - Input: `check`, with `_dmarc TXT` and any one of `"v=DMRAC1; p=reject"`, `"DMARC1; p=reject"`,
      `"p=reject; v=DMARC1"` and `"v=DMARC1; p=reject; sp=rejct"`.
    - Right: a `bad-mail-policy` error, as `"v=DMARC; p=reject"` gets. Receivers apply none of these
      (RFC 7489, 6.6.3), so forged mail gets through.
    - Got: nothing.
14. **A DKIM alias's forgotten dot is only a warning if the website has a wildcard.**
    - Input: `check`, with `@ A 192.0.2.1`, `* A 192.0.2.1` and `s1._domainkey CNAME s1.mailer.net`.
    - Right: a `missing-dot` error, as it is with no wildcard. NOTES.md makes it a warning only if the
      wildcard may give "what the record needs". `trace s1._domainkey.acme.com --type TXT` says
      `Broken`, since the wildcard has no TXT record.
    - Got: a `likely-missing-dot` warning, and exit code 0.
15. **A forgotten dot isn't named when it meets another rule, and the advice is to use the long name.**
    Each of these targets should get `missing-dot`, as README.md lists.
    - Input: `check`, with `@ DNAME acme.net.` and `@ MX 10 mail.acme.net`, and with an outside name
      server in place of `ns1`. Got: no error, exit code 0, and a warning that ends `Name the server
      itself, mail.acme.net.acme.net.` Without the DNAME line it's a `missing-dot` error.
    - Input: `check`, with `$ORIGIN sub.acme.com.` and then `@ NS ns1.host.net`. Got: an error that
      ends `Add an A or AAAA record for ns1.host.net.sub.acme.com to this file.`
    - Input: `check`, with `@ A 192.0.2.1`, `mail.acme.com A 192.0.2.25`, `@ MX 10 mail.acme.com` and
      `www CNAME acme.com`. Got: `Add the record that acme.com.acme.com needs` for `www`, and no
      finding for the MX line. Mail works until the one dot that's reported is added, and then stops.
16. **Bad syntax in a sender list is only unverified if the term has a `%`.**
    - Input: `check`, with `@ TXT "v=spf1 include:_spf.mailer.net% -all"`. The terms
      `exists:%{i.mailer.net` and `exists:%{z}.mailer.net` do the same.
    - Right: a `bad-sender-list` error, as with `,` in place of that `%`. None is a valid macro, so
      receivers give up on the list (RFC 7208, 7.1).
    - Got: `unverified: ... the name that it looks up depends on the message`, and exit code 0.
17. **Two warnings that README.md lists are missed when the answer is one step away.**
    - Input: `check`, with `@ A 192.0.2.1`, `* CNAME hub`, `hub A 192.0.2.1`, `hub MX 10 ns1` and
      `shop A 192.0.2.2`. Right: a `wildcard-gap` warning, as `shop` gets if the wildcard has those
      records itself. `trace --type MX` says `Found` for a made-up name, and `Broken` for `shop`.
    - Input: `check` on acme.com with `www NS ns1` and no address at `@`, and www.acme.com with
      `@ A 192.0.2.1`. Right: a `bare-name-without-address` warning, as `www A 192.0.2.1` gets.
    - Got: nothing, for both.
18. **A parent and a child that agree are said not to.** Neither of these should get a warning.
    - Input: `check` on acme.com with `sub NS ns.sub` and `ns.sub A 192.0.2.7`, and sub.acme.com with
      `ns ALIAS h`, `h A 192.0.2.7` and just the NS record `@ NS ns`. Got: `stale-glue`, though
      `trace ns.sub.acme.com` finds that address.
    - Input: `check` on acme.com with `sub NS ns1`, and sub.acme.com whose one NS record is
      `@ NS \# 14 036e73310461636d6503636f6d00`, which is that same name. Got: `servers-differ`. As in
      bug 10, that rests on a line that wasn't read.
19. **A PTR record that lists a service is given the symptom of a reverse name.**
    - Input: `check`, with `_http._tcp PTR gone._http._tcp`.
    - Right: the error's symptom is that apps can't find the service. No address or mail is involved.
    - Got: `The reverse lookup fails, so mail from that address may be refused as spam.`

### For the owner to decide

These follow the tickets or the notes, or are left open by them, but each could hurt a user. All but
the last end in exit code 0.

- **A missing space in a sender list passes for an outside name.** The strings
  `"v=spf1 include:_spf.acme.com" "-all"` are joined, so the list includes `_spf.acme.com-all` and
  can't work. That's only unverified, so `--hide-unverified` hides it. So is
  `include:a.net,include:b.net`.
- **A line that loses its indent, as in a pasted email, gets no finding.** `IN MX 10 ns1` at the
  margin is a record for in.acme.com, as a server would read it, and the domain has no MX record. An
  indent that begins with a no-break space does the like.
- **`compare` gives nothing when a DNAME record is deleted or pointed elsewhere,** unless some name
  leads through it. So removing `@ DNAME acme.com.` from acme.net loses www.acme.net in silence.
- **Nor does it when a mail server whose name begins with `_` moves.** With `@ MX 10 _dc-mx`, a change
  to the address of `_dc-mx` isn't compared. Nor is a changed DS record, which can take a whole child
  zone off the air, or a CAA record that now forbids every certificate.
- **Supplying the child zone makes a lost delegation look milder.** Deleting `shop NS ns1` is a
  `lost-answer` error. With shop.acme.com supplied it's a warning, and `trace` says `Found`.
- **A wildcard for mail settings makes a mistyped alias look milder.** With `* TXT "v=spf1 -all"`,
  `www CNAME wbe` is only a warning, though the site is down.
- **Some names that a wildcard skips get no warning:** one with just an AAAA record beside `* A`, which
  IPv4 visitors can't reach, and any host beside `* TXT "v=spf1 -all"`, which has no sender list.
- **More mail settings that look wrong get no finding:** `a/0` and `mx/0`, which allow as much as
  `ip4:0.0.0.0/0`, a list that begins `spf1` or `v=sfp1`, and a DMARC `rua=` with no `mailto:`.
- **An old Sender ID record, `v=spf2.0/pra ...`, is an error beside a sound sender list.** The symptom
  says that mail may land in spam, and following the advice would give the name two lists.
