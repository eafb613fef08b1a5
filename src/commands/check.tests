// Runs `check`, and reads all that it prints.
import server/scenarios { CommandResult, run_command, write_file }
import ../main { acme_zone, basics, with_tool }

fn check_acme(lines: Str) -> CommandResult {
  write_file("acme.zone", acme_zone(lines))
  run_command("check acme.zone")
}

test "a healthy zone has no findings" with scenarios {
  with_tool(() => {
    zone = """
      $TTL 1h
      @    SOA ns admin ( 1 2h 15m 2w 5m ) ; serial and timers
           NS  ns
           A   192.0.2.1
      ns   A   192.0.2.53
      www  CNAME @
      """
    write_file("example.com.zone", zone)
    expect run_command("check example.com.zone") == CommandResult {
      stdout: """
        Checked example.com (5 records in example.com.zone).
        0 errors, 0 warnings, 0 unverified.

        """,
    }
  })
}

test "each finding gives its line and symptom, and errors come first" with scenarios {
  with_tool(() => {
    write_file("ticket", "{basics}$INCLUDE more\nshop A 192.0.2")
    expect run_command("check --origin Example.NET ticket") == CommandResult {
      exit_code: 1,
      stdout: """
        ticket:5: error: the A record needs one IPv4 address [unreadable-line]
          Symptom: The server rejects this record or the whole zone, so changes don't take effect.
          To do:   Correct the line, and check the zone again.

        ticket:4: unverified: the checker doesn't read $INCLUDE lines [skipped-line]
          Symptom: Unknown. A name that this line might define is never called missing.
          To do:   To have its records checked, write them out in this file.

        Checked example.net (4 records in ticket).
        1 error, 0 warnings, 1 unverified.

        """,
    }
  })
}

const bakery: [u8] = embed "../../examples/bakery.example.zone"
const hosting: [u8] = embed "../../examples/hosting.example.zone"
const shop: [u8] = embed "../../examples/shop.bakery.example.zone"

test "the example zones" with scenarios {
  with_tool(() => {
    write_file("bakery", bakery)
    write_file("hosting", hosting)
    write_file("shop", shop)
    headings = run_command("check bakery hosting shop").stdout
      .lines()
      .filter(line => line.ends_with("]"))
      .map(line => "{line.cut(' ').0} {line.cut_last(' ').1 else ""}")
    expect headings == [
      "bakery:8: [missing-dot]",
      "bakery:9: [sender-list-loop]",
      "bakery:13: [alias-loop]",
      "bakery:14: [alias-loop]",
      "bakery:15: [mixed-alias]",
      "hosting:7: [sender-list-loop]",
      "bakery:18: [wildcard-gap]",
      "bakery:15: [unverified-target]",
    ]
  })
}

test "an indented name is reported even if it's spelled like a type" with scenarios {
  with_tool(() => {
    lines = """
      @ A 192.0.2.1
      www A 192.0.2.1
       cert IN A 192.0.2.2
       uri CNAME www
       RRSIG A 13 3 3600 20270201000000 20270101000000 12345 acme.com. AAAA
       NSEC acme.com. A RRSIG NSEC
      """
    expect check_acme(lines) == CommandResult {
      exit_code: 1,
      stdout: """
        acme.zone:7: error: cert looks like a name (a name has to begin its line, with no indent) [unreadable-line]
          Symptom: The server rejects this record or the whole zone, so changes don't take effect.
          To do:   Correct the line, and check the zone again.

        acme.zone:8: error: uri looks like a name (a name has to begin its line, with no indent) [unreadable-line]
          Symptom: The server rejects this record or the whole zone, so changes don't take effect.
          To do:   Correct the line, and check the zone again.

        Checked acme.com (9 records in acme.zone).
        2 errors, 0 warnings, 0 unverified.

        """,
    }
  })
}

test "one forgotten dot doesn't hide the others" with scenarios {
  with_tool(() => {
    lines = """
      @ A 192.0.2.1
      mail.acme.com A 192.0.2.25
      @ MX 10 mail.acme.com
      www CNAME acme.com
      """
    expect check_acme(lines) == CommandResult {
      exit_code: 1,
      stdout: """
        acme.zone:6: error: mail.acme.com has no final dot, so this record is for mail.acme.com.acme.com [missing-dot]
          Symptom: This A record seems to be ignored: mail.acme.com behaves as if it weren't there.
          To do:   Write "mail.acme.com." with its final dot.

        acme.zone:8: error: acme.com has no final dot, so it means acme.com.acme.com [missing-dot]
          Symptom: Visitors to www.acme.com get "server not found".
          To do:   Write "acme.com." with its final dot, or add the longer name if it was meant.

        acme.zone:7: warning: mail.acme.com has no final dot, so it means mail.acme.com.acme.com [likely-missing-dot]
          Symptom: None yet. Once the other dots are added: Mail to acme.com is delayed or bounces.
          To do:   Write "mail.acme.com." with its final dot.

        Checked acme.com (7 records in acme.zone).
        2 errors, 1 warning, 0 unverified.

        """,
    }
  })
}

test "a target that other forgotten dots lead outside keeps its unverified finding" with scenarios {
  with_tool(() => {
    zone = """
      $ORIGIN acme.com.
      @ SOA web.acme.com admin 1 2 3 4 5
      @ NS ns1
      ns1 A 192.0.2.53
      @ A 192.0.2.1
      web.acme.com CNAME sites.builder.net.
      www CNAME web.acme.com
      mail.acme.com TXT x
       TXT y
      @ MX 10 mail.acme.com
      """
    write_file("acme.zone", zone)
    expect run_command("check acme.zone") == CommandResult {
      exit_code: 1,
      stdout: """
        acme.zone:6: error: web.acme.com has no final dot, so this record is for web.acme.com.acme.com [missing-dot]
          Symptom: This CNAME record seems to be ignored: web.acme.com behaves as if it weren't there.
          To do:   Write "web.acme.com." with its final dot.

        acme.zone:8: error: mail.acme.com has no final dot, so this record is for mail.acme.com.acme.com [missing-dot]
          Symptom: This TXT record seems to be ignored: mail.acme.com behaves as if it weren't there.
          To do:   Write "mail.acme.com." with its final dot.

        acme.zone:10: error: mail.acme.com has no final dot, so it means mail.acme.com.acme.com [missing-dot]
          Symptom: Mail to acme.com is delayed or bounces.
          To do:   Write "mail.acme.com." with its final dot, or add the longer name if it was meant.

        acme.zone:2: warning: web.acme.com has no final dot, so it means web.acme.com.acme.com [likely-missing-dot]
          Symptom: Updates or mail meant for the zone's administrator get lost.
          To do:   Write "web.acme.com." with its final dot, or add the longer name if it was meant.

        acme.zone:7: warning: web.acme.com has no final dot, so it means web.acme.com.acme.com [likely-missing-dot]
          Symptom: None yet. Once the other dots are added: Visitors to www.acme.com get "server not found".
          To do:   Write "web.acme.com." with its final dot.

        acme.zone:6: unverified: web.acme.com.acme.com is an alias of sites.builder.net, and sites.builder.net is outside the supplied zones [unverified-target]
          Symptom: None if sites.builder.net works. If it doesn't: Visitors to web.acme.com.acme.com get "server not found".
          To do:   Look up sites.builder.net in live DNS, or supply its zone too.

        acme.zone:7: unverified: www.acme.com is an alias of web.acme.com.acme.com, and sites.builder.net is outside the supplied zones (web.acme.com.acme.com -> sites.builder.net) [unverified-target]
          Symptom: None if sites.builder.net works. If it doesn't: Visitors to www.acme.com get "server not found".
          To do:   Look up sites.builder.net in live DNS, or supply its zone too.

        Checked acme.com (9 records in acme.zone).
        3 errors, 2 warnings, 2 unverified.

        """,
    }
  })
}

test "a target is judged by what its record needs" with scenarios {
  with_tool(() => {
    lines = """
      @ MX 10 mail
      mail CNAME ns1
      note TXT x
      blog CNAME note
      _sip._tcp SRV 0 0 5060 note
      v4 A 192.0.2.1
      v4 ANAME v4
      @ TXT "v=spf1 include:_spf.acme.com -all"
      _spf TXT "v=spf1 redirect=ACME.com"
      """
    expect check_acme(lines) == CommandResult {
      exit_code: 1,
      stdout: """
        acme.zone:9: error: _sip._tcp.acme.com points to note.acme.com, but note.acme.com has no address [missing-address]
          Symptom: Apps that look for the service _sip._tcp.acme.com can't connect.
          To do:   Add the record that note.acme.com needs, or correct the name.

        acme.zone:11: error: v4.acme.com is an alias of v4.acme.com, but the aliases go round in a loop (v4.acme.com -> v4.acme.com) [alias-loop]
          Symptom: Visitors to v4.acme.com get "server not found".
          To do:   Point one of these aliases at a name that has an address.

        acme.zone:12: error: the sender list of acme.com has include:_spf.acme.com, but that leads back to acme.com [sender-list-loop]
          Symptom: Mail from acme.com fails its SPF check, and lands in spam or bounces.
          To do:   Remove one of the terms in the loop.

        acme.zone:13: error: the sender list of _spf.acme.com has redirect=ACME.com, but that leads back to _spf.acme.com [sender-list-loop]
          Symptom: Mail from _spf.acme.com fails its SPF check, and lands in spam or bounces.
          To do:   Remove one of the terms in the loop.

        acme.zone:5: warning: mail for acme.com goes to mail.acme.com, which is an alias, and MX records mustn't name one [server-is-alias]
          Symptom: With software that keeps to that rule: Mail to acme.com is delayed or bounces.
          To do:   Name the server itself, ns1.acme.com.

        acme.zone:8: warning: blog.acme.com is an alias of note.acme.com, but note.acme.com has no address [alias-without-address]
          Symptom: Visitors to blog.acme.com get "server not found".
          To do:   Add the record that note.acme.com needs, or correct the name.

        Checked acme.com (12 records in acme.zone).
        4 errors, 2 warnings, 0 unverified.

        """,
    }
  })
}

test "a second ALIAS record with another target is an error" with scenarios {
  with_tool(() => {
    lines = "@ A 192.0.2.1\nx ALIAS @\nx ALIAS y\ny CNAME x\nshop ALIAS @\nshop ANAME ACME.com."
    expect check_acme(lines) == CommandResult {
      exit_code: 1,
      stdout: """
        acme.zone:7: error: x.acme.com already has a different ALIAS record, on line 6 [rival-aliases]
          Symptom: The server refuses the zone, or visitors to x.acme.com reach one target or the other.
          To do:   Keep just one of them.

        Checked acme.com (9 records in acme.zone).
        1 error, 0 warnings, 0 unverified.

        """,
    }
  })
}

test "a loop that only IPv4 visitors meet is reported" with scenarios {
  with_tool(() => {
    lines = """
      @ AAAA 2001:db8::1
      @ ALIAS www
      www CNAME @
      """
    expect check_acme(lines) == CommandResult {
      exit_code: 1,
      stdout: """
        acme.zone:6: error: acme.com is an alias of www.acme.com, but the aliases go round in a loop (www.acme.com -> acme.com -> www.acme.com) [alias-loop]
          Symptom: Visitors to acme.com get "server not found".
          To do:   Point one of these aliases at a name that has an address.

        acme.zone:7: error: www.acme.com is an alias of acme.com, but the aliases go round in a loop (acme.com -> www.acme.com -> acme.com) [alias-loop]
          Symptom: Visitors to www.acme.com get "server not found".
          To do:   Point one of these aliases at a name that has an address.

        Checked acme.com (6 records in acme.zone).
        2 errors, 0 warnings, 0 unverified.

        """,
    }
  })
}

test "a parent and a child that disagree get warnings" with scenarios {
  with_tool(() => {
    lines = """
      shop NS ns.shop
      shop NS ns2.shop
      ns.shop A 192.0.2.7
      www.shop A 192.0.2.1
      """
    child = """
      $ORIGIN shop.acme.com.
      @ SOA ns admin 1 2 3 4 5
      @ NS ns
      ns A 192.0.2.8
      ns2 A 192.0.2.9
      www A 192.0.2.1
      """
    write_file("acme.zone", acme_zone(lines))
    write_file("shop.zone", child)
    expect run_command("check acme.zone shop.zone") == CommandResult {
      stdout: """
        acme.zone:5: warning: the zone shop.acme.com lists other name servers than those that it's delegated to here [servers-differ]
          Symptom: Changes to shop.acme.com show up for some people and not for others.
          To do:   Give shop.acme.com the same NS records in both zones.

        acme.zone:6: warning: ns2.shop.acme.com is inside the zone that it serves, and acme.com doesn't give its address [missing-glue]
          Symptom: The website and mail of shop.acme.com are slow to reach, or can't be reached at all.
          To do:   Add an A or AAAA record for ns2.shop.acme.com to this file.

        acme.zone:7: warning: the zone shop.acme.com doesn't give ns.shop.acme.com the address 192.0.2.7 [stale-glue]
          Symptom: Names in shop.acme.com fail or show old records on some networks.
          To do:   Give ns.shop.acme.com the same addresses in both zones.

        acme.zone:8: warning: this A record for www.shop.acme.com is never used, because shop.acme.com is delegated to other servers [hidden-record]
          Symptom: Changes to this record have no effect.
          To do:   Move it to the zone shop.acme.com.

        shop.zone:6: warning: www.shop.acme.com is set up, but shop.acme.com has no address [bare-name-without-address]
          Symptom: The website opens with www in front, and gives "server not found" without it.
          To do:   Add an A or AAAA record for @.

        Checked acme.com (7 records in acme.zone).
        Checked shop.acme.com (5 records in shop.zone).
        0 errors, 5 warnings, 0 unverified.

        """,
    }
  })
}

test "mail settings that can't work are reported, and a . that means no service isn't"
    with scenarios {
  with_tool(() => {
    lines = """
      @ MX 0 .
      @ MX 10 mx1
      @ MX 20 mx2
      mx1 AAAA fd00::1
      mx1 ALIAS ns1
      mx2 A 10.0.0.5
      *.eu MX 0 .
      web.eu A 192.0.2.1
      _sip._tcp SRV 0 0 0 .
      @ TXT "v=DMARC1; p=reject"
      news TXT v=spf1 a -all
      """
    expect check_acme(lines) == CommandResult {
      exit_code: 1,
      stdout: """
        acme.zone:5: error: this says that acme.com takes no mail, but line 6 names a server [mail-refused]
          Symptom: Mail to acme.com bounces from some senders.
          To do:   Remove this record, if the name should get mail.

        acme.zone:15: error: a sender list has to begin with v=spf1 and a space, and this one reads "v=spf1a-all" [ignored-sender-list]
          Symptom: Receivers ignore it, so mail from news.acme.com may land in spam.
          To do:   Put the whole list inside one pair of straight quotes, with v=spf1 first.

        acme.zone:7: warning: mail for acme.com goes to mx2.acme.com, whose addresses can't be reached from the internet [private-mail-server]
          Symptom: Mail to acme.com is delayed or bounces.
          To do:   Give mx2.acme.com a public address, unless this zone is only for internal use.

        acme.zone:14: warning: this DMARC policy isn't at _dmarc.acme.com [misplaced-mail-policy]
          Symptom: The policy isn't applied, so forged mail gets through and bulk mail may be refused.
          To do:   Change its name to _dmarc.

        Checked acme.com (14 records in acme.zone).
        2 errors, 2 warnings, 0 unverified.

        """,
    }
  })
}

test "slips in a sender list get warnings" with scenarios {
  with_tool(() => {
    lines = """
      @ A 192.0.2.1
      @ TXT "v=spf1 include=_spf.google.com ra=postmaster -all"
      news TXT "v=spf1 ip4:0.0.0.0/0 -all"
      shop TXT "v=spf1 -ip4:0.0.0.0/0 ~ip6:::/0 -all"
      """
    expect check_acme(lines) == CommandResult {
      stdout: """
        acme.zone:6: warning: the sender list of acme.com has include=_spf.google.com, but receivers ignore it [unused-sender-term]
          Symptom: Mail from the servers that it lists lands in spam or bounces.
          To do:   Write ":" in place of "=".

        acme.zone:7: warning: the sender list of news.acme.com has ip4:0.0.0.0/0, which allows every server in the world [anyone-may-send]
          Symptom: Spammers can send mail as news.acme.com, and its real mail comes to be distrusted.
          To do:   List only the networks that send its mail.

        Checked acme.com (7 records in acme.zone).
        0 errors, 2 warnings, 0 unverified.

        """,
    }
  })
}

test "a third lookup that finds nothing is an error" with scenarios {
  with_tool(() => {
    lines = """
      @ A 192.0.2.1
      @ TXT "v=spf1 a:old.acme.com include:_spf.acme.com -all"
      _spf TXT "v=spf1 mx:acme.com a:gone.acme.com a:out.example.net -all"
      """
    expect check_acme(lines) == CommandResult {
      exit_code: 1,
      stdout: """
        acme.zone:6: error: the sender list of acme.com makes more than 2 lookups that find nothing [too-many-empty-lookups]
          Symptom: Mail from acme.com fails its SPF check, and lands in spam or bounces.
          To do:   Correct or remove the terms that find nothing.

        acme.zone:6: warning: the sender list of acme.com has a:old.acme.com, but old.acme.com doesn't exist [unused-sender-term]
          Symptom: Mail from the server that this was meant to allow lands in spam or bounces.
          To do:   Add the missing record, or correct or remove the term.

        acme.zone:7: warning: the sender list of _spf.acme.com has mx:acme.com, but acme.com has no MX record [unused-sender-term]
          Symptom: Mail from the server that this was meant to allow lands in spam or bounces.
          To do:   Add the missing record, or correct or remove the term.

        acme.zone:7: warning: the sender list of _spf.acme.com has a:gone.acme.com, but gone.acme.com doesn't exist [unused-sender-term]
          Symptom: Mail from the server that this was meant to allow lands in spam or bounces.
          To do:   Add the missing record, or correct or remove the term.

        acme.zone:7: unverified: the sender list of _spf.acme.com has a:out.example.net, but out.example.net is outside the supplied zones [unverified-target]
          Symptom: None if it works. If it doesn't: Mail from _spf.acme.com may land in spam.
          To do:   Test this sender list against live DNS.

        Checked acme.com (6 records in acme.zone).
        1 error, 3 warnings, 1 unverified.

        """,
    }
  })
}

test "an mx term may find ten different servers, and no more" with scenarios {
  with_tool(() => {
    var lines = """
      @ A 192.0.2.1
      @ TXT "v=spf1 mx -all"
      news TXT "v=spf1 include:acme.com -all"
      ten TXT "v=spf1 mx -all"

      """
    for n in 1..=11 { lines.add("@ MX {n} m{n}\nm{n} A 192.0.2.{100 + n}\n") }
    for n in 1..=10 { lines.add("ten MX {n} m{n}\n") }
    expect check_acme(lines + "ten MX 20 M1") == CommandResult {
      exit_code: 1,
      stdout: """
        acme.zone:6: error: the sender list of acme.com has mx, but acme.com has more than 10 mail servers [too-many-lookups]
          Symptom: Mail from acme.com fails its SPF check, and lands in spam or bounces.
          To do:   List their addresses with ip4: and ip6:.

        acme.zone:7: error: the sender list of news.acme.com has include:acme.com, but the list of acme.com is broken [includes-broken-list]
          Symptom: Mail from news.acme.com fails its SPF check, and lands in spam or bounces.
          To do:   Mend that list first.

        Checked acme.com (40 records in acme.zone).
        2 errors, 0 warnings, 0 unverified.

        """,
    }
  })
}

test "a DKIM record with no key is an error, even with no version tag" with scenarios {
  with_tool(() => {
    lines = """
      s1._domainkey TXT k=rsa; p=MIGf
      s2._domainkey.shop TXT "k=rsa; MIGf"
      s3._domainkey TXT "k=rsa; " "p=MIGf"
      s4._domainkey TXT "p="
      _domainkey TXT "t=y; o=~"
      _adsp._domainkey TXT "dkim=all"
      note TXT "k=rsa"
      """
    expect check_acme(lines) == CommandResult {
      exit_code: 1,
      stdout: """
        acme.zone:5: error: this DKIM record has no key in a p= tag [bad-signing-key]
          Symptom: Signed mail fails its DKIM check, and lands in spam or bounces.
          To do:   Add the key. Put the whole text in quotes, since a ; outside them begins a comment.

        acme.zone:6: error: this DKIM record has no key in a p= tag [bad-signing-key]
          Symptom: Signed mail fails its DKIM check, and lands in spam or bounces.
          To do:   Add the key. Put the whole text in quotes, since a ; outside them begins a comment.

        Checked acme.com (10 records in acme.zone).
        2 errors, 0 warnings, 0 unverified.

        """,
    }
  })
}

test "a text at _dmarc that was meant as a policy is judged as one" with scenarios {
  with_tool(() => {
    lines = """
      _dmarc TXT "p=reject; v=DMARC1"
      _dmarc.a TXT "v=DMRAC1; p=reject"
      _dmarc.b TXT DMARC1; p=reject
      _dmarc.c TXT "v=DMARC1; p=reject; sp=rejct"
      _dmarc.d TXT "v=DMARC1; p=none; SP = Reject; pct=200"
      _dmarc.d TXT "verify=4f1c"
      @ TXT "p=reject"
      """
    expect check_acme(lines) == CommandResult {
      exit_code: 1,
      stdout: """
        acme.zone:5: error: this DMARC policy doesn't begin with exactly v=DMARC1; [bad-mail-policy]
          Symptom: The policy isn't applied, so forged mail gets through and bulk mail may be refused.
          To do:   Correct its first tag.

        acme.zone:6: error: this DMARC policy doesn't begin with exactly v=DMARC1; [bad-mail-policy]
          Symptom: The policy isn't applied, so forged mail gets through and bulk mail may be refused.
          To do:   Correct its first tag.

        acme.zone:7: error: this DMARC policy doesn't begin with exactly v=DMARC1; [bad-mail-policy]
          Symptom: The policy isn't applied, so forged mail gets through and bulk mail may be refused.
          To do:   Correct its first tag.

        acme.zone:8: error: this DMARC policy has an sp= that isn't none, quarantine or reject [bad-mail-policy]
          Symptom: The policy isn't applied, so forged mail gets through and bulk mail may be refused.
          To do:   Correct or remove that tag.

        Checked acme.com (10 records in acme.zone).
        4 errors, 0 warnings, 0 unverified.

        """,
    }
  })
}
