// Runs `check`, and reads all that it prints.
import server/scenarios { CommandResult, run_command, write_file }
import ../main { acme_zone, basics, with_tool }

fn check_acme(lines: Str) -> CommandResult {
  write_file("acme.zone", acme_zone(lines))
  run_command("check acme.zone")
}

test "a healthy zone has no findings" with scenarios {
  with_tool(() => {
    zone = """
      $TTL 1h
      @    SOA ns admin ( 1 2h 15m 2w 5m ) ; serial and timers
           NS  ns
           A   192.0.2.1
      ns   A   192.0.2.53
      www  CNAME @
      """
    write_file("example.com.zone", zone)
    expect run_command("check example.com.zone") == CommandResult {
      stdout: """
        Checked example.com (5 records in example.com.zone).
        0 errors, 0 warnings, 0 unverified.

        """,
    }
  })
}

test "each finding gives its line and symptom, and errors come first" with scenarios {
  with_tool(() => {
    write_file("ticket", "{basics}$INCLUDE more\nshop A 192.0.2")
    expect run_command("check --origin Example.NET ticket") == CommandResult {
      exit_code: 1,
      stdout: """
        ticket:5: error: the A record needs one IPv4 address [unreadable-line]
          Symptom: The server rejects this record or the whole zone, so changes don't take effect.
          To do:   Correct the line, and check the zone again.

        ticket:4: unverified: the checker doesn't read $INCLUDE lines [skipped-line]
          Symptom: Unknown. A name that this line might define is never called missing.
          To do:   To have its records checked, write them out in this file.

        Checked example.net (4 records in ticket).
        1 error, 0 warnings, 1 unverified.

        """,
    }
  })
}

const bakery: [u8] = embed "../../examples/bakery.example.zone"
const hosting: [u8] = embed "../../examples/hosting.example.zone"
const shop: [u8] = embed "../../examples/shop.bakery.example.zone"

test "the example zones" with scenarios {
  with_tool(() => {
    write_file("bakery", bakery)
    write_file("hosting", hosting)
    write_file("shop", shop)
    headings = run_command("check bakery hosting shop").stdout
      .lines()
      .filter(line => line.ends_with("]"))
      .map(line => "{line.cut(' ').0} {line.cut_last(' ').1 else ""}")
    expect headings == [
      "bakery:8: [missing-dot]",
      "bakery:9: [sender-list-loop]",
      "bakery:13: [alias-loop]",
      "bakery:14: [alias-loop]",
      "bakery:15: [mixed-alias]",
      "hosting:7: [sender-list-loop]",
      "bakery:18: [wildcard-gap]",
      "bakery:15: [unverified-target]",
    ]
  })
}

test "an indented name is reported even if it's spelled like a type" with scenarios {
  with_tool(() => {
    lines = """
      @ A 192.0.2.1
      www A 192.0.2.1
       cert IN A 192.0.2.2
       uri CNAME www
       RRSIG A 13 3 3600 20270201000000 20270101000000 12345 acme.com. AAAA
       NSEC acme.com. A RRSIG NSEC
      """
    expect check_acme(lines) == CommandResult {
      exit_code: 1,
      stdout: """
        acme.zone:7: error: cert looks like a name (a name has to begin its line, with no indent) [unreadable-line]
          Symptom: The server rejects this record or the whole zone, so changes don't take effect.
          To do:   Correct the line, and check the zone again.

        acme.zone:8: error: uri looks like a name (a name has to begin its line, with no indent) [unreadable-line]
          Symptom: The server rejects this record or the whole zone, so changes don't take effect.
          To do:   Correct the line, and check the zone again.

        Checked acme.com (9 records in acme.zone).
        2 errors, 0 warnings, 0 unverified.

        """,
    }
  })
}

test "one forgotten dot doesn't hide the others" with scenarios {
  with_tool(() => {
    lines = """
      @ A 192.0.2.1
      mail.acme.com A 192.0.2.25
      @ MX 10 mail.acme.com
      www CNAME acme.com
      """
    expect check_acme(lines) == CommandResult {
      exit_code: 1,
      stdout: """
        acme.zone:6: error: mail.acme.com has no final dot, so this record is for mail.acme.com.acme.com [missing-dot]
          Symptom: This A record seems to be ignored: mail.acme.com behaves as if it weren't there.
          To do:   Write "mail.acme.com." with its final dot.

        acme.zone:8: error: acme.com has no final dot, so it means acme.com.acme.com [missing-dot]
          Symptom: Visitors to www.acme.com get "server not found".
          To do:   Write "acme.com." with its final dot, or add the longer name if it was meant.

        acme.zone:7: warning: mail.acme.com has no final dot, so it means mail.acme.com.acme.com [likely-missing-dot]
          Symptom: None yet. Once the other dots are added: Mail to acme.com is delayed or bounces.
          To do:   Write "mail.acme.com." with its final dot.

        Checked acme.com (7 records in acme.zone).
        2 errors, 1 warning, 0 unverified.

        """,
    }
  })
}

test "a second ALIAS record with another target is an error" with scenarios {
  with_tool(() => {
    lines = "@ A 192.0.2.1\nx ALIAS @\nx ALIAS y\ny CNAME x\nshop ALIAS @\nshop ANAME ACME.com."
    expect check_acme(lines) == CommandResult {
      exit_code: 1,
      stdout: """
        acme.zone:7: error: x.acme.com already has a different ALIAS record, on line 6 [rival-aliases]
          Symptom: The server refuses the zone, or visitors to x.acme.com reach one target or the other.
          To do:   Keep just one of them.

        Checked acme.com (9 records in acme.zone).
        1 error, 0 warnings, 0 unverified.

        """,
    }
  })
}

test "a loop that only IPv4 visitors meet is reported" with scenarios {
  with_tool(() => {
    lines = """
      @ AAAA 2001:db8::1
      @ ALIAS www
      www CNAME @
      """
    expect check_acme(lines) == CommandResult {
      exit_code: 1,
      stdout: """
        acme.zone:6: error: acme.com is an alias of www.acme.com, but the aliases go round in a loop (www.acme.com -> acme.com -> www.acme.com) [alias-loop]
          Symptom: Visitors to acme.com get "server not found".
          To do:   Point one of these aliases at a name that has an address.

        acme.zone:7: error: www.acme.com is an alias of acme.com, but the aliases go round in a loop (acme.com -> www.acme.com -> acme.com) [alias-loop]
          Symptom: Visitors to www.acme.com get "server not found".
          To do:   Point one of these aliases at a name that has an address.

        Checked acme.com (6 records in acme.zone).
        2 errors, 0 warnings, 0 unverified.

        """,
    }
  })
}

test "slips in a sender list get warnings" with scenarios {
  with_tool(() => {
    lines = """
      @ A 192.0.2.1
      @ TXT "v=spf1 include=_spf.google.com ra=postmaster -all"
      news TXT "v=spf1 ip4:0.0.0.0/0 -all"
      shop TXT "v=spf1 -ip4:0.0.0.0/0 ~ip6:::/0 -all"
      """
    expect check_acme(lines) == CommandResult {
      stdout: """
        acme.zone:6: warning: the sender list of acme.com has include=_spf.google.com, but receivers ignore it [unused-sender-term]
          Symptom: Mail from the servers that it lists lands in spam or bounces.
          To do:   Write ":" in place of "=".

        acme.zone:7: warning: the sender list of news.acme.com has ip4:0.0.0.0/0, which allows every server in the world [anyone-may-send]
          Symptom: Spammers can send mail as news.acme.com, and its real mail comes to be distrusted.
          To do:   List only the networks that send its mail.

        Checked acme.com (7 records in acme.zone).
        0 errors, 2 warnings, 0 unverified.

        """,
    }
  })
}

test "a third lookup that finds nothing is an error" with scenarios {
  with_tool(() => {
    lines = """
      @ A 192.0.2.1
      @ TXT "v=spf1 a:old.acme.com include:_spf.acme.com -all"
      _spf TXT "v=spf1 mx:acme.com a:gone.acme.com a:out.example.net -all"
      """
    expect check_acme(lines) == CommandResult {
      exit_code: 1,
      stdout: """
        acme.zone:6: error: the sender list of acme.com makes more than 2 lookups that find nothing [too-many-empty-lookups]
          Symptom: Mail from acme.com fails its SPF check, and lands in spam or bounces.
          To do:   Correct or remove the terms that find nothing.

        acme.zone:6: warning: the sender list of acme.com has a:old.acme.com, but old.acme.com doesn't exist [unused-sender-term]
          Symptom: Mail from the server that this was meant to allow lands in spam or bounces.
          To do:   Add the missing record, or correct or remove the term.

        acme.zone:7: warning: the sender list of _spf.acme.com has mx:acme.com, but acme.com has no MX record [unused-sender-term]
          Symptom: Mail from the server that this was meant to allow lands in spam or bounces.
          To do:   Add the missing record, or correct or remove the term.

        acme.zone:7: warning: the sender list of _spf.acme.com has a:gone.acme.com, but gone.acme.com doesn't exist [unused-sender-term]
          Symptom: Mail from the server that this was meant to allow lands in spam or bounces.
          To do:   Add the missing record, or correct or remove the term.

        acme.zone:7: unverified: the sender list of _spf.acme.com has a:out.example.net, but out.example.net is outside the supplied zones [unverified-target]
          Symptom: None if it works. If it doesn't: Mail from _spf.acme.com may land in spam.
          To do:   Test this sender list against live DNS.

        Checked acme.com (6 records in acme.zone).
        1 error, 3 warnings, 1 unverified.

        """,
    }
  })
}

test "an mx term may find ten different servers, and no more" with scenarios {
  with_tool(() => {
    var lines = """
      @ A 192.0.2.1
      @ TXT "v=spf1 mx -all"
      news TXT "v=spf1 include:acme.com -all"
      ten TXT "v=spf1 mx -all"

      """
    for n in 1..=11 { lines.add("@ MX {n} m{n}\nm{n} A 192.0.2.{100 + n}\n") }
    for n in 1..=10 { lines.add("ten MX {n} m{n}\n") }
    expect check_acme(lines + "ten MX 20 M1") == CommandResult {
      exit_code: 1,
      stdout: """
        acme.zone:6: error: the sender list of acme.com has mx, but acme.com has more than 10 mail servers [too-many-lookups]
          Symptom: Mail from acme.com fails its SPF check, and lands in spam or bounces.
          To do:   List their addresses with ip4: and ip6:.

        acme.zone:7: error: the sender list of news.acme.com has include:acme.com, but the list of acme.com is broken [includes-broken-list]
          Symptom: Mail from news.acme.com fails its SPF check, and lands in spam or bounces.
          To do:   Mend that list first.

        Checked acme.com (40 records in acme.zone).
        2 errors, 0 warnings, 0 unverified.

        """,
    }
  })
}

test "a DKIM record with no key is an error, even with no version tag" with scenarios {
  with_tool(() => {
    lines = """
      s1._domainkey TXT k=rsa; p=MIGf
      s2._domainkey.shop TXT "k=rsa; MIGf"
      s3._domainkey TXT "k=rsa; " "p=MIGf"
      s4._domainkey TXT "p="
      _domainkey TXT "t=y; o=~"
      _adsp._domainkey TXT "dkim=all"
      note TXT "k=rsa"
      """
    expect check_acme(lines) == CommandResult {
      exit_code: 1,
      stdout: """
        acme.zone:5: error: this DKIM record has no key in a p= tag [bad-signing-key]
          Symptom: Signed mail fails its DKIM check, and lands in spam or bounces.
          To do:   Add the key. Put the whole text in quotes, since a ; outside them begins a comment.

        acme.zone:6: error: this DKIM record has no key in a p= tag [bad-signing-key]
          Symptom: Signed mail fails its DKIM check, and lands in spam or bounces.
          To do:   Add the key. Put the whole text in quotes, since a ; outside them begins a comment.

        Checked acme.com (10 records in acme.zone).
        2 errors, 0 warnings, 0 unverified.

        """,
    }
  })
}

test "a text at _dmarc that was meant as a policy is judged as one" with scenarios {
  with_tool(() => {
    lines = """
      _dmarc TXT "p=reject; v=DMARC1"
      _dmarc.a TXT "v=DMRAC1; p=reject"
      _dmarc.b TXT DMARC1; p=reject
      _dmarc.c TXT "v=DMARC1; p=reject; sp=rejct"
      _dmarc.d TXT "v=DMARC1; p=none; SP = Reject; pct=200"
      _dmarc.d TXT "verify=4f1c"
      @ TXT "p=reject"
      """
    expect check_acme(lines) == CommandResult {
      exit_code: 1,
      stdout: """
        acme.zone:5: error: this DMARC policy doesn't begin with exactly v=DMARC1; [bad-mail-policy]
          Symptom: The policy isn't applied, so forged mail gets through and bulk mail may be refused.
          To do:   Correct its first tag.

        acme.zone:6: error: this DMARC policy doesn't begin with exactly v=DMARC1; [bad-mail-policy]
          Symptom: The policy isn't applied, so forged mail gets through and bulk mail may be refused.
          To do:   Correct its first tag.

        acme.zone:7: error: this DMARC policy doesn't begin with exactly v=DMARC1; [bad-mail-policy]
          Symptom: The policy isn't applied, so forged mail gets through and bulk mail may be refused.
          To do:   Correct its first tag.

        acme.zone:8: error: this DMARC policy has an sp= that isn't none, quarantine or reject [bad-mail-policy]
          Symptom: The policy isn't applied, so forged mail gets through and bulk mail may be refused.
          To do:   Correct or remove that tag.

        Checked acme.com (10 records in acme.zone).
        4 errors, 0 warnings, 0 unverified.

        """,
    }
  })
}
