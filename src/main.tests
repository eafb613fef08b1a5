// These tests run the real main on a simulated machine.
import server/scenarios { CommandResult, run_command, start_command, write_file }

// The three lines that a zone needs if it's to have no findings. They don't name the zone.
const basics = """
  @ SOA ns1 admin 1 2 3 4 5
  @ NS ns1
  ns1 A 192.0.2.53

  """

// The zone acme.com, in which these lines count from 5.
fn acme_zone(lines: Str) -> Text { "$ORIGIN acme.com.\n{basics}{lines}\n" }

fn with_tool(scene: fn()) { scenarios.run(main, autostart: false, scene) }

fn check_acme(lines: Str) -> CommandResult {
  write_file("acme.zone", acme_zone(lines))
  run_command("check acme.zone")
}

fn compare_zones(before: Str, after: Str, more_arguments: Str = "") -> CommandResult {
  write_file("old.zone", before)
  write_file("new.zone", after)
  run_command("compare old.zone new.zone {more_arguments}")
}

fn refusal(message: Str) -> CommandResult {
  CommandResult { exit_code: 2, stderr: "whydns: {message}\n" }
}

test "a healthy zone has no findings" with scenarios {
  with_tool(() => {
    zone = """
      $TTL 1h
      @    SOA ns admin ( 1 2h 15m 2w 5m ) ; serial and timers
           NS  ns
           A   192.0.2.1
      ns   A   192.0.2.53
      www  CNAME @
      """
    write_file("example.com.zone", zone)
    expect run_command("check example.com.zone") == CommandResult {
      stdout: """
        Checked example.com (5 records in example.com.zone).
        0 errors, 0 warnings, 0 unverified.

        """,
    }
  })
}

test "each finding gives its line and symptom, and errors come first" with scenarios {
  with_tool(() => {
    write_file("ticket", "{basics}$INCLUDE more\nshop A 192.0.2")
    expect run_command("check --origin Example.NET ticket") == CommandResult {
      exit_code: 1,
      stdout: """
        ticket:5: error: the A record needs one IPv4 address [unreadable-line]
          Symptom: The server rejects this record or the whole zone, so changes don't take effect.
          To do:   Correct the line, and check the zone again.

        ticket:4: unverified: the checker doesn't read $INCLUDE lines [skipped-line]
          Symptom: Unknown. A name that this line might define is never called missing.
          To do:   To have its records checked, write them out in this file.

        Checked example.net (4 records in ticket).
        1 error, 0 warnings, 1 unverified.

        """,
    }
  })
}

test "input that can't be checked exits with 2" with scenarios {
  with_tool(() => {
    write_file("ticket", basics)
    write_file("example.com.zone", basics)
    expect run_command("check gone") == refusal("gone: no such file or folder")
    expect run_command("check ticket") == refusal(
      "ticket: it has no $ORIGIN line or SOA record that names its zone, so pass --origin"
    )
    expect run_command("check --origin a.test ticket ticket")
      == refusal("give --origin once for each file, or not at all")
    expect run_command("check --origin a..test ticket")
      == refusal("\"a..test\" isn't a valid name: it has two dots in a row, or begins with one")
    expect run_command("check example.com.zone example.com.zone")
      == refusal("example.com.zone: an earlier file is also the zone example.com")
    expect run_command("trace www.example.com example.com.zone --type B")
      == refusal("--type can't be \"B\" (see trace --help)")
    expect run_command("check").exit_code == 2
  })
}

test "trace shows each alias, delegation and wildcard on the way" with scenarios {
  with_tool(() => {
    write_file("example.com.zone", "{basics}shop NS ns1\nbuy CNAME cart.shop")
    write_file("shop.example.com.zone", "@ NS ns1.example.com.\n* A 192.0.2.9")
    expect run_command("trace BUY.example.com example.com.zone shop.example.com.zone")
      == CommandResult {
        stdout: """
          buy.example.com -> cart.shop.example.com
            example.com.zone:5: buy.example.com CNAME cart.shop
            example.com.zone:4: shop.example.com NS ns1
            shop.example.com.zone:2: *.shop.example.com A 192.0.2.9
          Found: cart.shop.example.com is answered by the wildcard *.shop.example.com.

          """,
      }
  })
}

test "trace exits with 1 only if the name is broken" with scenarios {
  with_tool(() => {
    write_file("example.com.zone", basics)
    expect run_command("trace example.com example.com.zone --type MX") == CommandResult {
      exit_code: 1,
      stdout: "example.com\nBroken: example.com has no MX record.\n",
    }

    expect run_command("trace example.net example.com.zone") == CommandResult {
      stdout: "example.net\nUnverified: example.net is outside the supplied zones.\n",
    }
  })
}

test "trace doesn't pass over unread lines in silence" with scenarios {
  with_tool(() => {
    write_file("a.test", "$ORIGIN a.test\n@ A 192.0.2.1\nwww..a.test. A 192.0.2.1\n$INCLUDE more")
    expect run_command("trace a.test a.test") == CommandResult {
      stdout: "a.test\n  a.test:2: a.test A 192.0.2.1\nFound: a.test has its own address.\n",
      stderr: """
        whydns: a.test:1 was read as if it had a final dot, so a server may answer otherwise: the name in this $ORIGIN line has no final dot, so it means a.test.a.test
        whydns: a.test:3 wasn't read: www..a.test. isn't a valid name: it has two dots in a row, or begins with one
        whydns: a.test:4 wasn't read: the checker doesn't read $INCLUDE lines

        """,
    }
  })
}

test "trace says when its answer rests on a dot that it added" with scenarios {
  with_tool(() => {
    write_file("a.test", "$ORIGIN a.test.\n$ORIGIN shop.a.test\nwww A 192.0.2.1")
    expect run_command("trace www.shop.a.test a.test").stderr
      == "whydns: a.test:2 was read as if it had a final dot, so a server may answer otherwise: "
        + "the name in this $ORIGIN line has no final dot, so it means shop.a.test.a.test\n"
  })
}

test "the endings of a file's name aren't part of its zone's" with scenarios {
  with_tool(() => {
    write_file("acme.com.zone.txt", basics + "@ A 192.0.2.1\nwww CNAME gone.acme.com.")
    write_file("db.Acme.co.uk.bak", basics + "@ A 192.0.2.1\nwww CNAME acme.com.")
    expect run_command("check acme.com.zone.txt db.Acme.co.uk.bak") == CommandResult {
      exit_code: 1,
      stdout: """
        acme.com.zone.txt:5: error: www.acme.com is an alias of gone.acme.com, but gone.acme.com doesn't exist [missing-target]
          Symptom: Visitors to www.acme.com get "server not found".
          To do:   Add the record that gone.acme.com needs, or correct the name.

        Checked acme.com (5 records in acme.com.zone.txt).
        Checked acme.co.uk (5 records in db.Acme.co.uk.bak).
        1 error, 0 warnings, 0 unverified.

        """,
    }
  })
}

test "a file is refused if its name has to name the zone, and doesn't" with scenarios {
  with_tool(() => {
    file = each("acme.com (1).txt", "acme.com.backup")
    write_file(file, basics + "@ A 192.0.2.1\nwww CNAME gone.acme.com.")
    expect run_command("{each("check", "trace www.acme.com")} '{file}'") == refusal(
      "{file}: it has no $ORIGIN line or SOA record that names its zone, so pass --origin"
    )
  })
}

test "slips in a sender list get warnings" with scenarios {
  with_tool(() => {
    lines = """
      @ A 192.0.2.1
      @ TXT "v=spf1 include=_spf.google.com ra=postmaster -all"
      news TXT "v=spf1 ip4:0.0.0.0/0 -all"
      shop TXT "v=spf1 -ip4:0.0.0.0/0 ~ip6:::/0 -all"
      """
    expect check_acme(lines) == CommandResult {
      stdout: """
        acme.zone:6: warning: the sender list of acme.com has include=_spf.google.com, but receivers ignore it [unused-sender-term]
          Symptom: Mail from the servers that it lists lands in spam or bounces.
          To do:   Write ":" in place of "=".

        acme.zone:7: warning: the sender list of news.acme.com has ip4:0.0.0.0/0, which allows every server in the world [anyone-may-send]
          Symptom: Spammers can send mail as news.acme.com, and its real mail comes to be distrusted.
          To do:   List only the networks that send its mail.

        Checked acme.com (7 records in acme.zone).
        0 errors, 2 warnings, 0 unverified.

        """,
    }
  })
}

test "a third lookup that finds nothing is an error" with scenarios {
  with_tool(() => {
    lines = """
      @ A 192.0.2.1
      @ TXT "v=spf1 a:old.acme.com include:_spf.acme.com -all"
      _spf TXT "v=spf1 mx:acme.com a:gone.acme.com a:out.example.net -all"
      """
    expect check_acme(lines) == CommandResult {
      exit_code: 1,
      stdout: """
        acme.zone:6: error: the sender list of acme.com makes more than 2 lookups that find nothing [too-many-empty-lookups]
          Symptom: Mail from acme.com fails its SPF check, and lands in spam or bounces.
          To do:   Correct or remove the terms that find nothing.

        acme.zone:6: warning: the sender list of acme.com has a:old.acme.com, but old.acme.com doesn't exist [unused-sender-term]
          Symptom: Mail from the server that this was meant to allow lands in spam or bounces.
          To do:   Add the missing record, or correct or remove the term.

        acme.zone:7: warning: the sender list of _spf.acme.com has mx:acme.com, but acme.com has no MX record [unused-sender-term]
          Symptom: Mail from the server that this was meant to allow lands in spam or bounces.
          To do:   Add the missing record, or correct or remove the term.

        acme.zone:7: warning: the sender list of _spf.acme.com has a:gone.acme.com, but gone.acme.com doesn't exist [unused-sender-term]
          Symptom: Mail from the server that this was meant to allow lands in spam or bounces.
          To do:   Add the missing record, or correct or remove the term.

        acme.zone:7: unverified: the sender list of _spf.acme.com has a:out.example.net, but out.example.net is outside the supplied zones [unverified-target]
          Symptom: None if it works. If it doesn't: Mail from _spf.acme.com may land in spam.
          To do:   Test this sender list against live DNS.

        Checked acme.com (6 records in acme.zone).
        1 error, 3 warnings, 1 unverified.

        """,
    }
  })
}

test "an mx term may find ten different servers, and no more" with scenarios {
  with_tool(() => {
    var lines = """
      @ A 192.0.2.1
      @ TXT "v=spf1 mx -all"
      news TXT "v=spf1 include:acme.com -all"
      ten TXT "v=spf1 mx -all"

      """
    for n in 1..=11 { lines.add("@ MX {n} m{n}\nm{n} A 192.0.2.{100 + n}\n") }
    for n in 1..=10 { lines.add("ten MX {n} m{n}\n") }
    expect check_acme(lines + "ten MX 20 M1") == CommandResult {
      exit_code: 1,
      stdout: """
        acme.zone:6: error: the sender list of acme.com has mx, but acme.com has more than 10 mail servers [too-many-lookups]
          Symptom: Mail from acme.com fails its SPF check, and lands in spam or bounces.
          To do:   List their addresses with ip4: and ip6:.

        acme.zone:7: error: the sender list of news.acme.com has include:acme.com, but the list of acme.com is broken [includes-broken-list]
          Symptom: Mail from news.acme.com fails its SPF check, and lands in spam or bounces.
          To do:   Mend that list first.

        Checked acme.com (40 records in acme.zone).
        2 errors, 0 warnings, 0 unverified.

        """,
    }
  })
}

test "a second ALIAS record with another target is an error" with scenarios {
  with_tool(() => {
    lines = "@ A 192.0.2.1\nx ALIAS @\nx ALIAS y\ny CNAME x\nshop ALIAS @\nshop ANAME ACME.com."
    expect check_acme(lines) == CommandResult {
      exit_code: 1,
      stdout: """
        acme.zone:7: error: x.acme.com already has a different ALIAS record, on line 6 [rival-aliases]
          Symptom: The server refuses the zone, or visitors to x.acme.com reach one target or the other.
          To do:   Keep just one of them.

        Checked acme.com (9 records in acme.zone).
        1 error, 0 warnings, 0 unverified.

        """,
    }
  })
}

test "an indented name is reported even if it's spelled like a type" with scenarios {
  with_tool(() => {
    lines = """
      @ A 192.0.2.1
      www A 192.0.2.1
       cert IN A 192.0.2.2
       uri CNAME www
       RRSIG A 13 3 3600 20270201000000 20270101000000 12345 acme.com. AAAA
       NSEC acme.com. A RRSIG NSEC
      """
    expect check_acme(lines) == CommandResult {
      exit_code: 1,
      stdout: """
        acme.zone:7: error: cert looks like a name (a name has to begin its line, with no indent) [unreadable-line]
          Symptom: The server rejects this record or the whole zone, so changes don't take effect.
          To do:   Correct the line, and check the zone again.

        acme.zone:8: error: uri looks like a name (a name has to begin its line, with no indent) [unreadable-line]
          Symptom: The server rejects this record or the whole zone, so changes don't take effect.
          To do:   Correct the line, and check the zone again.

        Checked acme.com (9 records in acme.zone).
        2 errors, 0 warnings, 0 unverified.

        """,
    }
  })
}

const bakery: [u8] = embed "../examples/bakery.example.zone"
const hosting: [u8] = embed "../examples/hosting.example.zone"
const shop: [u8] = embed "../examples/shop.bakery.example.zone"

test "the example zones" with scenarios {
  with_tool(() => {
    write_file("bakery", bakery)
    write_file("hosting", hosting)
    write_file("shop", shop)
    headings = run_command("check bakery hosting shop").stdout
      .lines()
      .filter(line => line.ends_with("]"))
      .map(line => "{line.cut(' ').0} {line.cut_last(' ').1 else ""}")
    expect headings == [
      "bakery:8: [missing-dot]",
      "bakery:9: [sender-list-loop]",
      "bakery:13: [alias-loop]",
      "bakery:14: [alias-loop]",
      "bakery:15: [mixed-alias]",
      "hosting:7: [sender-list-loop]",
      "bakery:18: [wildcard-gap]",
      "bakery:15: [unverified-target]",
    ]
  })
}

test "control characters in a zone don't reach the terminal" with scenarios {
  with_tool(() => {
    write_file("a.test", "\u{1B}[2J CNAME \u{1B}x\n@ \u{1B} y\n$\u{1B}\n@ TXT \"v=spf1 \u{1B}\"")
    output = run_command(each("check a.test", "trace a.test a.test --type txt")).stdout
    expect output.contains(`\027`) and not output.has(0x1B)
  })
}

test "a reader that goes away ends the program quietly" with scenarios {
  with_tool(() => {
    write_file("example.com.zone", basics)
    process = start_command("check example.com.zone")
    process.close_output()
    expect process.wait_for_exit(1m) == 141
  })
}

test "hidden findings are still counted" with scenarios {
  with_tool(() => {
    lines = """
      @ A 192.0.2.1
      @ MX 10 mx1.mailer.net.
      @ MX 20 mx2.mailer.net.
      @ TXT "v=spf1 include:_spf.mailer.net -all"
      shop CNAME shops.stores.net.
      """
    write_file("acme.zone", acme_zone(lines))
    expect run_command("check --hide-unverified acme.zone") == CommandResult {
      stdout: """
        Checked acme.com (8 records in acme.zone).
        4 unverified findings not shown.
        0 errors, 0 warnings, 4 unverified.

        """,
    }
  })
}

test "errors and warnings aren't hidden, and the option may follow the files" with scenarios {
  with_tool(() => {
    lines = """
      @ A 192.0.2.1
      blog CNAME pages.blogs.net.
      @ TXT "v=spf1 +all"
      www CNAME web
      """
    write_file("acme.zone", acme_zone(lines))
    expect run_command("check acme.zone --hide-unverified") == CommandResult {
      exit_code: 1,
      stdout: """
        acme.zone:8: error: www.acme.com is an alias of web.acme.com, but web.acme.com doesn't exist [missing-target]
          Symptom: Visitors to www.acme.com get "server not found".
          To do:   Add the record that web.acme.com needs, or correct the name.

        acme.zone:7: warning: the sender list of acme.com allows every server in the world [anyone-may-send]
          Symptom: Spammers can send mail as acme.com, and its real mail comes to be distrusted.
          To do:   End the list with ~all or -all.

        Checked acme.com (7 records in acme.zone).
        1 unverified finding not shown.
        1 error, 1 warning, 1 unverified.

        """,
    }
  })
}

test "nothing is said of hiding if nothing was hidden" with scenarios {
  with_tool(() => {
    lines = "@ A 192.0.2.1\n@ MX 10 mail"
    write_file("acme.zone", acme_zone(lines))
    expect run_command("check --hide-unverified acme.zone") == CommandResult {
      exit_code: 1,
      stdout: """
        acme.zone:6: error: mail for acme.com goes to mail.acme.com, but mail.acme.com doesn't exist [missing-target]
          Symptom: Mail to acme.com is delayed or bounces.
          To do:   Add the record that mail.acme.com needs, or correct the name.

        Checked acme.com (5 records in acme.zone).
        1 error, 0 warnings, 0 unverified.

        """,
    }
  })
}

test "the hidden findings of every zone are counted together" with scenarios {
  with_tool(() => {
    lines = """
      @ A 192.0.2.1
      @ TXT "v=spf1 exists:%\{i}.ok.acme.com include:_spf.acme.net include:_spf.mailer.net -all"
      shop NS ns1.stores.net.
      order CNAME cart.shop
      """
    other = """
      $ORIGIN acme.net.
      @ SOA ns1.acme.com. admin 1 2 3 4 5
      @ NS ns1.acme.com.
      @ A 192.0.2.1
      www CNAME sites.builder.net.
      """
    write_file("net.zone", other)
    write_file("acme.zone", acme_zone(lines))
    expect run_command("check --hide-unverified acme.zone net.zone") == CommandResult {
      exit_code: 1,
      stdout: """
        acme.zone:6: error: the sender list of acme.com has include:_spf.acme.net, but _spf.acme.net doesn't exist [missing-sender-list]
          Symptom: Mail from acme.com fails its SPF check, and lands in spam or bounces.
          To do:   Publish a sender list at _spf.acme.net, or correct or remove the term.

        Checked acme.com (7 records in acme.zone).
        Checked acme.net (4 records in net.zone).
        5 unverified findings not shown.
        1 error, 0 warnings, 5 unverified.

        """,
    }
  })
}

test "a line that wasn't read is listed even if its finding is hidden" with scenarios {
  with_tool(() => {
    write_file("acme.zone", acme_zone("@ A 192.0.2.1\n$INCLUDE more\nshop A 192.0.2"))
    expect run_command("check --hide-unverified acme.zone") == CommandResult {
      exit_code: 1,
      stdout: """
        acme.zone:7: error: the A record needs one IPv4 address [unreadable-line]
          Symptom: The server rejects this record or the whole zone, so changes don't take effect.
          To do:   Correct the line, and check the zone again.

        Checked acme.com (5 records in acme.zone).
        1 unverified finding not shown.
        1 error, 0 warnings, 1 unverified.

        """,
      stderr: "whydns: acme.zone:6 wasn't read: the checker doesn't read $INCLUDE lines\n",
    }
  })
}

test "only check takes --hide-unverified" with scenarios {
  with_tool(() => {
    expect run_command("check --help").stdout.contains("--hide-unverified")

    write_file("example.com.zone", basics)
    command = each("trace example.com", "compare example.com.zone")
    refused = run_command("{command} --hide-unverified example.com.zone")
    expect refused.exit_code == 2 and refused.stdout == ""
    expect refused.stderr.contains("hide-unverified")
  })
}

test "another provider's export of the same zone has no changes" with scenarios {
  with_tool(() => {
    before = """
      @ A 192.0.2.1
      @ AAAA 2001:db8::1
      @ MX 10 mail
      @ MX 20 backup.mailer.net.
      @ TXT "v=spf1 include:_spf.mailer.net -all"
      mail A 192.0.2.25
      www CNAME @
      ftp CNAME gone
      blog CNAME pages.blogs.net.
      note TXT "one two"
      """
    after = """
      ACME.com. 3600 IN SOA ns1.acme.com. admin.acme.com. 2 2 3 4 5
      acme.com. 3600 IN NS NS1.acme.com.
      acme.com. 300 IN MX 20 Backup.Mailer.net.
      acme.com. 300 IN MX 10 mail.acme.com.
      acme.com. 300 IN TXT "v=spf1 include:_SPF.Mailer.net -all"
      acme.com. 300 IN A 192.0.2.1
      acme.com. 300 IN AAAA 2001:0DB8:0:0:0:0:0:1
      blog.acme.com. 300 IN CNAME Pages.Blogs.net.
      ftp.acme.com. 300 IN CNAME gone.acme.com.
      mail.acme.com. 300 IN A 192.0.2.25
      mail.acme.com. 300 IN A 192.0.2.25
      note.acme.com. 300 IN TXT "one " "two"
      ns1.acme.com. 300 IN A 192.0.2.53
      www.acme.com. 300 IN A 192.0.2.1
      www.acme.com. 300 IN AAAA 2001:db8::1
      """
    expect compare_zones(acme_zone(before), after) == CommandResult {
      stdout: """
        Compared acme.com (13 records in old.zone, 15 in new.zone).
        0 errors, 0 warnings, 0 unverified.

        """,
    }
  })
}

test "answers that changed or were gained get warnings" with scenarios {
  with_tool(() => {
    before = """
      @ A 192.0.2.1
      @ MX 10 mx1.mailer.net.
      @ MX 20 mx2.mailer.net.
      www CNAME web
      web A 192.0.2.9
      web A 192.0.2.10
      note TXT "key=AbC"
      api A 192.0.2.1
      ftp CNAME @
      """
    after = """
      @ A 192.0.2.1
      @ MX 30 mx1.mailer.net.
      @ MX 20 mx2.mailer.net.
      www CNAME web
      web A 192.0.2.9
      note TXT "key=abc"
      api ALIAS @
      shop A 192.0.2.30
      ftp CNAME @
      """
    expect compare_zones(acme_zone(before), acme_zone(after)) == CommandResult {
      stdout: """
        old.zone:10: warning: the address of web.acme.com changed [changed-answer]
          Before:  192.0.2.10, 192.0.2.9
          After:   192.0.2.9
          Symptom: Visitors to web.acme.com may reach a different server.
          To do:   Make sure that this was meant.

        old.zone:10: warning: the address of www.acme.com changed [changed-answer]
          Before:  192.0.2.10, 192.0.2.9
          After:   192.0.2.9
          Symptom: Visitors to www.acme.com may reach a different server.
          To do:   Make sure that this was meant.

        new.zone:6: warning: the MX records of acme.com changed [changed-answer]
          Before:  10 mx1.mailer.net, 20 mx2.mailer.net
          After:   20 mx2.mailer.net, 30 mx1.mailer.net
          Symptom: Mail to acme.com may go to a different server.
          To do:   Make sure that this was meant.

        new.zone:10: warning: the TXT records of note.acme.com changed [changed-answer]
          Before:  "key=AbC"
          After:   "key=abc"
          Symptom: Mail checks or ownership checks that read note.acme.com may give a different result.
          To do:   Make sure that this was meant.

        new.zone:12: warning: shop.acme.com gained an address [changed-answer]
          Before:  shop.acme.com doesn't exist
          After:   192.0.2.30
          Symptom: Visitors to shop.acme.com now reach a server.
          To do:   Make sure that this was meant.

        Compared acme.com (12 records in old.zone, 12 in new.zone).
        0 errors, 5 warnings, 0 unverified.

        """,
    }
  })
}

test "a change that involves an outside name is unverified" with scenarios {
  with_tool(() => {
    before = """
      @ A 192.0.2.1
      www A 192.0.2.1
      shop NS ns1.stores.net.
      blog CNAME pages.blogs.net.
      """
    after = """
      @ A 192.0.2.1
      www CNAME sites.builder.net.
      shop NS ns1.stores.net.
      shop NS ns2.stores.net.
      blog CNAME pages.blogs.net.
      """
    expect compare_zones(acme_zone(before), acme_zone(after)) == CommandResult {
      stdout: """
        new.zone:6: unverified: the address of www.acme.com may have changed [unverified-change]
          Before:  192.0.2.1
          After:   sites.builder.net is outside the supplied zones
          Symptom: None if the answers are the same. If they aren't: Visitors to www.acme.com may reach a different server.
          To do:   Look up the answers in live DNS, or supply the other zones too.

        new.zone:8: unverified: the address of shop.acme.com may have changed [unverified-change]
          Before:  shop.acme.com is delegated to ns1.stores.net
          After:   shop.acme.com is delegated to ns1.stores.net, ns2.stores.net
          Symptom: None if the answers are the same. If they aren't: Visitors to shop.acme.com may reach a different server.
          To do:   Look up the answers in live DNS, or supply the other zones too.

        Compared acme.com (7 records in old.zone, 8 in new.zone).
        0 errors, 0 warnings, 2 unverified.

        """,
    }
  })
}

test "compare refuses two different zones, and what check would refuse" with scenarios {
  with_tool(() => {
    expect compare_zones(acme_zone(""), "$ORIGIN acme.net.\n{basics}")
      == refusal("old.zone is the zone acme.com, but new.zone is acme.net")
    expect run_command("compare old.zone old.zone old.zone")
      == refusal("old.zone: an earlier file is also the zone acme.com")
    expect run_command("compare old.zone gone") == refusal("gone: no such file or folder")
    expect run_command("compare --origin acme.com old.zone old.zone")
      == refusal("give --origin once for each file, or not at all")
    expect run_command("compare old.zone").exit_code == 2
  })
}

test "compare takes an origin for each file, in order" with scenarios {
  with_tool(() => {
    write_file("one", "@ CAA x")
    write_file("two", basics)
    origins = "--origin a.test --origin A.test. --origin b.test"
    expect run_command("compare {origins} one one two") == CommandResult {
      stdout: """
        Compared a.test (1 record in one, 1 in one).
        Checked b.test (3 records in two).
        0 errors, 0 warnings, 0 unverified.

        """,
    }
  })
}

test "lost answers are errors, beside what check newly finds" with scenarios {
  with_tool(() => {
    before = """
      @ A 192.0.2.1
      @ MX 10 mail
      mail A 192.0.2.25
      s1._domainkey CNAME s1.mailer.net.
      www CNAME shops.stores.net.
      """
    after = """
      @ A 192.0.2.1
      @ MX 10 mail
      www TXT "verify=4f1c"
      """
    expect compare_zones(acme_zone(before), acme_zone(after)) == CommandResult {
      exit_code: 1,
      stdout: """
        old.zone:7: error: mail.acme.com lost its address [lost-answer]
          Before:  192.0.2.25
          After:   mail.acme.com doesn't exist
          Symptom: Visitors to mail.acme.com get "server not found".
          To do:   Restore what it had, unless this was meant.

        old.zone:8: error: s1._domainkey.acme.com lost its TXT records [lost-answer]
          Before:  s1.mailer.net is outside the supplied zones
          After:   s1._domainkey.acme.com doesn't exist
          Symptom: Mail checks or ownership checks that read s1._domainkey.acme.com fail.
          To do:   Restore what it had, unless this was meant.

        old.zone:9: error: www.acme.com lost its address [lost-answer]
          Before:  shops.stores.net is outside the supplied zones
          After:   www.acme.com has no address
          Symptom: Visitors to www.acme.com get "server not found".
          To do:   Restore what it had, unless this was meant.

        new.zone:6: error: mail for acme.com goes to mail.acme.com, but mail.acme.com doesn't exist [missing-target]
          Symptom: Mail to acme.com is delayed or bounces.
          To do:   Add the record that mail.acme.com needs, or correct the name.

        Compared acme.com (8 records in old.zone, 6 in new.zone).
        4 errors, 0 warnings, 0 unverified.

        """,
    }
  })
}

test "a wildcard answers on each side just for the names that don't exist there" with scenarios {
  with_tool(() => {
    before = """
      @ A 192.0.2.1
      * A 192.0.2.80
      * MX 10 mx.mailer.net.
      shop A 192.0.2.30
      shop MX 10 mx.mailer.net.
      """
    after = """
      @ A 192.0.2.1
      * A 192.0.2.80
      * MX 10 mx.mailer.net.
      _acme-challenge.cakes TXT "mQ3x"
      """
    expect compare_zones(acme_zone(before), acme_zone(after)) == CommandResult {
      exit_code: 1,
      stdout: """
        old.zone:6: error: cakes.acme.com lost its address [lost-answer]
          Before:  192.0.2.80 (from *.acme.com)
          After:   cakes.acme.com has no address
          Symptom: Visitors to cakes.acme.com get "server not found".
          To do:   Restore what it had, unless this was meant.

        old.zone:7: error: cakes.acme.com lost its MX records [lost-answer]
          Before:  10 mx.mailer.net (from *.acme.com)
          After:   cakes.acme.com has no MX record
          Symptom: Mail to cakes.acme.com bounces, or goes to the wrong server.
          To do:   Restore what it had, unless this was meant.

        new.zone:6: warning: the address of shop.acme.com changed [changed-answer]
          Before:  192.0.2.30
          After:   192.0.2.80 (from *.acme.com)
          Symptom: Visitors to shop.acme.com may reach a different server.
          To do:   Make sure that this was meant.

        new.zone:8: warning: cakes.acme.com gets no address or MX record from *.acme.com (line 6), because a name below it has records [wildcard-gap]
          Symptom: Visitors to cakes.acme.com get "server not found", though made-up names beside it work.
          To do:   If cakes.acme.com should work like the rest, copy the wildcard's records to it.

        new.zone:8: warning: _acme-challenge.cakes.acme.com gained TXT records [changed-answer]
          Before:  _acme-challenge.cakes.acme.com matches *.acme.com, which has no TXT record
          After:   "mQ3x"
          Symptom: Mail checks or ownership checks that read _acme-challenge.cakes.acme.com may give a different result.
          To do:   Make sure that this was meant.

        Compared acme.com (8 records in old.zone, 7 in new.zone).
        2 errors, 3 warnings, 0 unverified.

        """,
    }
  })
}

test "a change reaches the names of the other zones" with scenarios {
  with_tool(() => {
    before = "@ A 192.0.2.1\nwww A 192.0.2.1"
    after = "@ A 192.0.2.1\nwww CNAME www.acme.net."
    other = """
      $ORIGIN acme.net.
      @ SOA ns1.acme.com. admin 1 2 3 4 5
      @ NS ns1.acme.com.
      @ A 192.0.2.1
      www CNAME www.acme.com.
      """
    write_file("net.zone", other)
    expect compare_zones(acme_zone(before), acme_zone(after), "net.zone") == CommandResult {
      exit_code: 1,
      stdout: """
        new.zone:6: error: www.acme.com is an alias of www.acme.net, but the aliases go round in a loop (www.acme.net -> www.acme.com -> www.acme.net) [alias-loop]
          Symptom: Visitors to www.acme.com get "server not found".
          To do:   Point one of these aliases at a name that has an address.

        new.zone:6: error: www.acme.com lost its address [lost-answer]
          Before:  192.0.2.1
          After:   the aliases go round in a loop
          Symptom: Visitors to www.acme.com get "server not found".
          To do:   Restore what it had, unless this was meant.

        new.zone:6: error: www.acme.net lost its address [lost-answer]
          Before:  192.0.2.1
          After:   the aliases go round in a loop
          Symptom: Visitors to www.acme.net get "server not found".
          To do:   Restore what it had, unless this was meant.

        net.zone:5: error: www.acme.net is an alias of www.acme.com, but the aliases go round in a loop (www.acme.com -> www.acme.net -> www.acme.com) [alias-loop]
          Symptom: Visitors to www.acme.net get "server not found".
          To do:   Point one of these aliases at a name that has an address.

        Compared acme.com (5 records in old.zone, 5 in new.zone).
        Checked acme.net (4 records in net.zone).
        4 errors, 0 warnings, 0 unverified.

        """,
    }
  })
}

test "an answer that depends on an unread line is unverified" with scenarios {
  with_tool(() => {
    before = "@ A 192.0.2.1\nwww A 192.0.2.30"
    after = "@ A 192.0.2.1\nwww A 192.0.2.300"
    expect compare_zones(acme_zone(before), acme_zone(after)) == CommandResult {
      exit_code: 1,
      stdout: """
        new.zone:6: error: the A record needs one IPv4 address [unreadable-line]
          Symptom: The server rejects this record or the whole zone, so changes don't take effect.
          To do:   Correct the line, and check the zone again.

        old.zone:6: unverified: the address of www.acme.com may have changed [unverified-change]
          Before:  192.0.2.30
          After:   the answer for www.acme.com depends on a line that wasn't read
          Symptom: None if the answers are the same. If they aren't: Visitors to www.acme.com may reach a different server.
          To do:   Deal with the line that wasn't read, and compare again.

        Compared acme.com (5 records in old.zone, 5 in new.zone).
        1 error, 0 warnings, 1 unverified.

        """,
      stderr: "whydns: new.zone:6 wasn't read: the A record needs one IPv4 address\n",
    }
  })
}

test "compare lists each file's unread lines once, even if they aren't new" with scenarios {
  with_tool(() => {
    (before, after) = (acme_zone("www A 1"), acme_zone("\nwww A 2"))
    write_file("a.test", "{basics}$INCLUDE more")
    expect compare_zones(before, after, "a.test") == CommandResult {
      stdout: """
        Compared acme.com (4 records in old.zone, 4 in new.zone).
        Checked a.test (3 records in a.test).
        0 errors, 0 warnings, 0 unverified.

        """,
      stderr: """
        whydns: old.zone:5 wasn't read: the A record needs one IPv4 address
        whydns: new.zone:6 wasn't read: the A record needs one IPv4 address
        whydns: a.test:4 wasn't read: the checker doesn't read $INCLUDE lines

        """,
    }
  })
}

// In this zone, the lines count from 4.
fn reverse_zone(lines: Str) -> Text {
  """
    $ORIGIN 2.0.192.in-addr.arpa.
    @ SOA ns1.acme.com. admin.acme.com. 1 2 3 4 5
    @ NS ns1.acme.com.
    {lines}

    """
}

test "a reverse name whose outside alias is removed has lost its PTR records" with scenarios {
  with_tool(() => {
    expect compare_zones(reverse_zone("25 CNAME 25.rev.isp.net."), reverse_zone(""))
      == CommandResult {
        exit_code: 1,
        stdout: """
          old.zone:4: error: 25.2.0.192.in-addr.arpa lost its PTR records [lost-answer]
            Before:  25.rev.isp.net is outside the supplied zones
            After:   25.2.0.192.in-addr.arpa doesn't exist
            Symptom: The reverse lookup of 25.2.0.192.in-addr.arpa fails, so mail from that address may be refused as spam.
            To do:   Restore what it had, unless this was meant.

          Compared 2.0.192.in-addr.arpa (3 records in old.zone, 2 in new.zone).
          1 error, 0 warnings, 0 unverified.

          """,
      }
  })
}

test "a reverse name's findings on one line begin with PTR" with scenarios {
  with_tool(() => {
    kept = "26 TXT x\n26 PTR mail.acme.com."
    printed = compare_zones(reverse_zone("25 CNAME 26\n{kept}"), reverse_zone(kept)).stdout
    expect printed.lines().filter(line => line.starts_with("old.zone")) == [
      "old.zone:4: error: 25.2.0.192.in-addr.arpa lost its PTR records [lost-answer]",
      "old.zone:4: error: 25.2.0.192.in-addr.arpa lost its TXT records [lost-answer]",
    ]
  })
}

test "compare leaves out the hashed names of NSEC3 records" with scenarios {
  with_tool(() => {
    before = """
      @ A 192.0.2.1
      * A 192.0.2.80
      shop A 192.0.2.30
      2t7b4g4vsa5smi47k61mv5bv1a22bojr NSEC3 1 0 0 - 2t7b4g4vsa5smi47k61mv5bv1a22bojr A RRSIG
      2t7b4g4vsa5smi47k61mv5bv1a22bojr RRSIG NSEC3 13 3 3600 20270201000000 20270101000000 12345 acme.com. AAAA
      """
    after = """
      @ A 192.0.2.1
      * A 192.0.2.80
      shop A 192.0.2.31
      35mthgpgcu1qg68fab165klnsnk3dpvl NSEC3 1 0 0 - 35mthgpgcu1qg68fab165klnsnk3dpvl A RRSIG
      35mthgpgcu1qg68fab165klnsnk3dpvl RRSIG NSEC3 13 3 3600 20270201000000 20270101000000 12345 acme.com. AAAA
      """
    expect compare_zones(acme_zone(before), acme_zone(after)) == CommandResult {
      stdout: """
        new.zone:7: warning: the address of shop.acme.com changed [changed-answer]
          Before:  192.0.2.30
          After:   192.0.2.31
          Symptom: Visitors to shop.acme.com may reach a different server.
          To do:   Make sure that this was meant.

        Compared acme.com (8 records in old.zone, 8 in new.zone).
        0 errors, 1 warning, 0 unverified.

        """,
    }
  })
}

test "deleting the ALIAS beside an AAAA record cuts off the IPv4 visitors" with scenarios {
  with_tool(() => {
    before = """
      @ AAAA 2001:db8::1
      @ ALIAS web
      web A 192.0.2.1
      www CNAME @
      """
    after = """
      @ AAAA 2001:db8::1
      web A 192.0.2.1
      www CNAME @
      """
    expect compare_zones(acme_zone(before), acme_zone(after)) == CommandResult {
      exit_code: 1,
      stdout: """
        old.zone:6: error: acme.com lost its A records [lost-answer]
          Before:  192.0.2.1
          After:   acme.com has no A record
          Symptom: IPv4 visitors to acme.com get "server not found".
          To do:   Restore what it had, unless this was meant.

        old.zone:6: error: www.acme.com lost its A records [lost-answer]
          Before:  192.0.2.1
          After:   acme.com has no A record
          Symptom: IPv4 visitors to www.acme.com get "server not found".
          To do:   Restore what it had, unless this was meant.

        Compared acme.com (7 records in old.zone, 6 in new.zone).
        2 errors, 0 warnings, 0 unverified.

        """,
    }
  })
}

test "an ALIAS beside an AAAA record is compared by the A records that it gives" with scenarios {
  with_tool(() => {
    before = """
      @ AAAA 2001:db8::1
      @ A 192.0.2.1
      web A 192.0.2.1
      shop AAAA 2001:db8::2
      shop ALIAS site.host.net.
      """
    after = """
      @ AAAA 2001:db8::1
      @ ALIAS web
      web A 192.0.2.1
      shop AAAA 2001:db8::2
      """
    expect compare_zones(acme_zone(before), acme_zone(after)) == CommandResult {
      stdout: """
        old.zone:9: unverified: the A records of shop.acme.com may have changed [unverified-change]
          Before:  site.host.net is outside the supplied zones
          After:   shop.acme.com has no A record
          Symptom: None if the answers are the same. If they aren't: IPv4 visitors to shop.acme.com may reach a different server.
          To do:   Look up the answers in live DNS, or supply the other zones too.

        Compared acme.com (8 records in old.zone, 7 in new.zone).
        0 errors, 0 warnings, 1 unverified.

        """,
    }
  })
}

test "a loop that only IPv4 visitors meet is reported" with scenarios {
  with_tool(() => {
    lines = """
      @ AAAA 2001:db8::1
      @ ALIAS www
      www CNAME @
      """
    expect check_acme(lines) == CommandResult {
      exit_code: 1,
      stdout: """
        acme.zone:6: error: acme.com is an alias of www.acme.com, but the aliases go round in a loop (www.acme.com -> acme.com -> www.acme.com) [alias-loop]
          Symptom: Visitors to acme.com get "server not found".
          To do:   Point one of these aliases at a name that has an address.

        acme.zone:7: error: www.acme.com is an alias of acme.com, but the aliases go round in a loop (acme.com -> www.acme.com -> acme.com) [alias-loop]
          Symptom: Visitors to www.acme.com get "server not found".
          To do:   Point one of these aliases at a name that has an address.

        Checked acme.com (6 records in acme.zone).
        2 errors, 0 warnings, 0 unverified.

        """,
    }
  })
}

test "an old error about one target doesn't hide a new one about another" with scenarios {
  with_tool(() => {
    before = """
      @ MX 10 mail
      @ MX 20 gone
      mail A 192.0.2.25
      @ TXT "v=spf1 include:a.acme.com -all"
      """
    after = """
      @ MX 10 mial
      @ MX 30 GONE.acme.com.
      mail A 192.0.2.25
      @ TXT "v=spf1 include:A.acme.com include:b.acme.com -all"
      """
    expect compare_zones(acme_zone(before), acme_zone(after)) == CommandResult {
      exit_code: 1,
      stdout: """
        new.zone:5: error: mail for acme.com goes to mial.acme.com, but mial.acme.com doesn't exist [missing-target]
          Symptom: Mail to acme.com is delayed or bounces.
          To do:   Add the record that mial.acme.com needs, or correct the name.

        new.zone:8: error: the sender list of acme.com has include:b.acme.com, but b.acme.com doesn't exist [missing-sender-list]
          Symptom: Mail from acme.com fails its SPF check, and lands in spam or bounces.
          To do:   Publish a sender list at b.acme.com, or correct or remove the term.

        new.zone:5: warning: the MX records of acme.com changed [changed-answer]
          Before:  10 mail.acme.com, 20 gone.acme.com
          After:   10 mial.acme.com, 30 gone.acme.com
          Symptom: Mail to acme.com may go to a different server.
          To do:   Make sure that this was meant.

        new.zone:8: warning: the TXT records of acme.com changed [changed-answer]
          Before:  "v=spf1 include:a.acme.com -all"
          After:   "v=spf1 include:a.acme.com include:b.acme.com -all"
          Symptom: Mail checks or ownership checks that read acme.com may give a different result.
          To do:   Make sure that this was meant.

        Compared acme.com (7 records in old.zone, 7 in new.zone).
        2 errors, 2 warnings, 0 unverified.

        """,
    }
  })
}

test "a DKIM record with no key is an error, even with no version tag" with scenarios {
  with_tool(() => {
    lines = """
      s1._domainkey TXT k=rsa; p=MIGf
      s2._domainkey.shop TXT "k=rsa; MIGf"
      s3._domainkey TXT "k=rsa; " "p=MIGf"
      s4._domainkey TXT "p="
      _domainkey TXT "t=y; o=~"
      _adsp._domainkey TXT "dkim=all"
      note TXT "k=rsa"
      """
    expect check_acme(lines) == CommandResult {
      exit_code: 1,
      stdout: """
        acme.zone:5: error: this DKIM record has no key in a p= tag [bad-signing-key]
          Symptom: Signed mail fails its DKIM check, and lands in spam or bounces.
          To do:   Add the key. Put the whole text in quotes, since a ; outside them begins a comment.

        acme.zone:6: error: this DKIM record has no key in a p= tag [bad-signing-key]
          Symptom: Signed mail fails its DKIM check, and lands in spam or bounces.
          To do:   Add the key. Put the whole text in quotes, since a ; outside them begins a comment.

        Checked acme.com (10 records in acme.zone).
        2 errors, 0 warnings, 0 unverified.

        """,
    }
  })
}

test "a text at _dmarc that was meant as a policy is judged as one" with scenarios {
  with_tool(() => {
    lines = """
      _dmarc TXT "p=reject; v=DMARC1"
      _dmarc.a TXT "v=DMRAC1; p=reject"
      _dmarc.b TXT DMARC1; p=reject
      _dmarc.c TXT "v=DMARC1; p=reject; sp=rejct"
      _dmarc.d TXT "v=DMARC1; p=none; SP = Reject; pct=200"
      _dmarc.d TXT "verify=4f1c"
      @ TXT "p=reject"
      """
    expect check_acme(lines) == CommandResult {
      exit_code: 1,
      stdout: """
        acme.zone:5: error: this DMARC policy doesn't begin with exactly v=DMARC1; [bad-mail-policy]
          Symptom: The policy isn't applied, so forged mail gets through and bulk mail may be refused.
          To do:   Correct its first tag.

        acme.zone:6: error: this DMARC policy doesn't begin with exactly v=DMARC1; [bad-mail-policy]
          Symptom: The policy isn't applied, so forged mail gets through and bulk mail may be refused.
          To do:   Correct its first tag.

        acme.zone:7: error: this DMARC policy doesn't begin with exactly v=DMARC1; [bad-mail-policy]
          Symptom: The policy isn't applied, so forged mail gets through and bulk mail may be refused.
          To do:   Correct its first tag.

        acme.zone:8: error: this DMARC policy has an sp= that isn't none, quarantine or reject [bad-mail-policy]
          Symptom: The policy isn't applied, so forged mail gets through and bulk mail may be refused.
          To do:   Correct or remove that tag.

        Checked acme.com (10 records in acme.zone).
        4 errors, 0 warnings, 0 unverified.

        """,
    }
  })
}

test "one forgotten dot doesn't hide the others" with scenarios {
  with_tool(() => {
    lines = """
      @ A 192.0.2.1
      mail.acme.com A 192.0.2.25
      @ MX 10 mail.acme.com
      www CNAME acme.com
      """
    expect check_acme(lines) == CommandResult {
      exit_code: 1,
      stdout: """
        acme.zone:6: error: mail.acme.com has no final dot, so this record is for mail.acme.com.acme.com [missing-dot]
          Symptom: This A record seems to be ignored: mail.acme.com behaves as if it weren't there.
          To do:   Write "mail.acme.com." with its final dot.

        acme.zone:8: error: acme.com has no final dot, so it means acme.com.acme.com [missing-dot]
          Symptom: Visitors to www.acme.com get "server not found".
          To do:   Write "acme.com." with its final dot, or add the longer name if it was meant.

        acme.zone:7: warning: mail.acme.com has no final dot, so it means mail.acme.com.acme.com [likely-missing-dot]
          Symptom: None yet. Once the other dots are added: Mail to acme.com is delayed or bounces.
          To do:   Write "mail.acme.com." with its final dot.

        Checked acme.com (7 records in acme.zone).
        2 errors, 1 warning, 0 unverified.

        """,
    }
  })
}
