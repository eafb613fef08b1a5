// Runs `compare`, and reads all that it prints.
import server/scenarios { CommandResult, run_command, write_file }
import ../main { acme_zone, basics, refusal, with_tool }

fn compare_zones(before: Str, after: Str, more_arguments: Str = "") -> CommandResult {
  write_file("old.zone", before)
  write_file("new.zone", after)
  run_command("compare old.zone new.zone {more_arguments}")
}

test "compare refuses two different zones, and what check would refuse" with scenarios {
  with_tool(() => {
    expect compare_zones(acme_zone(""), "$ORIGIN acme.net.\n{basics}")
      == refusal("old.zone is the zone acme.com, but new.zone is acme.net")
    expect run_command("compare old.zone old.zone old.zone")
      == refusal("old.zone: an earlier file is also the zone acme.com")
    expect run_command("compare old.zone gone") == refusal("gone: no such file or folder")
    expect run_command("compare --origin acme.com old.zone old.zone")
      == refusal("give --origin once for each file, or not at all")
    expect run_command("compare old.zone").exit_code == 2
  })
}

test "compare refuses the first thing that's wrong" with scenarios {
  with_tool(() => {
    write_file("new.zone", acme_zone(""))
    write_file("a.test", basics)
    expect run_command("compare --origin acme.com gone.zone new.zone")
      == refusal("give --origin once for each file, or not at all")
    expect run_command("compare a.test new.zone gone.zone")
      == refusal("a.test is the zone a.test, but new.zone is acme.com")
    expect run_command("compare new.zone new.zone new.zone gone.zone")
      == refusal("new.zone: an earlier file is also the zone acme.com")
  })
}

test "compare takes an origin for each file, in order" with scenarios {
  with_tool(() => {
    write_file("one", "@ CAA x")
    write_file("two", basics)
    origins = "--origin a.test --origin A.test. --origin b.test"
    expect run_command("compare {origins} one one two") == CommandResult {
      stdout: """
        Compared a.test (1 record in one, 1 in one).
        Checked b.test (3 records in two).
        0 errors, 0 warnings, 0 unverified.

        """,
    }
  })
}

const bakery: [u8] = embed "../../examples/bakery.example.zone"
const changed_bakery: [u8] = embed "../../examples/changed/bakery.example.zone"

test "the example change" with scenarios {
  with_tool(() => {
    write_file("old.zone", bakery)
    write_file("new.zone", changed_bakery)
    expect run_command("compare old.zone new.zone") == CommandResult {
      stdout: """
        new.zone:10: warning: the address of mail.bakery.example changed [changed-answer]
          Before:  192.0.2.25
          After:   192.0.2.10 (from *.bakery.example)
          Symptom: Visitors to mail.bakery.example may reach a different server.
          To do:   Make sure that this was meant.

        Compared bakery.example (14 records in old.zone, 13 in new.zone).
        0 errors, 1 warning, 0 unverified.

        """,
    }
  })
}

test "another provider's export of the same zone has no changes" with scenarios {
  with_tool(() => {
    before = """
      @ A 192.0.2.1
      @ AAAA 2001:db8::1
      @ MX 10 mail
      @ MX 20 backup.mailer.net.
      @ TXT "v=spf1 include:_spf.mailer.net -all"
      mail A 192.0.2.25
      www CNAME @
      ftp CNAME gone
      blog CNAME pages.blogs.net.
      note TXT "one two"
      """
    after = """
      ACME.com. 3600 IN SOA ns1.acme.com. admin.acme.com. 2 2 3 4 5
      acme.com. 3600 IN NS NS1.acme.com.
      acme.com. 300 IN MX 20 Backup.Mailer.net.
      acme.com. 300 IN MX 10 mail.acme.com.
      acme.com. 300 IN TXT "v=spf1 include:_SPF.Mailer.net -all"
      acme.com. 300 IN A 192.0.2.1
      acme.com. 300 IN AAAA 2001:0DB8:0:0:0:0:0:1
      blog.acme.com. 300 IN CNAME Pages.Blogs.net.
      ftp.acme.com. 300 IN CNAME gone.acme.com.
      mail.acme.com. 300 IN A 192.0.2.25
      mail.acme.com. 300 IN A 192.0.2.25
      note.acme.com. 300 IN TXT "one " "two"
      ns1.acme.com. 300 IN A 192.0.2.53
      www.acme.com. 300 IN A 192.0.2.1
      www.acme.com. 300 IN AAAA 2001:db8::1
      """
    expect compare_zones(acme_zone(before), after) == CommandResult {
      stdout: """
        Compared acme.com (13 records in old.zone, 15 in new.zone).
        0 errors, 0 warnings, 0 unverified.

        """,
    }
  })
}

test "answers that changed or were gained get warnings" with scenarios {
  with_tool(() => {
    before = """
      @ A 192.0.2.1
      @ MX 10 mx1.mailer.net.
      @ MX 20 mx2.mailer.net.
      www CNAME web
      web A 192.0.2.9
      web A 192.0.2.10
      note TXT "key=AbC"
      api A 192.0.2.1
      ftp CNAME @
      """
    after = """
      @ A 192.0.2.1
      @ MX 30 mx1.mailer.net.
      @ MX 20 mx2.mailer.net.
      www CNAME web
      web A 192.0.2.9
      note TXT "key=abc"
      api ALIAS @
      shop A 192.0.2.30
      ftp CNAME @
      """
    expect compare_zones(acme_zone(before), acme_zone(after)) == CommandResult {
      stdout: """
        old.zone:10: warning: the address of web.acme.com changed [changed-answer]
          Before:  192.0.2.10, 192.0.2.9
          After:   192.0.2.9
          Symptom: Visitors to web.acme.com may reach a different server.
          To do:   Make sure that this was meant.

        old.zone:10: warning: the address of www.acme.com changed [changed-answer]
          Before:  192.0.2.10, 192.0.2.9
          After:   192.0.2.9
          Symptom: Visitors to www.acme.com may reach a different server.
          To do:   Make sure that this was meant.

        new.zone:6: warning: the MX records of acme.com changed [changed-answer]
          Before:  10 mx1.mailer.net, 20 mx2.mailer.net
          After:   20 mx2.mailer.net, 30 mx1.mailer.net
          Symptom: Mail to acme.com may go to a different server.
          To do:   Make sure that this was meant.

        new.zone:10: warning: the TXT records of note.acme.com changed [changed-answer]
          Before:  "key=AbC"
          After:   "key=abc"
          Symptom: Mail checks or ownership checks that read note.acme.com may give a different result.
          To do:   Make sure that this was meant.

        new.zone:12: warning: shop.acme.com gained an address [changed-answer]
          Before:  shop.acme.com doesn't exist
          After:   192.0.2.30
          Symptom: Visitors to shop.acme.com now reach a server.
          To do:   Make sure that this was meant.

        Compared acme.com (12 records in old.zone, 12 in new.zone).
        0 errors, 5 warnings, 0 unverified.

        """,
    }
  })
}

test "lost answers are errors, beside what check newly finds" with scenarios {
  with_tool(() => {
    before = """
      @ A 192.0.2.1
      @ MX 10 mail
      mail A 192.0.2.25
      s1._domainkey CNAME s1.mailer.net.
      www CNAME shops.stores.net.
      """
    after = """
      @ A 192.0.2.1
      @ MX 10 mail
      www TXT "verify=4f1c"
      """
    expect compare_zones(acme_zone(before), acme_zone(after)) == CommandResult {
      exit_code: 1,
      stdout: """
        old.zone:7: error: mail.acme.com lost its address [lost-answer]
          Before:  192.0.2.25
          After:   mail.acme.com doesn't exist
          Symptom: Visitors to mail.acme.com get "server not found".
          To do:   Restore what it had, unless this was meant.

        old.zone:8: error: s1._domainkey.acme.com lost its TXT records [lost-answer]
          Before:  s1.mailer.net is outside the supplied zones
          After:   s1._domainkey.acme.com doesn't exist
          Symptom: Mail checks or ownership checks that read s1._domainkey.acme.com fail.
          To do:   Restore what it had, unless this was meant.

        old.zone:9: error: www.acme.com lost its address [lost-answer]
          Before:  shops.stores.net is outside the supplied zones
          After:   www.acme.com has no address
          Symptom: Visitors to www.acme.com get "server not found".
          To do:   Restore what it had, unless this was meant.

        new.zone:6: error: mail for acme.com goes to mail.acme.com, but mail.acme.com doesn't exist [missing-target]
          Symptom: Mail to acme.com is delayed or bounces.
          To do:   Add the record that mail.acme.com needs, or correct the name.

        Compared acme.com (8 records in old.zone, 6 in new.zone).
        4 errors, 0 warnings, 0 unverified.

        """,
    }
  })
}

test "an old error about one target doesn't hide a new one about another" with scenarios {
  with_tool(() => {
    before = """
      @ MX 10 mail
      @ MX 20 gone
      mail A 192.0.2.25
      @ TXT "v=spf1 include:a.acme.com -all"
      """
    after = """
      @ MX 10 mial
      @ MX 30 GONE.acme.com.
      mail A 192.0.2.25
      @ TXT "v=spf1 include:A.acme.com include:b.acme.com -all"
      """
    expect compare_zones(acme_zone(before), acme_zone(after)) == CommandResult {
      exit_code: 1,
      stdout: """
        new.zone:5: error: mail for acme.com goes to mial.acme.com, but mial.acme.com doesn't exist [missing-target]
          Symptom: Mail to acme.com is delayed or bounces.
          To do:   Add the record that mial.acme.com needs, or correct the name.

        new.zone:8: error: the sender list of acme.com has include:b.acme.com, but b.acme.com doesn't exist [missing-sender-list]
          Symptom: Mail from acme.com fails its SPF check, and lands in spam or bounces.
          To do:   Publish a sender list at b.acme.com, or correct or remove the term.

        new.zone:5: warning: the MX records of acme.com changed [changed-answer]
          Before:  10 mail.acme.com, 20 gone.acme.com
          After:   10 mial.acme.com, 30 gone.acme.com
          Symptom: Mail to acme.com may go to a different server.
          To do:   Make sure that this was meant.

        new.zone:8: warning: the TXT records of acme.com changed [changed-answer]
          Before:  "v=spf1 include:a.acme.com -all"
          After:   "v=spf1 include:a.acme.com include:b.acme.com -all"
          Symptom: Mail checks or ownership checks that read acme.com may give a different result.
          To do:   Make sure that this was meant.

        Compared acme.com (7 records in old.zone, 7 in new.zone).
        2 errors, 2 warnings, 0 unverified.

        """,
    }
  })
}

test "a change reaches the names of the other zones" with scenarios {
  with_tool(() => {
    before = "@ A 192.0.2.1\nwww A 192.0.2.1"
    after = "@ A 192.0.2.1\nwww CNAME www.acme.net."
    other = """
      $ORIGIN acme.net.
      @ SOA ns1.acme.com. admin 1 2 3 4 5
      @ NS ns1.acme.com.
      @ A 192.0.2.1
      www CNAME www.acme.com.
      """
    write_file("net.zone", other)
    expect compare_zones(acme_zone(before), acme_zone(after), "net.zone") == CommandResult {
      exit_code: 1,
      stdout: """
        new.zone:6: error: www.acme.com is an alias of www.acme.net, but the aliases go round in a loop (www.acme.net -> www.acme.com -> www.acme.net) [alias-loop]
          Symptom: Visitors to www.acme.com get "server not found".
          To do:   Point one of these aliases at a name that has an address.

        new.zone:6: error: www.acme.com lost its address [lost-answer]
          Before:  192.0.2.1
          After:   the aliases go round in a loop
          Symptom: Visitors to www.acme.com get "server not found".
          To do:   Restore what it had, unless this was meant.

        new.zone:6: error: www.acme.net lost its address [lost-answer]
          Before:  192.0.2.1
          After:   the aliases go round in a loop
          Symptom: Visitors to www.acme.net get "server not found".
          To do:   Restore what it had, unless this was meant.

        net.zone:5: error: www.acme.net is an alias of www.acme.com, but the aliases go round in a loop (www.acme.com -> www.acme.net -> www.acme.com) [alias-loop]
          Symptom: Visitors to www.acme.net get "server not found".
          To do:   Point one of these aliases at a name that has an address.

        Compared acme.com (5 records in old.zone, 5 in new.zone).
        Checked acme.net (4 records in net.zone).
        4 errors, 0 warnings, 0 unverified.

        """,
    }
  })
}

test "a change that involves an outside name is unverified" with scenarios {
  with_tool(() => {
    before = """
      @ A 192.0.2.1
      www A 192.0.2.1
      shop NS ns1.stores.net.
      blog CNAME pages.blogs.net.
      """
    after = """
      @ A 192.0.2.1
      www CNAME sites.builder.net.
      shop NS ns1.stores.net.
      shop NS ns2.stores.net.
      blog CNAME pages.blogs.net.
      """
    expect compare_zones(acme_zone(before), acme_zone(after)) == CommandResult {
      stdout: """
        new.zone:6: unverified: the address of www.acme.com may have changed [unverified-change]
          Before:  192.0.2.1
          After:   sites.builder.net is outside the supplied zones
          Symptom: None if the answers are the same. If they aren't: Visitors to www.acme.com may reach a different server.
          To do:   Look up the answers in live DNS, or supply the other zones too.

        new.zone:8: unverified: the address of shop.acme.com may have changed [unverified-change]
          Before:  shop.acme.com is delegated to ns1.stores.net
          After:   shop.acme.com is delegated to ns1.stores.net, ns2.stores.net
          Symptom: None if the answers are the same. If they aren't: Visitors to shop.acme.com may reach a different server.
          To do:   Look up the answers in live DNS, or supply the other zones too.

        Compared acme.com (7 records in old.zone, 8 in new.zone).
        0 errors, 0 warnings, 2 unverified.

        """,
    }
  })
}

test "an answer that depends on an unread line is unverified" with scenarios {
  with_tool(() => {
    before = "@ A 192.0.2.1\nwww A 192.0.2.30"
    after = "@ A 192.0.2.1\nwww A 192.0.2.300"
    expect compare_zones(acme_zone(before), acme_zone(after)) == CommandResult {
      exit_code: 1,
      stdout: """
        new.zone:6: error: the A record needs one IPv4 address [unreadable-line]
          Symptom: The server rejects this record or the whole zone, so changes don't take effect.
          To do:   Correct the line, and check the zone again.

        old.zone:6: unverified: the address of www.acme.com may have changed [unverified-change]
          Before:  192.0.2.30
          After:   the answer for www.acme.com depends on a line that wasn't read
          Symptom: None if the answers are the same. If they aren't: Visitors to www.acme.com may reach a different server.
          To do:   Deal with the line that wasn't read, and compare again.

        Compared acme.com (5 records in old.zone, 5 in new.zone).
        1 error, 0 warnings, 1 unverified.

        """,
      stderr: "whydns: new.zone:6 wasn't read: the A record needs one IPv4 address\n",
    }
  })
}

test "compare lists each file's unread lines once, even if they aren't new" with scenarios {
  with_tool(() => {
    (before, after) = (acme_zone("www A 1"), acme_zone("\nwww A 2"))
    write_file("a.test", "{basics}$INCLUDE more")
    expect compare_zones(before, after, "a.test") == CommandResult {
      stdout: """
        Compared acme.com (4 records in old.zone, 4 in new.zone).
        Checked a.test (3 records in a.test).
        0 errors, 0 warnings, 0 unverified.

        """,
      stderr: """
        whydns: old.zone:5 wasn't read: the A record needs one IPv4 address
        whydns: new.zone:6 wasn't read: the A record needs one IPv4 address
        whydns: a.test:4 wasn't read: the checker doesn't read $INCLUDE lines

        """,
    }
  })
}

test "a wildcard answers on each side just for the names that don't exist there" with scenarios {
  with_tool(() => {
    before = """
      @ A 192.0.2.1
      * A 192.0.2.80
      * MX 10 mx.mailer.net.
      shop A 192.0.2.30
      shop MX 10 mx.mailer.net.
      """
    after = """
      @ A 192.0.2.1
      * A 192.0.2.80
      * MX 10 mx.mailer.net.
      _acme-challenge.cakes TXT "mQ3x"
      """
    expect compare_zones(acme_zone(before), acme_zone(after)) == CommandResult {
      exit_code: 1,
      stdout: """
        old.zone:6: error: cakes.acme.com lost its address [lost-answer]
          Before:  192.0.2.80 (from *.acme.com)
          After:   cakes.acme.com has no address
          Symptom: Visitors to cakes.acme.com get "server not found".
          To do:   Restore what it had, unless this was meant.

        old.zone:7: error: cakes.acme.com lost its MX records [lost-answer]
          Before:  10 mx.mailer.net (from *.acme.com)
          After:   cakes.acme.com has no MX record
          Symptom: Mail to cakes.acme.com bounces, or goes to the wrong server.
          To do:   Restore what it had, unless this was meant.

        new.zone:6: warning: the address of shop.acme.com changed [changed-answer]
          Before:  192.0.2.30
          After:   192.0.2.80 (from *.acme.com)
          Symptom: Visitors to shop.acme.com may reach a different server.
          To do:   Make sure that this was meant.

        new.zone:8: warning: cakes.acme.com gets no address or MX record from *.acme.com (line 6), because a name below it has records [wildcard-gap]
          Symptom: Visitors to cakes.acme.com get "server not found", though made-up names beside it work.
          To do:   If cakes.acme.com should work like the rest, copy the wildcard's records to it.

        new.zone:8: warning: _acme-challenge.cakes.acme.com gained TXT records [changed-answer]
          Before:  _acme-challenge.cakes.acme.com matches *.acme.com, which has no TXT record
          After:   "mQ3x"
          Symptom: Mail checks or ownership checks that read _acme-challenge.cakes.acme.com may give a different result.
          To do:   Make sure that this was meant.

        Compared acme.com (8 records in old.zone, 7 in new.zone).
        2 errors, 3 warnings, 0 unverified.

        """,
    }
  })
}

test "compare leaves out the hashed names of NSEC3 records" with scenarios {
  with_tool(() => {
    before = """
      @ A 192.0.2.1
      * A 192.0.2.80
      shop A 192.0.2.30
      2t7b4g4vsa5smi47k61mv5bv1a22bojr NSEC3 1 0 0 - 2t7b4g4vsa5smi47k61mv5bv1a22bojr A RRSIG
      2t7b4g4vsa5smi47k61mv5bv1a22bojr RRSIG NSEC3 13 3 3600 20270201000000 20270101000000 12345 acme.com. AAAA
      """
    after = """
      @ A 192.0.2.1
      * A 192.0.2.80
      shop A 192.0.2.31
      35mthgpgcu1qg68fab165klnsnk3dpvl NSEC3 1 0 0 - 35mthgpgcu1qg68fab165klnsnk3dpvl A RRSIG
      35mthgpgcu1qg68fab165klnsnk3dpvl RRSIG NSEC3 13 3 3600 20270201000000 20270101000000 12345 acme.com. AAAA
      """
    expect compare_zones(acme_zone(before), acme_zone(after)) == CommandResult {
      stdout: """
        new.zone:7: warning: the address of shop.acme.com changed [changed-answer]
          Before:  192.0.2.30
          After:   192.0.2.31
          Symptom: Visitors to shop.acme.com may reach a different server.
          To do:   Make sure that this was meant.

        Compared acme.com (8 records in old.zone, 8 in new.zone).
        0 errors, 1 warning, 0 unverified.

        """,
    }
  })
}

test "deleting the ALIAS beside an AAAA record cuts off the IPv4 visitors" with scenarios {
  with_tool(() => {
    before = """
      @ AAAA 2001:db8::1
      @ ALIAS web
      web A 192.0.2.1
      www CNAME @
      """
    after = """
      @ AAAA 2001:db8::1
      web A 192.0.2.1
      www CNAME @
      """
    expect compare_zones(acme_zone(before), acme_zone(after)) == CommandResult {
      exit_code: 1,
      stdout: """
        old.zone:6: error: acme.com lost its A records [lost-answer]
          Before:  192.0.2.1
          After:   acme.com has no A record
          Symptom: IPv4 visitors to acme.com get "server not found".
          To do:   Restore what it had, unless this was meant.

        old.zone:6: error: www.acme.com lost its A records [lost-answer]
          Before:  192.0.2.1
          After:   acme.com has no A record
          Symptom: IPv4 visitors to www.acme.com get "server not found".
          To do:   Restore what it had, unless this was meant.

        Compared acme.com (7 records in old.zone, 6 in new.zone).
        2 errors, 0 warnings, 0 unverified.

        """,
    }
  })
}

test "an ALIAS beside an AAAA record is compared by the A records that it gives" with scenarios {
  with_tool(() => {
    before = """
      @ AAAA 2001:db8::1
      @ A 192.0.2.1
      web A 192.0.2.1
      shop AAAA 2001:db8::2
      shop ALIAS site.host.net.
      """
    after = """
      @ AAAA 2001:db8::1
      @ ALIAS web
      web A 192.0.2.1
      shop AAAA 2001:db8::2
      """
    expect compare_zones(acme_zone(before), acme_zone(after)) == CommandResult {
      stdout: """
        old.zone:9: unverified: the A records of shop.acme.com may have changed [unverified-change]
          Before:  site.host.net is outside the supplied zones
          After:   shop.acme.com has no A record
          Symptom: None if the answers are the same. If they aren't: IPv4 visitors to shop.acme.com may reach a different server.
          To do:   Look up the answers in live DNS, or supply the other zones too.

        Compared acme.com (8 records in old.zone, 7 in new.zone).
        0 errors, 0 warnings, 1 unverified.

        """,
    }
  })
}

test "IPv4 and IPv6 are compared apart beside an ALIAS or an unread address" with scenarios {
  with_tool(() => {
    before = """
      app AAAA 2001:db8::1
      app ALIAS site.host.net.
      app TXT x
      web A bad
      web AAAA 2001:db8::2
      """
    after = """
      app TXT x
      web A bad
      web AAAA 2001:db8::3
      """
    expect compare_zones(acme_zone(before), acme_zone(after)) == CommandResult {
      exit_code: 1,
      stdout: """
        old.zone:5: error: app.acme.com lost its AAAA records [lost-answer]
          Before:  2001:db8::1
          After:   app.acme.com has no AAAA record
          Symptom: IPv6 visitors to app.acme.com get "server not found".
          To do:   Restore what it had, unless this was meant.

        old.zone:6: error: app.acme.com lost its A records [lost-answer]
          Before:  site.host.net is outside the supplied zones
          After:   app.acme.com has no A record
          Symptom: IPv4 visitors to app.acme.com get "server not found".
          To do:   Restore what it had, unless this was meant.

        new.zone:7: warning: the AAAA records of web.acme.com changed [changed-answer]
          Before:  2001:db8::2
          After:   2001:db8::3
          Symptom: IPv6 visitors to web.acme.com may reach a different server.
          To do:   Make sure that this was meant.

        Compared acme.com (8 records in old.zone, 6 in new.zone).
        2 errors, 1 warning, 0 unverified.

        """,
      stderr: """
        whydns: old.zone:8 wasn't read: the A record needs one IPv4 address
        whydns: new.zone:6 wasn't read: the A record needs one IPv4 address

        """,
    }
  })
}

// In this zone, the lines count from 4.
fn reverse_zone(lines: Str) -> Text {
  """
    $ORIGIN 2.0.192.in-addr.arpa.
    @ SOA ns1.acme.com. admin.acme.com. 1 2 3 4 5
    @ NS ns1.acme.com.
    {lines}

    """
}

test "a reverse name whose outside alias is removed has lost its PTR records" with scenarios {
  with_tool(() => {
    expect compare_zones(reverse_zone("25 CNAME 25.rev.isp.net."), reverse_zone(""))
      == CommandResult {
        exit_code: 1,
        stdout: """
          old.zone:4: error: 25.2.0.192.in-addr.arpa lost its PTR records [lost-answer]
            Before:  25.rev.isp.net is outside the supplied zones
            After:   25.2.0.192.in-addr.arpa doesn't exist
            Symptom: The reverse lookup of 25.2.0.192.in-addr.arpa fails, so mail from that address may be refused as spam.
            To do:   Restore what it had, unless this was meant.

          Compared 2.0.192.in-addr.arpa (3 records in old.zone, 2 in new.zone).
          1 error, 0 warnings, 0 unverified.

          """,
      }
  })
}

test "a reverse name's findings on one line begin with PTR" with scenarios {
  with_tool(() => {
    kept = "26 TXT x\n26 PTR mail.acme.com."
    printed = compare_zones(reverse_zone("25 CNAME 26\n{kept}"), reverse_zone(kept)).stdout
    expect printed.lines().filter(line => line.starts_with("old.zone")) == [
      "old.zone:4: error: 25.2.0.192.in-addr.arpa lost its PTR records [lost-answer]",
      "old.zone:4: error: 25.2.0.192.in-addr.arpa lost its TXT records [lost-answer]",
    ]
  })
}
