// Runs `check --hide-unverified`, and reads all that it prints.
import server/scenarios { CommandResult, run_command, write_file }
import ../main { acme_zone, basics, with_tool }

test "hidden findings are still counted" with scenarios {
  with_tool(() => {
    lines = """
      @ A 192.0.2.1
      @ MX 10 mx1.mailer.net.
      @ MX 20 mx2.mailer.net.
      @ TXT "v=spf1 include:_spf.mailer.net -all"
      shop CNAME shops.stores.net.
      """
    write_file("acme.zone", acme_zone(lines))
    expect run_command("check --hide-unverified acme.zone") == CommandResult {
      stdout: """
        Checked acme.com (8 records in acme.zone).
        4 unverified findings not shown.
        0 errors, 0 warnings, 4 unverified.

        """,
    }
  })
}

test "errors and warnings aren't hidden, and the option may follow the files" with scenarios {
  with_tool(() => {
    lines = """
      @ A 192.0.2.1
      blog CNAME pages.blogs.net.
      @ TXT "v=spf1 +all"
      www CNAME web
      """
    write_file("acme.zone", acme_zone(lines))
    expect run_command("check acme.zone --hide-unverified") == CommandResult {
      exit_code: 1,
      stdout: """
        acme.zone:8: error: www.acme.com is an alias of web.acme.com, but web.acme.com doesn't exist [missing-target]
          Symptom: Visitors to www.acme.com get "server not found".
          To do:   Add the record that web.acme.com needs, or correct the name.

        acme.zone:7: warning: the sender list of acme.com allows every server in the world [anyone-may-send]
          Symptom: Spammers can send mail as acme.com, and its real mail comes to be distrusted.
          To do:   End the list with ~all or -all.

        Checked acme.com (7 records in acme.zone).
        1 unverified finding not shown.
        1 error, 1 warning, 1 unverified.

        """,
    }
  })
}

test "nothing is said of hiding if nothing was hidden" with scenarios {
  with_tool(() => {
    lines = "@ A 192.0.2.1\n@ MX 10 mail"
    write_file("acme.zone", acme_zone(lines))
    expect run_command("check --hide-unverified acme.zone") == CommandResult {
      exit_code: 1,
      stdout: """
        acme.zone:6: error: mail for acme.com goes to mail.acme.com, but mail.acme.com doesn't exist [missing-target]
          Symptom: Mail to acme.com is delayed or bounces.
          To do:   Add the record that mail.acme.com needs, or correct the name.

        Checked acme.com (5 records in acme.zone).
        1 error, 0 warnings, 0 unverified.

        """,
    }
  })
}

test "the hidden findings of every zone are counted together" with scenarios {
  with_tool(() => {
    lines = """
      @ A 192.0.2.1
      @ TXT "v=spf1 exists:%\{i}.ok.acme.com include:_spf.acme.net include:_spf.mailer.net -all"
      shop NS ns1.stores.net.
      order CNAME cart.shop
      """
    other = """
      $ORIGIN acme.net.
      @ SOA ns1.acme.com. admin 1 2 3 4 5
      @ NS ns1.acme.com.
      @ A 192.0.2.1
      www CNAME sites.builder.net.
      """
    write_file("net.zone", other)
    write_file("acme.zone", acme_zone(lines))
    expect run_command("check --hide-unverified acme.zone net.zone") == CommandResult {
      exit_code: 1,
      stdout: """
        acme.zone:6: error: the sender list of acme.com has include:_spf.acme.net, but _spf.acme.net doesn't exist [missing-sender-list]
          Symptom: Mail from acme.com fails its SPF check, and lands in spam or bounces.
          To do:   Publish a sender list at _spf.acme.net, or correct or remove the term.

        Checked acme.com (7 records in acme.zone).
        Checked acme.net (4 records in net.zone).
        5 unverified findings not shown.
        1 error, 0 warnings, 5 unverified.

        """,
    }
  })
}

test "a line that wasn't read is listed even if its finding is hidden" with scenarios {
  with_tool(() => {
    write_file("acme.zone", acme_zone("@ A 192.0.2.1\n$INCLUDE more\nshop A 192.0.2"))
    expect run_command("check --hide-unverified acme.zone") == CommandResult {
      exit_code: 1,
      stdout: """
        acme.zone:7: error: the A record needs one IPv4 address [unreadable-line]
          Symptom: The server rejects this record or the whole zone, so changes don't take effect.
          To do:   Correct the line, and check the zone again.

        Checked acme.com (5 records in acme.zone).
        1 unverified finding not shown.
        1 error, 0 warnings, 1 unverified.

        """,
      stderr: "whydns: acme.zone:6 wasn't read: the checker doesn't read $INCLUDE lines\n",
    }
  })
}

test "only check takes --hide-unverified" with scenarios {
  with_tool(() => {
    expect run_command("check --help").stdout.contains("--hide-unverified")

    write_file("example.com.zone", basics)
    command = each("trace example.com", "compare example.com.zone")
    refused = run_command("{command} --hide-unverified example.com.zone")
    expect refused.exit_code == 2 and refused.stdout == ""
    expect refused.stderr.contains("hide-unverified")
  })
}
