// These tests run the real main on a simulated machine. They cover what the commands share, which
// is reading files and printing. Each command's own tests are in commands/.
import server/scenarios { CommandResult, run_command, start_command, write_file }

// The three lines that a zone needs if it's to have no findings. They don't name the zone.
pub const basics = """
  @ SOA ns1 admin 1 2 3 4 5
  @ NS ns1
  ns1 A 192.0.2.53

  """

// The zone acme.com, in which these lines count from 5.
pub fn acme_zone(lines: Str) -> Text { "$ORIGIN acme.com.\n{basics}{lines}\n" }

pub fn with_tool(scene: fn()) { scenarios.run(main, autostart: false, scene) }

pub fn refusal(message: Str) -> CommandResult {
  CommandResult { exit_code: 2, stderr: "whydns: {message}\n" }
}

test "input that can't be checked exits with 2" with scenarios {
  with_tool(() => {
    write_file("ticket", basics)
    write_file("example.com.zone", basics)
    expect run_command("check gone") == refusal("gone: no such file or folder")
    expect run_command("check ticket") == refusal(
      "ticket: it has no $ORIGIN line or SOA record that names its zone, so pass --origin"
    )
    expect run_command("check --origin a.test ticket ticket")
      == refusal("give --origin once for each file, or not at all")
    expect run_command("check --origin a..test ticket")
      == refusal("\"a..test\" isn't a valid name: it has two dots in a row, or begins with one")
    expect run_command("check example.com.zone example.com.zone")
      == refusal("example.com.zone: an earlier file is also the zone example.com")
    expect run_command("trace www.example.com example.com.zone --type B")
      == refusal("--type can't be \"B\" (see trace --help)")
    expect run_command("check").exit_code == 2
  })
}

test "the endings of a file's name aren't part of its zone's" with scenarios {
  with_tool(() => {
    write_file("acme.com.zone.txt", basics + "@ A 192.0.2.1\nwww CNAME gone.acme.com.")
    write_file("db.Acme.co.uk.bak", basics + "@ A 192.0.2.1\nwww CNAME acme.com.")
    expect run_command("check acme.com.zone.txt db.Acme.co.uk.bak") == CommandResult {
      exit_code: 1,
      stdout: """
        acme.com.zone.txt:5: error: www.acme.com is an alias of gone.acme.com, but gone.acme.com doesn't exist [missing-target]
          Symptom: Visitors to www.acme.com get "server not found".
          To do:   Add the record that gone.acme.com needs, or correct the name.

        Checked acme.com (5 records in acme.com.zone.txt).
        Checked acme.co.uk (5 records in db.Acme.co.uk.bak).
        1 error, 0 warnings, 0 unverified.

        """,
    }
  })
}

test "a file is refused if its name has to name the zone, and doesn't" with scenarios {
  with_tool(() => {
    file = each("acme.com (1).txt", "acme.com.backup")
    write_file(file, basics + "@ A 192.0.2.1\nwww CNAME gone.acme.com.")
    expect run_command("{each("check", "trace www.acme.com")} '{file}'") == refusal(
      "{file}: it has no $ORIGIN line or SOA record that names its zone, so pass --origin"
    )
  })
}

test "control characters in a zone don't reach the terminal" with scenarios {
  with_tool(() => {
    write_file("a.test", "\u{1B}[2J CNAME \u{1B}x\n@ \u{1B} y\n$\u{1B}\n@ TXT \"v=spf1 \u{1B}\"")
    output = run_command(each("check a.test", "trace a.test a.test --type txt")).stdout
    expect output.contains(`\027`) and not output.has(0x1B)
  })
}

test "a reader that goes away ends the program quietly" with scenarios {
  with_tool(() => {
    write_file("example.com.zone", basics)
    process = start_command("check example.com.zone")
    process.close_output()
    expect process.wait_for_exit(1m) == 141
  })
}
