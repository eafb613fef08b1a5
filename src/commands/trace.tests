// Runs `trace`, and reads all that it prints.
import server/scenarios { CommandResult, run_command, write_file }
import ../main { acme_zone, basics, with_tool }

test "trace shows each alias, delegation and wildcard on the way" with scenarios {
  with_tool(() => {
    write_file("example.com.zone", "{basics}shop NS ns1\nbuy CNAME cart.shop")
    write_file("shop.example.com.zone", "@ NS ns1.example.com.\n* A 192.0.2.9")
    expect run_command("trace BUY.example.com example.com.zone shop.example.com.zone")
      == CommandResult {
        stdout: """
          buy.example.com -> cart.shop.example.com
            example.com.zone:5: buy.example.com CNAME cart.shop
            example.com.zone:4: shop.example.com NS ns1
            shop.example.com.zone:2: *.shop.example.com A 192.0.2.9
          Found: cart.shop.example.com is answered by the wildcard *.shop.example.com.

          """,
      }
  })
}

test "trace follows a DNAME record, a wildcard and an ANAME for one family" with scenarios {
  with_tool(() => {
    lines = """
      old DNAME new
      *.new A 192.0.2.1
      *.new ANAME v6
      v6 AAAA 2001:db8::6
      """
    write_file("acme.zone", acme_zone(lines))
    expect run_command("trace WWW.old.acme.com acme.zone --type AAAA") == CommandResult {
      stdout: """
        www.old.acme.com -> www.new.acme.com -> v6.acme.com
          acme.zone:5: old.acme.com DNAME new
          acme.zone:7: *.new.acme.com ANAME v6
          acme.zone:8: v6.acme.com AAAA 2001:db8::6
        Found: v6.acme.com has its own AAAA record.

        """,
    }
  })
}

test "trace exits with 1 only if the name is broken" with scenarios {
  with_tool(() => {
    write_file("example.com.zone", basics)
    expect run_command("trace example.com example.com.zone --type MX") == CommandResult {
      exit_code: 1,
      stdout: "example.com\nBroken: example.com has no MX record.\n",
    }

    expect run_command("trace example.net example.com.zone") == CommandResult {
      stdout: "example.net\nUnverified: example.net is outside the supplied zones.\n",
    }
  })
}

test "trace doesn't pass over unread lines in silence" with scenarios {
  with_tool(() => {
    write_file("a.test", "$ORIGIN a.test\n@ A 192.0.2.1\nwww..a.test. A 192.0.2.1\n$INCLUDE more")
    expect run_command("trace a.test a.test") == CommandResult {
      stdout: "a.test\n  a.test:2: a.test A 192.0.2.1\nFound: a.test has its own address.\n",
      stderr: """
        whydns: a.test:1 was read as if it had a final dot, so a server may answer otherwise: the name in this $ORIGIN line has no final dot, so it means a.test.a.test
        whydns: a.test:3 wasn't read: www..a.test. isn't a valid name: it has two dots in a row, or begins with one
        whydns: a.test:4 wasn't read: the checker doesn't read $INCLUDE lines

        """,
    }
  })
}

test "trace says when its answer rests on a dot that it added" with scenarios {
  with_tool(() => {
    write_file("a.test", "$ORIGIN a.test.\n$ORIGIN shop.a.test\nwww A 192.0.2.1")
    expect run_command("trace www.shop.a.test a.test").stderr
      == "whydns: a.test:2 was read as if it had a final dot, so a server may answer otherwise: "
        + "the name in this $ORIGIN line has no final dot, so it means shop.a.test.a.test\n"
  })
}
