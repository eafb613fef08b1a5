import ../samples { problems_in }

test "a name can't both refuse mail and have a mail server" {
  expect problems_in("@ MX 10 ns\n@ MX 0 .") == ["2 mail_refused"]
}

test "a mail server needs an address that the internet can reach" {
  zone = "@ MX 10 mail\nmail {each("A 127.0.0.1", "A 10.0.0.5", "A 0.0.0.0", "AAAA fe80::1")}"
  expect problems_in(zone) == ["1 private_mail_server"]
  expect problems_in(zone + "\n A 192.0.2.25").is_empty()
}

test "a mail server's ALIAS may give it the public address that its own record doesn't" {
  expect problems_in("@ MX 10 mail\nmail AAAA fd00::1\n ALIAS ns").is_empty()
  expect problems_in("@ MX 10 mail\nmail AAAA fd00::1\n ALIAS example.net.")
    == ["3 unverified_target"]
}

table Reach | v4: Str        | v6: Str {
  absent    | ""             | ""
  private   | "A 10.0.0.5"   | "AAAA fd00::1"
  public    | "A 192.0.2.25" | "AAAA 2001:db8::1"
}

test "a mail server is called unreachable just if it has addresses, and none is public" {
  (own_v4, own_v6) = (each(Reach.all), each(Reach.all))
  (far_v4, far_v6) = (each(Reach.all), each(Reach.all))
  lines = [
    ("mail", own_v4.v4),
    ("mail", own_v6.v6),
    ("far", far_v4.v4),
    ("far", far_v6.v6),
  ].filter_map(((owner, value)) => if value == "" { none } else { "{owner} {value}" })
  given = [
    if own_v4 == :absent { far_v4 } else { own_v4 },
    if own_v6 == :absent { far_v6 } else { own_v6 },
  ]
  expect problems_in("@ MX 10 mail\nmail ALIAS far\n{lines.join("\n")}")
      .has("1 private_mail_server")
    == (given.has(:private) and not given.has(:public))
}
