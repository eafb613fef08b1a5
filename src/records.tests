import ./entries

// Reads a type and its value, as in "MX 10 mail".
fn value_of(line: Str) -> Value {
  tokens = entries.split(line)[0].tokens
  parse_value(parse_kind(tokens[0].text), tokens[1..], names.parse("example.com"))
}

test "types are known in any case" {
  expect parse_kind(each("CNAME", "cname", "CName")) == :cname
  expect parse_kind(each("CNMAE", "")) == :unknown
}

test "an address has to be of its record's family" {
  expect value_of("A 192.0.2.1") == :address(:v4(0xC0000201))
  expect value_of("AAAA ::1") == :address(:v6(0, 1))
  expect value_of(
    each("A", "A ::1", "A 192.0.2.256", "A 1.2.3.4 5", "AAAA 192.0.2.1", "A www")
  ) fails :malformed(_)
}

test "a target is the last field" {
  mail = Mention { name: names.parse("mail.example.com"), appended: 2 }
  expect value_of(each("CNAME mail", "NS MAIL", "MX 65535 mail", "SRV 0 5 443 mail"))
    == :target(mail)
  expect value_of(
    each("MX mail", "MX 65536 mail", "MX -1 mail", "SRV 0 5 mail", "CNAME a b", "NS a..b")
  ) fails :malformed(_)
  expect value_of(each("MX 10 192.0.2.1", "CNAME 192.0.2.1.")) fails :address_as_name("192.0.2.1")
}

test "strings are joined with nothing between them, and each has a limit" {
  expect value_of(`TXT "a b" c "\"\100"`) == :text(copy `a bc"d`.bytes, [3, 1, 2])
  expect value_of("TXT {"x".repeat(255)} y") is :text(_, _)
  expect value_of("TXT {"x".repeat(256)}") fails :long_string(256)
  expect value_of(`TXT "\999"`) fails :malformed(_)
}

test "an SOA record has seven fields" {
  expect value_of("SOA ns admin 4294967295 1H 15m 2w1d 300") is :authority(soa)
    and soa.serial == 4_294_967_295
    and soa.times == [3600, 900, 1_296_000, 300]
  expect value_of(each("SOA ns admin 1 2 3 4", "SOA ns admin 4294967296 2 3 4 5")) fails :malformed(
    _
  )
  expect value_of(
    "SOA ns admin 1 2 3 4 {each("h", "1x", "1hh", "4294967296", "9999w")}"
  ) fails :malformed(_)
}
