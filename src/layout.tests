import ./checks
import ./samples { findings_of, problems_in, zones_of }

test "an alias can't share its name with other records" {
  other = each("A 192.0.2.1", "MX 10 ns", "TXT x", "CAA 0 issue x")
  expect problems_in("www CNAME ns\nWWW {other}") == ["1 mixed_alias"]
  expect problems_in("www {other}\nwww CNAME ns") == ["2 mixed_alias"]
  expect problems_in("www CNAME ns\nwww NS ns") == ["1 hidden_record", "1 mixed_alias"]
}

test "the finding names the other records' lines" {
  expect findings_of("www CNAME ns\n TXT x\n MX 10 ns")[0].cause
    == "www.example.com is an alias, but also has other records (TXT on line 2, MX on line 3)"
}

test "signatures and names below may go with an alias" {
  signature = "RRSIG CNAME 13 3 3600 20270201000000 20270101000000 12345 example.com. AAAA"
  expect problems_in("www CNAME ns\n {signature}\n NSEC x CNAME\n_a.www TXT x").is_empty()
}

test "the top of a zone can't be an alias" { expect problems_in("@ CNAME ns") == ["1 mixed_alias"] }

test "a name has one alias at most" {
  expect problems_in("www CNAME ns\nwww CNAME @") == ["2 rival_aliases"]
  expect problems_in("www CNAME ns\nwww CNAME NS.example.com.").is_empty()
}

// A name may have one target of each sort.
table AliasKind | sort: Int {
  cname         | 1
  dname         | 2
  alias         | 3
  aname         | 3
}

table Target  | written: Str   | host: Int {
  top         | "@"            | 1
  top_in_full | "Example.COM." | 1
  server      | "ns"           | 2
  outside     | "example.net." | 3
}

test "each alias that differs from the first of its sort is reported, and no other" (
  aliases: List<(AliasKind, Target)>,
) {
  var zone = "", expected = List<Text>()
  for index, (kind, target) in aliases {
    zone.add("x {kind.name} {target.written}\n")
    first = aliases.find_where(other => other.0.sort == kind.sort) else panic("this is one")
    (first_kind, first_target) = aliases[first]
    if target.host == first_target.host { continue }

    rival = "{first_kind.name.upper_ascii()} record, on line {first + 1}"
    expected.push("{index + 1}: x.example.com already has a different {rival}")
  }

  found = findings_of(zone).filter(finding => finding.problem == :rival_aliases)
  expect found.map(finding => "{finding.place.line}: {finding.cause}") == expected
}

test "a record has to be in its zone" {
  expect problems_in("{each("www.", "www.example.net.")} A 192.0.2.1") == ["1 outside_zone"]
}

test "a zone has one SOA record" {
  soa = "SOA ns admin 1 2 3 4 5"
  expect problems_in("@ {soa}\n@ {soa}").is_empty()
  expect problems_in("@ {soa}\n{each("sub {soa}", "@ SOA ns admin 2 2 3 4 5")}") == ["2 extra_soa"]
}

test "a copy of the SOA record is harmless however it's spelled" {
  zone = "@ SOA ns admin 1 2h 15m 2w 5m\n@ SOA "
  same = each(
    "NS ADMIN 1 2H 15m 2w 5m",
    "ns.example.com. admin 1 2h 15m 2w 5m",
    "ns admin 01 7200 900 14d 300",
  )
  expect problems_in(zone + same).is_empty()
}

test "an SOA record that means something else is another, even if it's spelled the same" {
  zone = "@ SOA ns admin 1 2 3 4 5\n"
  other =
    each("ns2 admin 1 2 3 4 5", "ns root 1 2 3 4 5", "ns admin 1 9 3 4 5", "ns admin 1 2 3 4 9")
  expect problems_in("{zone}@ SOA {other}") == ["2 extra_soa"]
  expect problems_in("{zone}$ORIGIN eu\nexample.com. SOA ns admin 1 2 3 4 5\n$ORIGIN example.com.")
    == ["3 extra_soa"]
}

test "an SOA record that can't be read isn't compared" {
  zone = "@ SOA ns admin\n@ SOA NS admin\n@ SOA ns admin 1 2 3 4 5"
  expect problems_in(zone).is_empty()
  expect problems_in("{zone}\n@ SOA ns admin 2 2 3 4 5") == ["4 extra_soa"]
}

test "a zone needs SOA and NS records, unless they may be in lines that weren't read" {
  expect checks.run_all(zones_of(["@ A 192.0.2.1"])).map(finding => finding.cause)
    == ["example.com has no SOA record", "example.com has no NS record"]
  expect checks.run_all(zones_of(["$INCLUDE more"])).is_empty()
}
