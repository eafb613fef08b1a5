import ./checks
import ./samples { findings_of, problems_in, zones_of }

test "an alias can't share its name with other records" {
  other = each("A 192.0.2.1", "MX 10 ns", "TXT x", "CAA 0 issue x")
  expect problems_in("www CNAME ns\nWWW {other}") == ["1 mixed_alias"]
  expect problems_in("www {other}\nwww CNAME ns") == ["2 mixed_alias"]
  expect problems_in("www CNAME ns\nwww NS ns") == ["1 hidden_record", "1 mixed_alias"]
}

test "the finding names the other records' lines" {
  expect findings_of("www CNAME ns\n TXT x\n MX 10 ns")[0].cause
    == "www.example.com is an alias, but also has other records (TXT on line 2, MX on line 3)"
}

test "signatures and names below may go with an alias" {
  expect problems_in("www CNAME ns\n RRSIG CNAME 13\n NSEC x CNAME\n_a.www TXT x").is_empty()
}

test "the top of a zone can't be an alias" { expect problems_in("@ CNAME ns") == ["1 mixed_alias"] }

test "a name has one alias at most" {
  expect problems_in("www CNAME ns\nwww CNAME @") == ["2 rival_aliases"]
  expect problems_in("www CNAME ns\nwww CNAME NS.example.com.").is_empty()
}

test "a record has to be in its zone" {
  expect problems_in("{each("www.", "www.example.net.")} A 192.0.2.1") == ["1 outside_zone"]
}

test "a zone has one SOA record" {
  soa = "SOA ns admin 1 2 3 4 5"
  expect problems_in("@ {soa}\n@ {soa}").is_empty()
  expect problems_in("@ {soa}\n{each("sub {soa}", "@ SOA ns admin 2 2 3 4 5")}") == ["2 extra_soa"]
}

test "a zone needs SOA and NS records, unless they may be in lines that weren't read" {
  expect checks.run_all(zones_of(["@ A 192.0.2.1"])).map(finding => finding.cause)
    == ["example.com has no SOA record", "example.com has no NS record"]
  expect checks.run_all(zones_of(["$INCLUDE more"])).is_empty()
}
