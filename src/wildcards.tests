import ./checks
import ./samples { findings_of, problems_in, zones_of }

const star = "* A 192.0.2.1"

test "a name with other records doesn't get the wildcard's address" {
  wildcard = each(star, "* CNAME ns")
  expect problems_in("{wildcard}\nshop {each("TXT x", "MX 10 ns")}") == ["2 wildcard_gap"]
  expect problems_in("{wildcard}\nshop {each("AAAA ::1", "CNAME ns", "NS ns")}").is_empty()
}

test "nor does a name that only has names below it" {
  found = findings_of("{star}\n_acme-challenge.shop TXT x")
  expect found.map(finding => (finding.place.line, finding.cause)) == [
    (
      2,
      "shop.example.com gets no address from *.example.com (line 1), because a name below it has records",
    ),
  ]
}

test "a name that has records is reported on its own line, even if a name below it came first" {
  expect problems_in("{star}\n_dmarc.shop TXT x\nshop TXT x\nshop MX 10 ns") == ["3 wildcard_gap"]
}

test "names that hold settings aren't expected to have an address" {
  expect problems_in("{star}\n_acme-challenge TXT x\n_sip._tcp SRV 0 0 1 ns").is_empty()
}

test "nor are the hashed names of a signed zone" {
  hashed = "0p9mhaveqvm6t7vbl5lop2u3t2rp3tom NSEC3 1 0 0 - 2t7b4g4vsa5smi47k61mv5bv1a22bojr A"
  expect problems_in("{star}\n{hashed}\n RRSIG NSEC3 13").is_empty()
}

test "a name with an address doesn't get the wildcard's mail servers" {
  expect problems_in("*.eu MX 10 ns\nweb.eu A 192.0.2.1") == ["2 wildcard_gap"]
  expect problems_in("*.eu MX 10 ns\nweb.eu A 192.0.2.1\n MX 10 ns").is_empty()
  expect problems_in("*.eu MX 0 .\nweb.eu A 192.0.2.1").is_empty()
}

test "a target that only a wildcard answers for gets a warning" {
  expect problems_in("{star}\n@ MX 10 mial\nmail A 192.0.2.25") == ["2 wildcard_target"]
  expect problems_in("{star}\n@ MX 10 mail\nmail A 192.0.2.25").is_empty()
  expect problems_in("* CNAME www") == ["1 alias_loop"]
}

test "so does one whose wildcard has no address, if the record needs none" {
  record = each("s._domainkey CNAME kye", "_old DNAME gone")
  expect problems_in("* TXT x\n{record}") == ["2 wildcard_target"]
}

test "and so does a term of a sender list" {
  wildcard = "{star}\n* TXT \"v=spf1 -all\""
  term = each("include:_sfp.example.com", "redirect=_sfp.example.com", "a:mial.example.com")
  expect problems_in("{wildcard}\n@ TXT \"v=spf1 {term}\"") == ["3 wildcard_target"]
}

test "a star is a wildcard only as the whole first label" {
  expect problems_in("{each("*shop", "shop*", "www.*.eu", "*.*.eu")} TXT x") == ["1 false_wildcard"]
}

test "a forgotten dot in the target doesn't hide a false wildcard" {
  expect problems_in("*shop CNAME ghs.google.com").sorted() == ["1 false_wildcard", "1 missing_dot"]
}

test "the bare name needs an address if www has one" {
  zone = "@ SOA ns admin 1 2 3 4 5\n@ NS ns\nns A 192.0.2.53\n"
  found = checks.run_all(zones_of([zone + each(star, "www A 192.0.2.1")]))
  expect found.map(each => (each.place.line, each.problem)) == [(4, :bare_name_without_address)]
  expect checks.run_all(zones_of([zone])).is_empty()
}

test "that finding is on the line that gives www its address" {
  zone = "@ SOA ns admin 1 2 3 4 5\n@ NS ns\nns A 192.0.2.53\n_acme.www TXT x\nwww A 192.0.2.1"
  expect checks.run_all(zones_of([zone])).map(each => each.place.line) == [5]
}
