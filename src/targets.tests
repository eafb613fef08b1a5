import ./samples { findings_of, name_of, problems_in, zones_of }

test "targets with addresses have no findings" {
  expect problems_in("www CNAME WEB\nweb AAAA 2001:db8::1\n@ MX 10 web\n_sip._tcp SRV 0 0 5060 web")
    .is_empty()
  expect problems_in("@ MX 0 .\n_sip._tcp SRV 0 0 0 .").is_empty()
}

test "a target has to exist and have an address" {
  record = each("www CNAME", "www ALIAS", "@ MX 10", "@ NS", "sub NS", "_a._tcp SRV 0 0 1")
  expect problems_in("{record} gone") == ["1 missing_target"]
  expect problems_in("{record} gone\nbelow.gone A 192.0.2.1") == ["1 missing_address"]
}

test "an alias of a name with other records may be meant" {
  expect problems_in("www CNAME key\nkey TXT x") == ["1 alias_without_address"]
  expect problems_in("_acme-challenge.www CNAME key\nkey TXT x").is_empty()
  expect problems_in("@ MX 10 key\nkey TXT x") == ["1 missing_address"]
}

// This is how RFC 2317 hands out part of a block of addresses.
test "an alias in a reverse zone needs a PTR record, and not an address" {
  zone = "$ORIGIN 2.0.192.in-addr.arpa.\n1 CNAME 1.0/25\n"
  expect problems_in(zone + "1.0/25 PTR ns").is_empty()
  expect findings_of(zone).map(finding => finding.symptom)
    == ["The reverse lookup fails, so mail from that address may be refused as spam."]
}

test "such an alias is reported just if the reverse lookup doesn't find a PTR record" {
  apex = each("2.0.192.in-addr.arpa", "8.b.d.0.1.0.0.2.ip6.arpa")
  rest =
    each("", "b PTR ns", "b TXT x", "b CNAME c\nc PTR ns", "b CNAME a", "x.b PTR ns", "* PTR ns")
  zone = "$ORIGIN {apex}.\na CNAME b\n{rest}"
  found = findings_of(zone).filter(finding => finding.place.line == 2)
  trace = resolver.resolve(zones_of([zone]), name_of("a.{apex}."), :ptr)
  expect found.any(finding => finding.problem != :wildcard_target) == trace.end.is_broken()
  expect found.all(finding => finding.symptom.contains("reverse lookup"))
}

test "each alias in a loop, or that leads into one, is reported" {
  expect problems_in("a CNAME b\nb CNAME A\nblog CNAME a\n@ MX 10 b")
    == ["1 alias_loop", "2 alias_loop", "3 alias_loop", "4 alias_loop"]
  expect problems_in("old DNAME new\nnew DNAME old") == ["1 alias_loop", "2 alias_loop"]
  expect problems_in("old DNAME a.old") == ["1 endless_aliases"]
  expect problems_in("old DNAME new\na.new A 192.0.2.1").is_empty()
}

test "a loop is reported if the lookup of either family meets it" {
  own = each("A 192.0.2.2", "AAAA 2001:db8::1", "AAAA bad")
  expect problems_in("a {each("ALIAS", "ANAME")} b\nb CNAME a\n@ MX 10 a\na {own}")
    == ["1 alias_loop", "2 alias_loop", "3 alias_loop"]
}

test "aliases aren't a loop if each family is answered on the way round" {
  expect problems_in("a ALIAS b\n AAAA ::1\nb ALIAS a\n A 192.0.2.2").is_empty()
  expect problems_in("a ALIAS b\n AAAA ::1\n A 192.0.2.2\nb CNAME a").is_empty()
}

test "a ring that's too long for one family is called endless" {
  ring = List.filled_by(40, at => "n{at} ALIAS n{(at + 1) % 40}\n AAAA ::1")
  expect problems_in(ring.join("\n")) == List.filled_by(40, at => "{2 * at + 1} endless_aliases")
}

test "DNAME records that loop are reported, whatever their own names lead to" {
  zone = "old DNAME new\nnew DNAME old\n"
  own = each(
    "$INCLUDE more",
    "old ALIAS example.net.\nnew ALIAS example.net.",
    "old ALIAS gone\nnew ALIAS gone",
  )
  expect problems_in(zone + own).first_items(2) == ["1 alias_loop", "2 alias_loop"]
}

test "a DNAME record isn't blamed for its target's own alias, which the names below don't use" {
  (own, problem) = each(("CNAME new", "alias_loop"), ("ALIAS gone", "missing_target"))
  expect problems_in("old DNAME new\nnew {own}\nwww.new A 192.0.2.1") == ["2 {problem}"]
}

test "a loop's finding shows the way round" {
  finding = findings_of("a CNAME b\nb CNAME a")[0]
  expect finding.cause
    == "a.example.com is an alias of b.example.com, but the aliases go round in "
      + "a loop (b.example.com -> a.example.com -> b.example.com)"
  expect finding.symptom == "Visitors to a.example.com get \"server not found\"."
}

test "a target outside is unverified until its zone is supplied" {
  zone = "{each("www CNAME", "@ MX 10", "@ NS", "_a._tcp SRV 0 0 1", "a PTR", "a DNAME")} gone.example.net."
  expect problems_in(zone) == ["1 unverified_target"]
  expect problems_in(zone, beside: "$ORIGIN example.net.") == ["1 missing_target"]
}

test "a target in a delegated zone is unverified" {
  expect problems_in("blog CNAME gone.shop\nshop NS ns") == ["1 unverified_target"]
}

test "a server's name mustn't be an alias" {
  expect problems_in("@ MX 10 mail\nmail CNAME ns") == ["1 server_is_alias"]
  expect problems_in("@ MX 10 mail\nmail ALIAS ns").is_empty()
}

test "a chain of more than ten aliases gets a warning" {
  var zone = ""
  for index in 0..11 { zone.add("n{index} CNAME n{index + 1}\n") }
  expect problems_in(zone + "n11 A 192.0.2.1") == ["1 long_alias_chain"]
}
