import ./samples { findings_of, name_of, problems_in, zones_of }
import ./wildcards

test "a target that looks complete, and doesn't exist below the origin, has a forgotten dot" {
  record = each("www CNAME", "@ MX 10", "@ NS", "_a._tcp SRV 0 0 1", "1 PTR")
  target = each("ns.example.com", "EXAMPLE.com", "ghs.Google.com", "mx.host.co.uk")
  expect problems_in("{record} {target}") == ["1 missing_dot"]
}

test "the finding shows the name that the server sees" {
  expect findings_of("@ MX 10 ns.example.com")[0].cause
    == "ns.example.com has no final dot, so it means ns.example.com.example.com"
}

test "a name in any supplied zone looks complete" {
  expect problems_in("www CNAME ns.corp.lan") == ["1 missing_target"]
  expect problems_in("www CNAME ns.corp.lan", beside: "$ORIGIN corp.lan.") == ["1 missing_dot"]
}

test "a relative name that was set up is left alone" {
  expect problems_in("www CNAME web.eu\nweb.eu A 192.0.2.1\neu A 192.0.2.1").is_empty()
  expect problems_in("www CNAME web.eu\neu NS ns") == ["1 unverified_target"]
  expect problems_in("www CNAME uk") == ["1 missing_target"]
}

test "a wildcard doesn't hide a forgotten dot" {
  expect findings_of("@ MX 10 ns.example.com\n* A 192.0.2.1")[0].symptom
    == "Mail to example.com goes to the wildcard's server, which may refuse it."
  expect problems_in("www CNAME ns.example.com\n* A 192.0.2.1") == ["1 missing_dot"]
  expect problems_in("www CNAME ghs.google.com\n* A 192.0.2.1") == ["1 likely_missing_dot"]
  expect problems_in("www CNAME ghs.google.com\n$INCLUDE more") == ["1 likely_missing_dot"]
}

test "a wildcard with no address doesn't make a forgotten dot harmless" {
  wildcard = each("* MX 10 ns", "* TXT x")
  record = each("@ MX 10", "www CNAME")
  found =
    findings_of("{record} ghs.google.com\n{wildcard}").filter(finding => finding.place.line == 1)
  expect found.map(finding => finding.problem) == [:missing_dot]
  expect not found[0].symptom.contains("wildcard")
}

test "a forgotten dot doesn't hide the loop that it makes" {
  expect problems_in("* CNAME ghs.google.com") == ["1 missing_dot", "1 alias_loop"]
  expect problems_in("* CNAME ns.example.com") == ["1 missing_dot", "1 alias_loop"]
}

test "an owner that repeats the zone's name is reported on the line that has it" {
  expect problems_in("{each("www.Example.com", "example.com")} A 192.0.2.1\n AAAA ::1")
    == ["1 missing_dot"]
  expect problems_in("example.com._report._dmarc TXT x\nshop.uk A 192.0.2.1").is_empty()
}

test "a forgotten dot in the SOA record's names is a warning" {
  expect problems_in("@ SOA ns.example.com admin.example.com 1 2 3 4 5")
    == ["1 likely_missing_dot", "1 likely_missing_dot"]
}

table Host | text: Str {
  top      | "example.com"
  a        | "a.example.com"
  b_a      | "b.a.example.com"
  star     | "*.example.com"
  star_a   | "*.a.example.com"
}

data Written { host: Host, has_dot: Bool }

fn Written.text(self) -> Text {
  @host.text + if @has_dot { "." } else { "" }
}

table Type   | text: Str            | has_target: Bool {
  address    | "A 192.0.2.2"        | false
  note       | "TXT x"              | false
  outside    | "CNAME example.net." | false
  delegation | "NS example.net."    | false
  renaming   | "DNAME example.net." | false
  cname      | "CNAME"              | true
  alias      | "ALIAS"              | true
  mail       | "MX 10"              | true
}

data Line { owner: Written, is_indented: Bool, kind: Type, target: Written }
type Lines = List<Line> where it.size <= 6

// A DNAME record at the zone's top would rename every longer name, so these begin below it.
fn zone_of(lines: [Line]) -> Text {
  var text = "ns A 192.0.2.53\n"
  for line in lines {
    is_top = line.owner == Written { host: :top, has_dot: true }
    if line.kind == :renaming and (is_top or line.is_indented) {
      text.add("old")
    } else if not line.is_indented {
      text.add(line.owner.text())
    }

    text.add(" {line.kind.text} {if line.kind.has_target { line.target.text() } else { "" }}\n")
  }

  text + "@ A 192.0.2.1"
}

test "each target's forgotten dot is named, whichever other dots were forgotten" (lines: Lines) {
  zone = zone_of(lines)
  supplied = zones_of([zone])
  found = findings_of(zone)
  for at, line in lines {
    own = found.filter(finding => finding.place.line == at + 2)
    if not line.kind.has_target or own.any(finding => finding.problem == :hidden_record) {
      continue
    }

    named = own.filter(finding => {
      finding.problem is :missing_dot | :likely_missing_dot and finding.target is not none
    })

    expect named.size == if line.target.has_dot { 0 } else { 1 }
    if line.target.has_dot { continue }

    // It's an error if the target fails now, or the zone's own wildcard catches it.
    longer = name_of(line.target.text())
    trace = resolver.resolve_host(supplied, longer)
    is_caught_by_real_wildcard = wildcards.source_for(supplied, longer) == name_of("*")
    expect (named[0].problem == :missing_dot)
      == (trace.end.is_broken() or is_caught_by_real_wildcard)
  }
}

test "the longer name is left alone if any record was meant for it" {
  forgotten = "@ MX 10 mail.example.com\nmail.example.com A 192.0.2.25\n"
  expect problems_in(forgotten + " AAAA 2001:db8::1") == ["1 likely_missing_dot", "2 missing_dot"]

  meant = each("mail.example.com.example.com. TXT x", "a.mail.example.com.example.com. TXT x")
  expect problems_in(forgotten + meant) == ["2 missing_dot"]
  expect problems_in("{meant}\n{forgotten}") == ["3 missing_dot"]
}

test "a target that forgotten dots lead outside is still unverified, and isn't an error" {
  leaves = each("CNAME example.net.", "NS example.net.")
  expect problems_in("www CNAME web.example.com\nweb.example.com {leaves}")
    == ["1 likely_missing_dot", "1 unverified_target", "2 missing_dot", "2 unverified_target"]
}

test "a loop among names with forgotten dots is still reported" {
  expect problems_in("a.example.com CNAME a.example.com")
    == ["1 missing_dot", "1 missing_dot", "1 alias_loop"]
}

test "a forgotten dot doesn't hide one in the SOA record's names" {
  expect problems_in("@ SOA a.example.com admin 1 2 3 4 5\na.example.com A 192.0.2.2")
    == ["1 likely_missing_dot", "2 missing_dot"]
}
