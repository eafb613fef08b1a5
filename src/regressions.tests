import ./samples { versions_of }

// Lists each new finding's file, line and problem. The texts are as for `versions_of`.
fn new_problems(texts: [Text]) -> List<Text> {
  versions = versions_of(texts)
  find(versions.before, versions.after, versions.unread).map(finding => {
    "{finding.place.file}:{finding.place.line} {finding.problem.name}"
  })
}

test "a finding is new unless the old zone has its code for the same name" {
  before = "a CNAME gone"
  expect new_problems([before, "\nA.example.com. CNAME lost"]) == []
  expect new_problems([before, "b CNAME gone"]) == ["1:1 missing_target"]
  expect new_problems([before, "a CNAME a"]) == ["1:1 alias_loop"]
  expect new_problems([before, "a CNAME example.net."]) == []
}

test "an unread line or a record outside the zone goes by its own name" {
  expect new_problems(["a A 1\na.test. CAA x", "a.test. TXT x\na MX x\nb A 1\nb.test. CAA x"])
    == ["1:3 unreadable_line", "1:4 outside_zone"]
}

test "a line with no name goes by what's said of it" {
  expect new_problems(["$TTL x\na..b CAA x", "A..B TXT x\n$TTL y\nc..d CAA x"])
    == ["1:3 unreadable_line"]
}

test "a finding about a name or a zone doesn't go by the record on its line" {
  wildcard = "@ A 192.0.2.1\n* A 192.0.2.1\n"
  expect new_problems([wildcard + "_a.shop TXT x", wildcard + "_b.shop TXT x"]) == []
  expect new_problems([wildcard + "_a.shop TXT x", wildcard + "_a.blog TXT x"])
    == ["1:3 wildcard_gap"]

  // Both lack an SOA record, an address for the bare name, and a delegation from com.
  expect new_problems(["* A 192.0.2.1", "www A 192.0.2.1", "com. SOA a b 1 2 3 4 5"]) == []
}

test "another zone's findings are new only if the change causes them" {
  other = "$ORIGIN example.net.\na CNAME a.example.com.\nb CNAME gone\nc A 1"
  expect new_problems(["a A 192.0.2.1", "b A 192.0.2.1", other]) == ["2:2 missing_target"]
}
