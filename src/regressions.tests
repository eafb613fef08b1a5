import ./samples { versions_of }

// Lists each new finding's file, line and problem. The texts are as for `versions_of`.
fn new_problems(texts: [Text]) -> List<Text> {
  (sides, unread) = versions_of(texts)
  find(sides.before, sides.after, unread).map(finding => {
    "{finding.place.file}:{finding.place.line} {finding.problem.name}"
  })
}

test "a finding is new unless the old zone has its code for the same name and target" {
  before = "a CNAME gone"
  expect new_problems([before, "\nA.example.com. CNAME GONE.example.com."]) == []
  expect new_problems([before, "a CNAME lost"]) == ["1:1 missing_target"]
  expect new_problems([before, "b CNAME gone"]) == ["1:1 missing_target"]
  expect new_problems([before, "a CNAME a"]) == ["1:1 alias_loop"]
  expect new_problems([before, "a CNAME example.net."]) == []
}

test "an unread line or a record outside the zone goes by its own name" {
  expect new_problems(["a A 1\na.test. CAA x", "a.test. TXT x\na MX x\nb A 1\nb.test. CAA x"])
    == ["1:3 unreadable_line", "1:4 outside_zone"]
}

test "a line with no name goes by what's said of it" {
  expect new_problems(["$TTL x\na..b CAA x", "A..B TXT x\n$TTL y\nc..d CAA x"])
    == ["1:3 unreadable_line"]
}

test "a finding about a name or a zone doesn't go by the record on its line" {
  wildcard = "@ A 192.0.2.1\n* A 192.0.2.1\n"
  expect new_problems([wildcard + "_a.shop TXT x", wildcard + "_b.shop TXT x"]) == []
  expect new_problems([wildcard + "_a.shop TXT x", wildcard + "_a.blog TXT x"])
    == ["1:3 wildcard_gap"]

  // Both lack an SOA record, an address for the bare name, and a delegation from com.
  expect new_problems(["* A 192.0.2.1", "www A 192.0.2.1", "com. SOA a b 1 2 3 4 5"]) == []
}

test "another zone's findings are new only if the change causes them" {
  other = "$ORIGIN example.net.\na CNAME a.example.com.\nb CNAME gone\nc A 1"
  expect new_problems(["a A 192.0.2.1", "b A 192.0.2.1", other]) == ["2:2 missing_target"]
}

// Each way that a record or a sender list's term can have a problem with the name #, and the lines
// that cause it.
const faults: List<(Text, Text, Problem)> = [
  ("a MX 10 #", "", :missing_target),
  ("a SRV 0 0 1 #", "# TXT x", :missing_address),
  ("a PTR #", "# TXT x", :alias_without_address),
  ("a MX 10 #", "# CNAME #", :alias_loop),
  ("a MX 10 y.#", "# DNAME x.#", :endless_aliases),
  ("a MX 10 #", "# CNAME ns", :server_is_alias),
  ("a PTR #", "# CNAME c0", :long_alias_chain),
  ("a MX 10 #", "* A 192.0.2.1", :wildcard_target),
  ("a MX 10 #.example.com", "", :missing_dot),
  ("a MX 10 #.net", "* A 192.0.2.1", :likely_missing_dot),
  ("a MX 10 #", "# A 10.0.0.1", :private_mail_server),
  ("a NS #.a", "", :unreachable_zone),
  ("a NS #.a", "a NS ns", :missing_glue),
  ("include:#.example.com", "", :missing_sender_list),
  ("include:#.example.com", `# TXT "v=spf1 bad"`, :includes_broken_list),
  ("include:#.example.com", `# TXT "v=spf1 include:a.example.com"`, :sender_list_loop),
  ("a:#.example.com", "", :unused_sender_term),
  ("exists:#.example.com", "# CNAME #", :unused_sender_term),
  ("a:#.example.com", "* A 192.0.2.1", :wildcard_target),
  ("mx:#.example.com", List.filled_by(11, at => "# MX 10 c{at}").join("\n"), :too_many_lookups),
]

// A zone whose first line points from the name a to `target`. Both p and q have the problem.
fn pointing_to(target: Str, pointer: Str, cause: Str) -> Text {
  first = if pointer.contains(":") { "a TXT \"v=spf1 {pointer}\"" } else { "{pointer}" }
  chain = List.filled_by(11, at => "c{at} CNAME c{at + 1}\n").join("")
  causes = "{cause.replace("#", "p")}\n{cause.replace("#", "q")}"
  "{first.replace("#", target)}\n{causes}\n{chain}c11 A 192.0.2.1\nns A 192.0.2.53"
}

test "a problem with a target is new just if the old zone had it with another target" {
  (pointer, cause, problem) = each(faults)
  before = pointing_to("p", pointer, cause)
  expect new_problems([before, pointing_to("q", pointer, cause)]).has("1:1 {problem.name}")
  expect new_problems([before, pointing_to("P", pointer.replace("10", "20"), cause)]) == []
}

test "a term with no name of its own looks up the list's" {
  expect new_problems([`a TXT "v=spf1 a"`, `a TXT "v=spf1 a:A.example.com/24 mx"`]) == []
}

test "a finding that isn't about a target is left out whatever the old one was about" {
  (before, after) = each(
    ("a CAA x\n CNAME ns", "a CAA x\n CNAME @"),
    ("a NS ns\nb.a MX 10 p", "a NS ns\nb.a MX 10 q"),
    ("a.example.com MX 10 ns", "a.example.com MX 10 @"),
    ("@ SOA p.net q 1 2 3 4 5", "@ SOA q.net q 1 2 3 4 5"),
    (`a TXT "v=spf1 a:p.example.com"`, `a TXT "v=spf1 -all a:q.example.com"`),
  )
  rest = "\n@ A 192.0.2.1\nns A 192.0.2.53"
  expect new_problems([before + rest, after + rest]) == []
}
