import ./samples { versions_of }

fn first_change(before: Str, after: Str) -> Finding {
  (sides, _) = versions_of([before, after])
  changed_answers(sides.before, sides.after)[0]
}

fn line_of(before: Str, after: Str) -> Text {
  place = first_change(before, after).place
  "{if place.file == new_file { "new" } else { "old" }}:{place.line}"
}

fn sides_of(before: Str, after: Str) -> Text {
  contrast = first_change(before, after).contrast else panic("a change has two sides")
  "{contrast.before} | {contrast.after}".replace(".example.com", "")
}

test "a change is on the first record that's only listed after it, or else before it" {
  expect line_of("a A 192.0.2.1", "a A 192.0.2.1\n A 192.0.2.3\n A 192.0.2.2") == "new:2"
  expect line_of("a A 192.0.2.1\n A 192.0.2.2", "b CAA x\nb CAA y\na A 192.0.2.1") == "old:2"
  expect line_of("a CNAME b\nb A 192.0.2.1", "b A 192.0.2.2\na CNAME B.example.com.") == "new:1"
  expect line_of("a CNAME b\nb A 192.0.2.1", "b A 192.0.2.2\na ALIAS b") == "new:2"
  expect line_of("a CNAME b\nb A 192.0.2.1", "b A 192.0.2.1\nc A 192.0.2.2\na CNAME c") == "new:3"
}

test "records match however they're spelled, but not with another priority" {
  expect line_of("a TXT \"v=spf1 a\"\n TXT x", "a TXT V=SPF1 \" A\"") == "old:2"
  expect line_of("a MX 10 x\n MX 20 y", "a MX 010 X\n MX 30 y") == "new:2"
}

test "a change with no record of its own is on line 1 of the new file" {
  expect line_of("b CAA x\na CAA x", "b CAA x\na A 1") == "new:1"
}

test "values are sorted as text, and shown once in one spelling" {
  expect sides_of("a AAAA 2001:0DB8::0001\n A 9.0.0.1\n A 10.0.0.1\n A 9.0.0.1", "a CAA x")
    == "10.0.0.1, 2001:db8::1, 9.0.0.1 | a has no address"
  expect sides_of("a MX 5 X\n MX 010 y", "a MX 0 .") == "10 y, 5 x | 0 ."
  expect sides_of("a SRV 1 2 3 x", "b CAA x") == "1 2 3 x | a doesn't exist"
  expect sides_of(`a TXT "V=spf1" " MX"`, `a TXT "A\", \"\\\027"`)
    == `"v=spf1 mx" | "A\034, \034\092\027"`
}

test "a wildcard is named if it holds the values for another name" {
  expect sides_of("* A 192.0.2.1", "* A 192.0.2.2") == "192.0.2.1 | 192.0.2.2"
  expect sides_of("* A 192.0.2.1\na CNAME x", "* A 192.0.2.1\na A 192.0.2.2")
    == "192.0.2.1 (from *) | 192.0.2.2"
}

test "a side with no values gives its reason, or its delegation's servers" {
  expect sides_of("a CNAME x.b\nb NS z\n NS y", "a CNAME a\nb NS y\n NS z")
    == "b is delegated to y, z | the aliases go round in a loop"
}

test "an answer that was read in part shows its values only if they settle the matter" {
  unread = "the answer for a depends on a line that wasn't read"
  partial = "a A 192.0.2.1\n A 1"
  expect sides_of("a A 192.0.2.2", partial) == "192.0.2.2 | 192.0.2.1"
  expect sides_of("a A 192.0.2.1", partial) == "192.0.2.1 | {unread}"
  expect sides_of("a NS", "b CAA x") == "{unread} | a doesn't exist"
  expect first_change(partial, "a A 192.0.2.1").advice.starts_with("Deal with the line")
}

test "every question is worded alike" {
  (kind, one, other) = each(
    ("MX", "1 x", "1 y"),
    ("TXT", "x", "y"),
    ("SRV", "1 2 3 x", "1 2 3 y"),
    ("NS", "x", "y"),
    ("PTR", "x", "y"),
  )
  (had, has, neither) = ("@ {kind} {one}", "@ {kind} {other}", "@ CAA x")
  found = [(had, neither), (neither, has), (had, has), (had, "@ {kind}")].map(((before, after)) => {
    first_change(before, after)
  })

  expect found.map(finding => "{finding.problem.name}: {finding.cause}") == [
    "lost_answer: example.com lost its {kind} records",
    "changed_answer: example.com gained {kind} records",
    "changed_answer: the {kind} records of example.com changed",
    "unverified_change: the {kind} records of example.com may have changed",
  ]
  expect found.all(finding => finding.symptom.contains(" example.com "))
}

test "a change to one family of addresses speaks of its visitors" {
  (own, other, who) = each(("AAAA ::1", "A 192.0.2.1", "IPv4"), ("A 192.0.2.1", "AAAA ::1", "IPv6"))
  without = "@ {own}\nweb {other}\nns {other + "0"}\n"
  (one, another) = (without + "@ ALIAS web", without + "@ ALIAS ns")
  expect [(one, without), (without, one), (one, another)].map(((before, after)) => {
    first_change(before, after).symptom
  })
    == [
      "{who} visitors to example.com get \"server not found\".",
      "{who} visitors to example.com now reach a server.",
      "{who} visitors to example.com may reach a different server.",
    ]
}
