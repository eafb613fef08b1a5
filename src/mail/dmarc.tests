import ../samples { findings_of, problems_in }

test "a name has one valid DMARC policy, at _dmarc" {
  good = `TXT "v=DMARC1; P = Reject; rua=mailto:a@example.com"`
  expect problems_in("_dmarc {good}\n {good}\n TXT other").is_empty()
  expect problems_in("_dmarc {good}\n TXT \"v=DMARC1;p=none\"") == ["2 bad_mail_policy"]
  expect problems_in("@ {good}") == ["1 misplaced_mail_policy"]

  bad = each("v=DMARC1; p=none", `"v=dmarc1; p=none"`, `"v=DMARC1 p=none"`, `"v=DMARC1; p=block"`)
  expect problems_in("_DMARC TXT {bad}") == ["1 bad_mail_policy"]
}

test "a policy that receivers discard doesn't compete with a good one" {
  expect problems_in("_dmarc TXT \"v=dmarc1; p=none\"\n TXT \"v=DMARC1; p=reject\"")
    == ["1 bad_mail_policy"]
}

table Policy   | text: Str                | is_counted: Bool | is_valid: Bool {
  strict       | "v=DMARC1; p=reject"     | true             | true
  lax          | "v=DMARC1; p=none"       | true             | true
  undecided    | "v=DMARC1; pct=50"       | true             | false
  lower_case   | "v=dmarc1; p=none"       | false            | false
  run_together | "v=DMARC1 p=none"        | false            | false
  out_of_order | "p=none; v=DMARC1"       | false            | false
  bad_sp       | "v=DMARC1; p=none; sp=x" | true             | false
}

test "a policy that receivers count is blamed just if they can't apply one" (
  policies: List<Policy>,
) {
  found = problems_in(policies.map(policy => "_dmarc TXT \"{policy.text}\"").join("\n"))
  counted = policies.filter(policy => policy.is_counted)
  is_applied = not counted.is_empty() and counted.all(each => each == counted[0] and each.is_valid)
  blamed = found.map(line => policies[(line.cut(' ').0.to_int() else panic("it's a line")) - 1])
  if is_applied {
    expect blamed == policies.filter(policy => not policy.is_valid)
  } else if not counted.is_empty() {
    expect blamed.any(policy => policy.is_counted)
  }
}

table PolicyTag | text: Str     | marks_a_policy: Bool {
  version       | "v=DMARC1"    | true
  no_tag_name   | "dmarc1"      | true
  transposed    | "v=DMRAC1"    | false
  good_p        | " P = Reject" | true
  bad_p         | "p=rejct"     | true
  good_sp       | "sp=None"     | false
  bad_sp        | " SP=rejct"   | false
  empty_sp      | "sp="         | false
  unchecked     | "pct=200"     | false
}

type PolicyTags = List<PolicyTag> where it.size <= 4

test "a text at _dmarc is blamed once, for its first fault, if it's a policy that isn't applied" (
  drawn: PolicyTags,
  begins_well: Bool,
) {
  tags: List<PolicyTag> = if begins_well { [PolicyTag.version] + drawn } else { drawn }
  expected: List<Text> = if not tags.any(tag => tag.marks_a_policy) {
    []
  } else if tags[0] != :version {
    ["doesn't begin with exactly v=DMARC1;"]
  } else if tags.first_where(tag => tag is :good_p | :bad_p) != :good_p {
    ["has no p=none, p=quarantine or p=reject"]
  } else if tags.any(tag => tag is :bad_sp | :empty_sp) {
    ["has an sp= that isn't none, quarantine or reject"]
  } else {
    []
  }

  record = "TXT \"{tags.map(tag => tag.text).join(";")}\""
  expect findings_of("_dmarc.shop {record}").map(finding => finding.cause)
    == expected.map(trouble => "this DMARC policy {trouble}")

  // Anywhere else, only the version tag makes a text a policy.
  expect problems_in("shop._dmarc {record}").is_empty()
  expect problems_in("@ {record}").is_empty() == (tags.first() != :version)
}
