import random { Rng }
import ./samples { findings_of, problems_in }

test "a name can't both refuse mail and have a mail server" {
  expect problems_in("@ MX 10 ns\n@ MX 0 .") == ["2 mail_refused"]
}

test "a mail server needs an address that the internet can reach" {
  zone = "@ MX 10 mail\nmail {each("A 127.0.0.1", "A 10.0.0.5", "A 0.0.0.0", "AAAA fe80::1")}"
  expect problems_in(zone) == ["1 private_mail_server"]
  expect problems_in(zone + "\n A 192.0.2.25").is_empty()
}

test "a sender list that receivers wouldn't recognize" {
  text =
    each("v=spf1 a -all", `" v=spf1 -all"`, `"v=spf2 -all"`, `"\"v=spf1 -all\""`, "“v=spf1 -all”")
  expect problems_in("@ TXT {text}") == ["1 ignored_sender_list"]
  expect findings_of("@ TXT v=spf1 a -all")[0].cause.ends_with(`reads "v=spf1a-all"`)
}

test "a record of the type SPF needs a TXT record beside it" {
  expect problems_in(`@ SPF "v=spf1 -all"`) == ["1 ignored_sender_list"]
  expect problems_in("@ SPF \"v=spf1 -all\"\n TXT \"v=spf1 -all\"").is_empty()
}

test "a signing key that a semicolon cut short" {
  expect problems_in("s._domainkey TXT v=DKIM1; p=abc") == ["1 bad_signing_key"]
  expect problems_in(`s._domainkey TXT "v=DKIM1; k=rsa; " "p=abc"`).is_empty()
}

test "a name has one valid DMARC policy, at _dmarc" {
  good = `TXT "v=DMARC1; P = Reject; rua=mailto:a@example.com"`
  expect problems_in("_dmarc {good}\n {good}\n TXT other").is_empty()
  expect problems_in("_dmarc {good}\n TXT \"v=DMARC1;p=none\"") == ["2 bad_mail_policy"]
  expect problems_in("@ {good}") == ["1 misplaced_mail_policy"]

  bad = each("v=DMARC1; p=none", `"v=dmarc1; p=none"`, `"v=DMARC1 p=none"`, `"v=DMARC1; p=block"`)
  expect problems_in("_DMARC TXT {bad}") == ["1 bad_mail_policy"]
}

test "a policy that receivers discard doesn't compete with a good one" {
  expect problems_in("_dmarc TXT \"v=dmarc1; p=none\"\n TXT \"v=DMARC1; p=reject\"")
    == ["1 bad_mail_policy"]
}

table Policy   | text: Str                | is_counted: Bool | is_valid: Bool {
  strict       | "v=DMARC1; p=reject"     | true             | true
  lax          | "v=DMARC1; p=none"       | true             | true
  undecided    | "v=DMARC1; pct=50"       | true             | false
  lower_case   | "v=dmarc1; p=none"       | false            | false
  run_together | "v=DMARC1 p=none"        | false            | false
  out_of_order | "p=none; v=DMARC1"       | false            | false
  bad_sp       | "v=DMARC1; p=none; sp=x" | true             | false
}

test "a policy that receivers count is blamed just if they can't apply one" (
  policies: List<Policy>,
) {
  found = problems_in(policies.map(policy => "_dmarc TXT \"{policy.text}\"").join("\n"))
  counted = policies.filter(policy => policy.is_counted)
  is_applied = not counted.is_empty() and counted.all(each => each == counted[0] and each.is_valid)
  blamed = found.map(line => policies[(line.cut(' ').0.to_int() else panic("it's a line")) - 1])
  if is_applied {
    expect blamed == policies.filter(policy => not policy.is_valid)
  } else if not counted.is_empty() {
    expect blamed.any(policy => policy.is_counted)
  }
}

// Returns the places where the text is split, and its strings with some bytes written as escapes.
fn draw_strings(edit rng: Rng, text: Str) -> (List<Int>, Text) {
  var splits = List<Int>(), written = "\""
  for at, byte in text.bytes {
    if rng.chance(0.03) {
      splits.push(at)
      written.add("\" \"")
    }

    written.add(if rng.chance(0.2) { "\\{Int(byte).zero_pad(3)}" } else { "{Char(byte)}" })
  }

  (splits, written + "\"")
}

test "two lists or policies are one record just if they have the same strings" (seed: u64) {
  var rng = random.new(seed)
  for (owner, text, problem) in [
    ("@", "v=spf1 a -all", "rival_sender_lists"),
    ("_dmarc", "v=DMARC1; p=none", "bad_mail_policy"),
  ] {
    (first_splits, first) = draw_strings(edit rng, text)
    (second_splits, second) = draw_strings(edit rng, text)
    expected: List<Text> = if first_splits == second_splits { [] } else { ["2 {problem}"] }
    expect problems_in("{owner} TXT {first}\n TXT {second}") == expected
  }
}

test "a mail server's ALIAS may give it the public address that its own record doesn't" {
  expect problems_in("@ MX 10 mail\nmail AAAA fd00::1\n ALIAS ns").is_empty()
  expect problems_in("@ MX 10 mail\nmail AAAA fd00::1\n ALIAS example.net.")
    == ["3 unverified_target"]
}

table Reach | v4: Str        | v6: Str {
  absent    | ""             | ""
  private   | "A 10.0.0.5"   | "AAAA fd00::1"
  public    | "A 192.0.2.25" | "AAAA 2001:db8::1"
}

test "a mail server is called unreachable just if it has addresses, and none is public" {
  (own_v4, own_v6) = (each(Reach.all), each(Reach.all))
  (far_v4, far_v6) = (each(Reach.all), each(Reach.all))
  lines = [
    ("mail", own_v4.v4),
    ("mail", own_v6.v6),
    ("far", far_v4.v4),
    ("far", far_v6.v6),
  ].filter_map(((owner, value)) => if value == "" { none } else { "{owner} {value}" })
  given = [
    if own_v4 == :absent { far_v4 } else { own_v4 },
    if own_v6 == :absent { far_v6 } else { own_v6 },
  ]
  expect problems_in("@ MX 10 mail\nmail ALIAS far\n{lines.join("\n")}")
      .has("1 private_mail_server")
    == (given.has(:private) and not given.has(:public))
}

table Selector | owner: Str             | holds_keys: Bool {
  plain        | "s._DomainKey"         | true
  dotted       | "a._b._domainkey.shop" | true
  wildcard     | "*._domainkey"         | true
  practices    | "_adsp._domainkey"     | false
  top          | "_domainkey"           | false
  lookalike    | "s.x_domainkey"        | false
}

table KeyTag   | text: Str | is_key: Bool {
  version      | "v=DKIM1" | false
  algorithm    | "k=rsa"   | false
  key          | "p=MIGf"  | true
  spaced_key   | " p = M"  | true
  withdrawn    | "p="      | true
  untagged_key | "MIGf"    | false
  other_tag    | "sp=MIGf" | false
  note         | "n=p=x"   | false
}

type KeyTags = List<KeyTag> where it.size <= 4

test "a text where a verifier looks for a key is blamed just if it has none" (
  selector: Selector,
  tags: KeyTags,
) {
  text = tags.map(tag => tag.text).join(";")
  is_for_dkim = selector.holds_keys or tags.first() == :version
  is_bad = is_for_dkim and not tags.any(tag => tag.is_key)
  expected: List<Text> = if is_bad { ["1 bad_signing_key"] } else { [] }
  expect problems_in("{selector.owner} TXT \"{text}\"") == expected
}

table PolicyTag | text: Str     | marks_a_policy: Bool {
  version       | "v=DMARC1"    | true
  no_tag_name   | "dmarc1"      | true
  transposed    | "v=DMRAC1"    | false
  good_p        | " P = Reject" | true
  bad_p         | "p=rejct"     | true
  good_sp       | "sp=None"     | false
  bad_sp        | " SP=rejct"   | false
  empty_sp      | "sp="         | false
  unchecked     | "pct=200"     | false
}

type PolicyTags = List<PolicyTag> where it.size <= 4

test "a text at _dmarc is blamed once, for its first fault, if it's a policy that isn't applied" (
  drawn: PolicyTags,
  begins_well: Bool,
) {
  tags: List<PolicyTag> = if begins_well { [PolicyTag.version] + drawn } else { drawn }
  expected: List<Text> = if not tags.any(tag => tag.marks_a_policy) {
    []
  } else if tags[0] != :version {
    ["doesn't begin with exactly v=DMARC1;"]
  } else if tags.first_where(tag => tag is :good_p | :bad_p) != :good_p {
    ["has no p=none, p=quarantine or p=reject"]
  } else if tags.any(tag => tag is :bad_sp | :empty_sp) {
    ["has an sp= that isn't none, quarantine or reject"]
  } else {
    []
  }

  record = "TXT \"{tags.map(tag => tag.text).join(";")}\""
  expect findings_of("_dmarc.shop {record}").map(finding => finding.cause)
    == expected.map(trouble => "this DMARC policy {trouble}")

  // Anywhere else, only the version tag makes a text a policy.
  expect problems_in("shop._dmarc {record}").is_empty()
  expect problems_in("@ {record}").is_empty() == (tags.first() != :version)
}
