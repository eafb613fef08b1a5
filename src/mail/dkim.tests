import ../samples { problems_in }

test "a signing key that a semicolon cut short" {
  expect problems_in("s._domainkey TXT v=DKIM1; p=abc") == ["1 bad_signing_key"]
  expect problems_in(`s._domainkey TXT "v=DKIM1; k=rsa; " "p=abc"`).is_empty()
}

table Selector | owner: Str             | holds_keys: Bool {
  plain        | "s._DomainKey"         | true
  dotted       | "a._b._domainkey.shop" | true
  wildcard     | "*._domainkey"         | true
  practices    | "_adsp._domainkey"     | false
  top          | "_domainkey"           | false
  lookalike    | "s.x_domainkey"        | false
}

table KeyTag   | text: Str | is_key: Bool {
  version      | "v=DKIM1" | false
  algorithm    | "k=rsa"   | false
  key          | "p=MIGf"  | true
  spaced_key   | " p = M"  | true
  withdrawn    | "p="      | true
  untagged_key | "MIGf"    | false
  other_tag    | "sp=MIGf" | false
  note         | "n=p=x"   | false
}

type KeyTags = List<KeyTag> where it.size <= 4

test "a text where a verifier looks for a key is blamed just if it has none" (
  selector: Selector,
  tags: KeyTags,
) {
  text = tags.map(tag => tag.text).join(";")
  is_for_dkim = selector.holds_keys or tags.first() == :version
  is_bad = is_for_dkim and not tags.any(tag => tag.is_key)
  expected: List<Text> = if is_bad { ["1 bad_signing_key"] } else { [] }
  expect problems_in("{selector.owner} TXT \"{text}\"") == expected
}
