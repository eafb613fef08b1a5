fn lookups_in(terms: Str) -> List<Text> {
  parse("v=spf1 {terms}").lookups.map(each => each.written)
}

test "a sender list begins with exactly its version" {
  expect is_sender_list(each("v=spf1", "V=SPF1 -all"))
  expect not is_sender_list(each("", " v=spf1", "v=spf10", "v=spf1-all"))
}

test "the terms of RFC 7208 are accepted" {
  lookup = each(
    "a",
    "-A/24",
    "a//64",
    "mx:example.com./24//64",
    "ptr",
    "?ptr:example.com",
    "include:_spf.example.com",
    `exists:%{ir}.%{l1r+-}._spf.%{d}`,
    "redirect=example.com",
  )
  expect lookups_in("ip4:192.0.2.1/24  ip6:2001:DB8::/32 exp=why.example.com x-y= {lookup}")
    == [lookup]
  expect parse("v=spf1 include:Mail.EXAMPLE.com").lookups[0].domain
    == :named(names.parse("mail.example.com"))
}

test "a bad term spoils the list, wherever it is" {
  bad = each(
    "ip:192.0.2.1",
    "ip4:192.0.2",
    "ip4:::1",
    "ip4:192.0.2.0/33",
    "ip6:::/129",
    "192.0.2.1",
    "include",
    "include:",
    "include:spf",
    "include:example.com,",
    "a:192.0.2.1",
    "a/33",
    "mx//129",
    "all:x",
    "-",
    "redirect:example.com",
    "-redirect=example.com",
    "=x",
    "ip4:192.0.2.1-all",
  )
  expect parse("v=spf1 {each("", "-all ")}{bad}") fails BadTerm { written: bad }
  expect parse("v=spf1 redirect=a.test redirect=b.test") fails BadTerm {
    written: "redirect=b.test",
  }

  expect parse("v=spf1 \u{2013}all") fails BadTerm { .. }
}

test "a redirect comes last, and nothing comes after all" {
  expect lookups_in("redirect=a.test mx") == ["mx", "redirect=a.test"]
  expect lookups_in("redirect=a.test mx ~all include:b.test") == ["mx"]
  expect parse("v=spf1 ~all ip4:192.0.2.1 a").first_unreachable == "ip4:192.0.2.1"
  expect parse("v=spf1 redirect=a.test -all").first_unreachable == "redirect=a.test"
}

test "all with no sign allows everyone" {
  expect parse("v=spf1 {each("all", "+ALL")}").allows_everyone
  expect not parse("v=spf1 {each("", "-all", "~all", "?all", "-all +all")}").allows_everyone
}

test "any text is read or refused" (terms: List<u8>) {
  _ = parse(concat(["v=spf1 ", terms])) catch _ {}
}
