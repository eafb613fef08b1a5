fn in_example(written: Str) -> Text { "{parse_mention(written, parse("example.com")).name}" }

test "a name with no final dot is below the origin" {
  expect in_example("www") == "www.example.com"
  expect in_example("@") == "example.com"
  expect in_example("www.example.net.") == "www.example.net"
  expect in_example("www.example.com") == "www.example.com.example.com"
  expect in_example(".") == "."
}

test "an escaped dot is part of a label" {
  expect in_example(`ann\.lee`) == `ann\046lee.example.com`
  expect in_example(`end\.`) == `end\046.example.com`
  expect parse(`\087WW.example.com`) == parse("www.example.com")
  expect parse(each(`a\`, `a\25`, `a\256`, `a\2x5`)) fails :bad_escape
}

test "a name has to fit the limits of DNS" {
  expect parse(each("", "..", ".a", "a..b", "a..")) fails :empty_label
  expect parse("a".repeat(63)).depth() == 1
  expect parse("a".repeat(64)) fails :long_label
  expect parse("a.".repeat(127)).depth() == 127
  expect parse("a.".repeat(126) + "ab") fails :long_name
  expect in_example("a.".repeat(121) + "a") fails :long_name
}

test "a name is within another only at a dot" {
  expect parse("a.b.example.com").is_within(parse(each("a.b.example.com", "EXAMPLE.com", ".")))
  expect not parse(each("badexample.com", "com", `a\.example.com`)).is_within(parse("example.com"))
}

test "letter case makes no difference" (written: List<u8>) {
  name = parse(written) catch _ { return }
  expect parse(written.upper_ascii()) == name and parse(written.lower_ascii()) == name
}

test "a name reads back as it's shown" (written: List<u8>) {
  name = parse(written) catch _ { return }
  expect parse("{name}") == name
}
