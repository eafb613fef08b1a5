fn outline(file: Str) -> List<Text> {
  split(file).map(entry => {
    tokens = entry.tokens.map(token => token.text.utf8_lossy()).join("|")
    fault = if entry.fault is some(kind) { " {kind.name}" } else { "" }
    "{entry.line}{if entry.is_indented { ">" } else { ":" }}{tokens}{fault}"
  })
}

test "comments and blank lines are left out, and still counted" {
  expect outline("; note\r\n\r\nwww A 192.0.2.1 ; web\r\n\tMX 10 mail")
    == ["3:www|A|192.0.2.1", "4>MX|10|mail"]
  expect outline("\u{FEFF}www A") == ["1:www|A"]
  expect outline("").is_empty()
}

test "parentheses join lines" {
  expect outline("@ SOA a b (1 ; serial )\n 2\n3)\nwww A") == ["1:@|SOA|a|b|1|2|3", "4:www|A"]
}

test "quotes and backslashes hide special characters" {
  expect outline(`a TXT "x; (y" "" "q\"r"s\;t`) == [`1:a|TXT|x; (y||q\"r|s\;t`]
}

test "an unbalanced quote or bracket is a fault" {
  expect outline("a TXT \"x\nb A") == ["1:a|TXT|x open_quote", "2:b|A"]
  expect outline("a TXT (x\nb A") == ["1:a|TXT|x|b|A open_bracket"]
  expect outline(")\nb A") == ["1: stray_bracket", "2:b|A"]
}

test "a lone CR ends a line, and its comment" {
  expect outline("; note\rwww A\r\ra TXT x\r\tMX") == ["2:www|A", "4:a|TXT|x", "5>MX"]
}
