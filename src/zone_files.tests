fn read_example(text: Str) -> ZoneFile { read(text, 0, "example.com.zone", none) }

fn ZoneFile.listed(self) -> List<Text> {
  @records.map(record => "{record.place.line} {record.owner.name} {record.kind}")
}

fn ZoneFile.problems(self) -> List<Text> {
  @findings.map(finding => "{finding.place.line} {finding.problem.name}")
}

test "owners, origins, times and classes" {
  file = read_example("""
    $TTL 1h
    @ IN SOA ns admin ( 1 2 3
                        4 5 )
      300 IN NS ns
    WWW in 300 a 192.0.2.1
    $origin shop
    \tAAAA ::1
    cart CNAME @
    """)
  expect file.problems().is_empty()
  expect file.listed() == [
    "2 example.com SOA",
    "4 example.com NS",
    "5 www.example.com A",
    "7 www.example.com AAAA",
    "8 cart.shop.example.com CNAME",
  ]
}

fn apex_of(text: Str, file_name: Str, given: Name? = none) -> Text {
  "{read(text, 0, file_name, given).apex}"
}

test "the zone's name comes from the option, the contents or the file name" {
  soa = "SOA a b 1 2 3 4 5"
  expect apex_of("b.test. {soa}", "c.test", names.parse("a.test")) == "a.test"
  expect apex_of("$TTL 5\n$ORIGIN b.test.\n@ {soa}", "c.test") == "b.test"
  expect apex_of("b.test. 60 IN {soa}", "c.test") == "b.test"
  expect apex_of("$ORIGIN .\nb.test {soa}", "c.test") == "b.test"
  expect apex_of("@ {soa}", each("c.test", "a.b/db.c.test", "C.test.zone", "c.test.txt"))
    == "c.test"
  expect apex_of("@ {soa}", each("C.TEST.ZONE", "DB.C.TEST")) == "c.test"
  expect apex_of("@ {soa}", each("customer.zone", "a.b/customer")) fails :no_name
}

// What may be left of a file's name without its endings, and whether that names a zone.
table Stem      | text: Str              | is_zone: Bool {
  common        | "acme.com"             | true
  country       | "my-shop_2.co.uk"      | true
  reverse       | "2.0.192.in-addr.arpa" | true
  inner_endings | "zone.db.txt.acme.com" | true
  one_part      | "com"                  | false
  just_a_dot    | "."                    | false
  empty_part    | "acme..com"            | false
  odd_ending    | "acme.com.backup"      | false
  dated         | "acme.com.27"          | false
  second_copy   | "acme.com (1)"         | false
  with_spaces   | "copy of acme.com"     | false
  with_escape   | `\097cme.com`          | false
  not_ascii     | "b\u{FC}cher.de"       | false
}

type Ending = zone | db | txt | hosts | dns | bak

test "a file's name gives the zone that it was named after, or none" (
  stem: Stem,
  endings: List<Ending>,
  is_in_capitals: Bool,
) {
  start = each("", "db.", "old (1).com/", "a.com/db.")
  plain = start + stem.text + endings.map(ending => ".{ending.name}").join("")
  file_name = if is_in_capitals { plain.upper_ascii() } else { plain }
  text = each("@ SOA a b 1 2 3 4 5", "$ORIGIN .\nwww A 192.0.2.1")
  if stem.is_zone {
    expect apex_of(text, file_name) == stem.text
  } else {
    expect apex_of(text, file_name) fails :no_name
  }

  // It doesn't matter once something else names the zone.
  expect apex_of("$ORIGIN b.test.\n@ NS ns", file_name) == "b.test"
  expect apex_of(text, file_name, names.parse("b.test")) == "b.test"
}

test "a file isn't the root zone just because it begins with $ORIGIN ." {
  text = "$ORIGIN .\nb.test CNAME ghs.google.com."
  expect apex_of(text, "b.test.zone") == "b.test"
  expect apex_of(text, "customer") fails :no_name
  expect apex_of("$ORIGIN .\n$ORIGIN b.test.\n@ NS ns", "customer") == "b.test"
  expect apex_of("$ORIGIN .\n@ SOA a b 1 2 3 4 5", "customer") == "."
}

test "nor is it if its SOA record has lost its name" {
  text = "$ORIGIN .\n IN SOA a b 1 2 3 4 5\nwww.b.test CNAME ghs.google.com."
  expect apex_of(text, "b.test.zone") == "b.test"
  expect apex_of(text, "customer") fails :no_name
}

test "what isn't a zone file is refused" {
  expect read_example(each("", "; only a comment")) fails :empty
  expect read_example("w\u{0}w\u{0}") fails :not_text
}

test "a forgotten dot in $ORIGIN or the SOA record is reported once" {
  file = read_example("$ORIGIN example.com\nexample.com SOA a b 1 2 3 4 5\n NS ns\nwww A 192.0.2.1")
  expect file.problems() == ["1 missing_dot", "2 missing_dot"]
  expect file.listed() == ["2 example.com SOA", "3 example.com NS", "4 www.example.com A"]
}

test "a line that can't be read is reported, and the next is still read" {
  bad = each(
    "a A 1.2.3",
    "a CNMAE b",
    "a",
    "a 5x A 192.0.2.1",
    "a..b A 192.0.2.1",
    " A 192.0.2.1",
    "a TXT \"x",
    ")",
    "$TTL",
    "$TTL soon",
  )
  file = read_example("{bad}\nwww A 192.0.2.1")
  expect file.problems() == ["1 unreadable_line"] and file.is_complete
  expect file.listed().last() == "2 www.example.com A"
}

test "after a directive that can't be read, any name may exist" {
  file = read_example("{each("$ORIGIN", "$ORIGIN a..b", "$WHAT 1")}\nwww A 192.0.2.1")
  expect file.problems() == ["1 unreadable_line"] and not file.is_complete
  expect file.listed() == ["2 www.example.com A"]
}

test "an unclosed bracket is reported even on a line with an invalid name" {
  expect read_example("a..b TXT (\nwww A 192.0.2.1").findings.map(finding => finding.cause)
    == ["a ( is never closed, so the rest of the file can't be read"]
}

test "records below an invalid name aren't given to the name before it" {
  file = read_example("a A 192.0.2.1\nb..c A 192.0.2.1\n AAAA ::1")
  expect file.problems() == ["2 unreadable_line", "3 unreadable_line"]
  expect file.listed() == ["1 a.example.com A"]
}

test "lines that could define any name make the file incomplete" {
  file = read_example(each("$INCLUDE more.zone", "$GENERATE 1-9 host$ A 192.0.2.$"))
  expect file.problems() == ["1 skipped_line"] and not file.is_complete
  expect not read_example("a TXT ( x\nb A 192.0.2.1").is_complete
  expect read_example(`a TYPE99 \# 1 00`).problems() == ["1 skipped_line"]
}

table Word | text: Str {
  name     | "www"
  bad_name | "a..b"
  kind     | "A"
  address  | "192.0.2.1"
  ttl      | "60"
  blank    | ""
  quote    | "\""
  close    | ")"
  escape   | "\\"
}

test "every line gives a record or a finding" (lines: List<List<Word>>) {
  texts = ["@ NS ns"] + lines.map(words => words.map(word => word.text).join(" "))
  file = read_example(texts.join("\n"))
  for index, text in texts {
    is_read = file.records.any(record => record.place.line == index + 1 and record.value != :unread)
    is_reported = file.findings.any(finding => finding.place.line == index + 1)
    expect text.is_blank() or is_read != is_reported
  }
}

test "an address or a URL isn't a name" {
  expect read_example("@ MX 10 192.0.2.1\nwww CNAME https://example.net/shop").problems()
    == ["1 address_as_name", "2 url_as_name"]
}

const unread_kinds: List<Kind> = Kind.all.filter(kind => {
  kind is not (:a | :aaaa | :cname | :dname | :alias | :aname | :ns | :mx | :srv | :ptr | :soa
    | :txt | :spf | :unknown)
})

// What the checks and lookups get to see of a line that follows an alias.
fn effect_of(line: Str) -> (List<Text>, List<Text>, List<records.Value>) {
  file = read_example("www CNAME @\n{line}\n TXT x")
  (file.problems(), file.listed(), file.records.map(record => record.value))
}

test "an indented name has the same effect however it's spelled" {
  before_type = each("", "IN", "300", "1h in", "IN 300")
  rest = "{before_type} {each("A 192.0.2.2", "aaaa 2001:db8::2", "CNAME www", "A 192.0.2.2 )")}"
  for kind in unread_kinds {
    for name in ["{kind.name}", "{kind}"] {
      expect effect_of(" {name} {rest}") == effect_of(" shop {rest}")
      expect effect_of("{name} {rest}").0 == effect_of("shop {rest}").0
    }
  }
}

test "a real record isn't taken for an indented name" {
  line = each(
    " IN A 192.0.2.2",
    " 300 CNAME www",
    " TXT A 192.0.2.2",
    " CERT PGP 0 0 a2V5",
    " IN HINFO CNAME x",
    " RRSIG CNAME 13 3 3600 20270201000000 20270101000000 12345 example.com. AAAA",
    " NSEC a AAAA",
    " NSEC in A AAAA",
    " CSYNC 66 3 A AAAA",
    " KX 10 a",
    "x HINFO CNAME x",
  )
  expect effect_of(line).0.is_empty()
}
