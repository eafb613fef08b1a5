import ./samples { name_of, zones_of }

fn end_of(texts: [Text], start: Str, question: Question = :address) -> End {
  resolve(zones_of(texts), name_of(start), question).end
}

test "aliases are followed from one zone to another" {
  supplied = zones_of(["www CNAME WEB.Example.NET.", "$ORIGIN example.net.\n* CNAME @\n@ AAAA ::1"])
  trace = resolve(supplied, name_of("www"), :address)
  expect trace.aliases.map(alias => "{alias.next}") == ["web.example.net", "example.net"]
  expect trace.end == :answered(name_of("example.net."))
  expect resolve(supplied, name_of("www"), :a).end == :no_such_records(name_of("example.net."))
}

test "a wildcard doesn't supply the types that a name lacks" {
  zone = "* A 192.0.2.1\nshop TXT x\n_dmarc.blog TXT x"
  name = each("shop", "blog")
  expect end_of([zone], name) == :no_such_records(name_of(name))
  expect end_of([zone], "other") == :answered(name_of("*"))
}

// The claims use the same table as the code to say which types answer a question.
test "a question is answered by its own type of record, and no other" {
  line = each(
    "A 192.0.2.1",
    "AAAA ::1",
    "MX 0 x",
    "TXT x",
    "NS x",
    "SRV 0 0 1 x",
    "PTR x",
    "CAA 0 issue x",
    "SPF x",
  )
  kind = line.cut(' ').0.lower_ascii()
  answered = Question.all.filter(question => end_of(["@ {line}"], "@", question) is :answered(_))
  expect answered.map(question => "{question.name}") == match kind[..] {
    "a" | "aaaa" => ["address", kind]
    "spf" => []
    else => [kind]
  }
}

test "loops end" {
  zone = each("a CNAME a", "a CNAME b\nb CNAME c\nc CNAME B", "* CNAME www", "a ALIAS b\nb ANAME a")
  expect end_of([zone], "a") == :circular
  expect end_of(["old DNAME new\nnew DNAME old"], "x.old") == :circular
  expect end_of(["old DNAME a.old"], "x.old") == :too_many_aliases
  expect end_of(["old DNAME {"a".repeat(63)}.old"], "x.old") == :name_too_long
}

test "the longest chain is followed to its end" {
  var zone = "n33 A 192.0.2.1\n"
  for index in 0..33 { zone.add("n{index} CNAME n{index + 1}\n") }
  expect end_of([zone], "n1") == :answered(name_of("n33"))
  expect end_of([zone], "n0") == :too_many_aliases
}

test "a delegation is followed only if its zone was supplied" {
  parent = "shop NS ns.example.net.\nwww.shop A 192.0.2.1"
  expect end_of([parent], "www.shop") == :unverified(:delegated(name_of("shop")))
  expect end_of([parent, "$ORIGIN shop.example.com.\n@ A 192.0.2.1"], "www.shop") == :no_such_name
  expect end_of([parent], "example.net.") == :unverified(:outside)
}

test "an ALIAS record only supplies addresses" {
  zone = "@ ALIAS web\nweb A 192.0.2.1\nweb TXT x"
  expect end_of([zone], "@") == :answered(name_of("web"))
  expect end_of([zone], "@", :txt) == :no_such_records(name_of("@"))
}

test "an alias whose target can't be read leads nowhere that's known" {
  expect end_of([each("old DNAME", "a.old ALIAS", "*.old CNAME")], "a.old") == :unverified(:unread)
}

test "nothing is concluded from lines that weren't read" {
  zone = each(
    "$INCLUDE x",
    "$INCLUDE x\n* A 192.0.2.1",
    "$INCLUDE x\na TXT x",
    "a CNMAE b",
    "a CNAME",
    "a A 1",
  )
  expect end_of([zone], "a") == :unverified(:unread)
  expect end_of(["$INCLUDE x\na A 192.0.2.1"], "a") == :answered(name_of("a"))
}
