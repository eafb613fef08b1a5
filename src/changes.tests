import random
import ./drawing { one_of }
import ./model { World }
import ./samples { name_of, zones_of }
import ./worlds

// Lists the changes between two versions of example.com's zone, perhaps with another `beside` it.
fn changes_of(before: Text, after: Text, beside: Str? = none) -> List<Text> {
  others: List<Text> = if beside is some(other) { [other] } else { [] }
  find(zones_of([before] + others), zones_of([after] + others)).map(change => {
    "{"{change.name}".trim_suffix(".example.com")} {change.question.name} {change.difference.name}"
  })
}

// Records of each type that's compared, and of some that aren't.
fn every_type(name: Str) -> Text {
  values = ["PTR x", "NS x", "SRV 0 0 1 x", "TXT x", "MX 0 x", "AAAA ::1", "CAA 0 issue x", "SPF x"]
  values.map(value => "{name} {value}\n").join("")
}

test "a name is asked six questions, in order" {
  expect changes_of(every_type("@"), "@ SOA a b 1 2 3 4 5")
    == ["address", "mx", "txt", "srv", "ns", "ptr"].map(question => "example.com {question} lost")
}

test "a reverse name is asked for PTR first, and not for an address or MX" {
  apex = each("2.0.192.in-addr.arpa", "8.b.d.0.1.0.0.2.ip6.arpa", "_a.2.0.192.in-addr.arpa")
  expect changes_of("$ORIGIN {apex}.", "$ORIGIN {apex}.\n{every_type("@")}")
    == ["ptr", "txt", "srv", "ns"].map(question => "{apex} {question} gained")
}

test "a name with a _ part isn't asked for an address or MX" {
  apex = each("_a.test", "a._b.test")
  expect changes_of("$ORIGIN {apex}.", "$ORIGIN {apex}.\n{every_type("@")}")
    == ["txt", "srv", "ns", "ptr"].map(question => "{apex} {question} gained")
}

test "wildcards and names with only names below them are asked, and go by name as text" {
  expect changes_of("* A 192.0.2.1", "* A 192.0.2.2\nb.a TXT x\na.b A 192.0.2.1") == [
    "* address changed", "a address lost", "b.a address lost", "b.a txt gained", "b address lost",
  ]
}

test "the names of the other zones are asked too" {
  beside = "$ORIGIN example.net.\nwww CNAME web.example.com."
  expect changes_of("web A 192.0.2.1", "x CAA 0 issue x", beside)
    == ["web address lost", "www.example.net address lost"]
}

const nsec3 = "NSEC3 1 0 0 - 2t7b4g4vsa5smi47k61mv5bv1a22bojr A"
const star = "* A 192.0.2.1\n"

test "a hashed name isn't compared, whichever side it's on" {
  signed = star + each("h {nsec3}", "h {nsec3}\n RRSIG NSEC3 13", "h RRSIG NSEC3 13\nH {nsec3}")
  expect changes_of(star, signed) == []
  expect changes_of(signed, star) == []
  expect changes_of(signed + "\n$INCLUDE more", signed)
    == ["* mx unverified", "example.com address unverified"]
}

test "a name is compared if it's more than a hashed name on either side" {
  hashed = "{star}h {nsec3}"
  expect changes_of(hashed, star + "h A 192.0.2.2") == ["h address gained"]
  expect changes_of(star + "h A 192.0.2.2", hashed) == ["h address lost"]
  expect changes_of(star, hashed + "\n CAA x") == ["h address lost"]
  expect changes_of(star, hashed + "\nh ? ?") == ["h address unverified"]
  expect changes_of(star, star + "h RRSIG NSEC3 13") == ["h address lost"]
  expect changes_of(star, hashed + "\na.h CAA x") == ["a.h address lost"]
  expect changes_of(star + "www CNAME h", hashed + "\nwww CNAME h") == ["www address lost"]
}

test "a hashed name's records in every supplied zone count" {
  parent = "$ORIGIN com.\n"
  hashed = "{star}h {nsec3}"
  expect changes_of(star, hashed, parent + "h.example A 192.0.2.2") == ["h address lost"]
  expect changes_of(star + "h CAA x", star, parent + "h.example {nsec3}") == ["h address gained"]
  expect changes_of(star, star + "a.h CAA x", parent + "h.example {nsec3}") == ["a.h address lost"]
}

test "an alias of a zone's top is asked for an address, and for its own types" {
  top = "@ A 192.0.2.1\n@ MX 10 x\n@ TXT x\n"
  beside = "$ORIGIN example.net.\n{top}"
  alias = top + each("www CNAME @", "www CNAME example.net.")
  expect changes_of(alias, top + "www A 192.0.2.1", beside) == []
  expect changes_of(top, alias, beside) == ["www address gained"]
  expect changes_of(alias, top + "www A 192.0.2.1\n TXT y", beside) == ["www txt changed"]
  expect changes_of(top + "www A 192.0.2.1\n MX 20 x", alias, beside) == ["www mx changed"]
}

test "other aliases are asked every question" {
  top = "@ A 192.0.2.1\n@ TXT x\nweb CNAME @\n"
  before = top + each("www CNAME web", "* CNAME @")
  expect changes_of(before, before.replace("www CNAME web", "") + "\nwww A 192.0.2.1")
    == ["www txt lost"]
  expect changes_of(top + "_x CNAME @", top) == ["_x txt lost"]
}

test "a name's unverified questions share one change, about the first that differs" {
  outside = "www CNAME example.net."
  expect changes_of(outside, "www CNAME example.org.") == ["www address unverified"]
  expect changes_of("www TXT x", outside) == ["www address unverified"]
  expect changes_of(outside, "www ALIAS example.net.") == ["www mx unverified"]
  expect changes_of("www A 192.0.2.1\n TXT x", "www A 1\n MX x\n TXT y")
    == ["www address unverified", "www txt changed"]
}

test "a lookup that left the zones is lost only if the name has stopped working" {
  leaves = each("CNAME example.net.", "NS example.net.")
  expect changes_of("www {leaves}", each("www TXT x", "www CNAME www")) == ["www address lost"]
  expect changes_of("www {leaves}", each("www A 192.0.2.1", "www A 1"))
    == ["www address unverified"]
  expect changes_of("_x {leaves}", "_x A 192.0.2.1") == ["_x txt lost"]
  expect changes_of("_x {leaves}", "_x SRV 0 0 1 x") == ["_x txt unverified"]
  expect changes_of("www A 1", "www TXT x") == ["www address unverified", "www txt gained"]
}

test "the change to a reverse name whose lookup left the zones is about PTR" {
  top = "$ORIGIN 2.0.192.in-addr.arpa.\n"
  before = top + each("25 CNAME 25.rev.example.net.", "25 NS example.net.")
  expect changes_of(before, top) == ["25.2.0.192.in-addr.arpa ptr lost"]
  expect changes_of(before, top + each("25 PTR example.net.", "25 TXT x"))
    == ["25.2.0.192.in-addr.arpa ptr unverified"]
}

test "the changes are those of the model" (seed: u64, edit_seed: u64) {
  drawn = worlds.crowded(seed)
  expect_model(drawn, worlds.edited(drawn, edit_seed))
}

test "the changes to a signed zone are those of the model" (seed: u64, edit_seed: u64) {
  drawn = worlds.crowded(seed)
  edited = worlds.edited(drawn, edit_seed)
  expect_model(worlds.signed(drawn, ~seed), worlds.signed(edited, ~edit_seed))
}

test "the changes to a zone with IPv4 and IPv6 are those of the model" (seed: u64, edit_seed: u64) {
  drawn = worlds.dual_stack(worlds.crowded(seed), ~seed)
  expect_model(drawn, worlds.edited(drawn, edit_seed))
}

fn expect_model(before: World, after: World) {
  (had, has) = (zones_of(before.texts()), zones_of(after.texts()))
  expect find(had, has).map(each => "{each.name}. {each.question.name} {each.difference.name}")
    == model.changes_between(before, after)
}

const hosts: List<Text> = ["@", "a", "b", "*"]

// Each way that a name can get an address, or may.
const address_values: List<Text> = [
  "A 192.0.2.1", "A 192.0.2.2", "A bad", "AAAA ::1", "AAAA ::2", "AAAA bad", "ALIAS a", "ALIAS b",
  "ANAME b", "ALIAS x", "ALIAS example.net.", "CNAME a", "CNAME @",
]

fn draw_address(edit rng: random.Rng) -> Text {
  "{one_of(edit rng, hosts)} {one_of(edit rng, address_values)}"
}

test "an address is said to differ just if it does, for IPv4 or for IPv6" (seed: u64) {
  var rng = random.new(seed)
  names_exist = hosts.map(host => "{host} TXT x")
  lines = List.filled_by(12, _ => draw_address(edit rng))
  for at in 0..lines.size {
    var edited = copy lines
    edited[at] = draw_address(edit rng)
    before = zones_of([(names_exist + lines).join("\n")])
    after = zones_of([(names_exist + edited).join("\n")])
    found = find(before, after).filter(change => change.question is :address | :a | :aaaa)
    for name in hosts.map(host => name_of(host)) {
      own = found.filter(change => change.name == name)
      differences = [Question.a, :aaaa].filter_map(family => {
        had = answers.look_up(before, name, family)
        answers.difference(had, answers.look_up(after, name, family))
      })

      if differences.any(difference => difference != :unverified) { expect not own.is_empty() }
      if differences.is_empty() { expect own.all(change => change.difference == :unverified) }
    }
  }
}

test "a name is asked for A and AAAA if its lookup ends at an ALIAS beside just one of them" {
  (own, family) = each(("AAAA ::1", "a"), ("A 192.0.2.1", "aaaa"), ("AAAA bad", "a"))
  rest = "web A 192.0.2.2\n AAAA ::2\n* {own}\nwww CNAME x\n"
  aliased = rest + each("* ALIAS web", "* ANAME web")
  expect changes_of(aliased, rest) == ["* {family} lost", "www {family} lost"]
  expect changes_of(rest, aliased) == ["* {family} gained", "www {family} gained"]
}

test "a family that left the zones is lost only if the name has no address now" {
  before = "www AAAA ::1\n ALIAS example.net.\n TXT x"
  expect changes_of(before, "www AAAA ::1\n TXT x") == ["www a unverified"]
  expect changes_of(before, "www TXT x") == ["www a lost", "www aaaa lost"]
}

test "an unread address doesn't hide what's known of the other family" {
  expect changes_of("www A bad\n AAAA ::1", "www A bad\n AAAA ::2") == ["www aaaa changed"]
  expect changes_of("www A bad\n AAAA ::1", "www A bad") == ["www aaaa lost"]
  expect changes_of("www A bad", "www AAAA bad") == []
}
