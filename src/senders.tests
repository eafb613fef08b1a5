import ./samples { findings_of, problems_in }

fn list(owner: Str, terms: Str) -> Text { "{owner} TXT \"v=spf1 {terms}\"\n" }

test "sound lists have no findings, even if two include the same one" {
  zone = list("@", "a include:x.example.com include:Y.example.com -all")
    + list("x", "redirect=z.example.com")
    + list("y", "include:z.example.com")
    + list("z", "ip4:192.0.2.1 a:ns.example.com ptr")
  expect problems_in(zone + "@ TXT other").is_empty()
}

test "lists that include each other are a loop, across zones and aliases" {
  expect problems_in(list("@", "include:EXAMPLE.com")) == ["1 sender_list_loop"]
  expect problems_in(list("*.eu", "include:x.eu.example.com"))
    == ["1 wildcard_target", "1 sender_list_loop"]
  expect problems_in(list("@", "include:_x.example.com") + "_x CNAME @") == ["1 sender_list_loop"]

  other = "$ORIGIN example.net.\n" + list("@", "redirect=example.com")
  expect problems_in(list("@", "include:example.net"), beside: other)
    == ["1 sender_list_loop", "+2 sender_list_loop"]
  expect findings_of(list("@", "include:example.net"), beside: other)[0].cause
    == "the sender list of example.com has include:example.net, but that leads back to example.com"
}

test "a list that leads to a broken one is broken too" {
  zone = list("@", "include:x.example.com") + list("x", "include:y.example.com")
  (terms, problem) = each(
    ("include:y.example.com", "sender_list_loop"),
    ("ip:1", "bad_sender_list"),
    ("include:gone.example.com", "missing_sender_list"),
  )
  expect problems_in(zone + list("y", terms))
    == ["1 includes_broken_list", "2 includes_broken_list", "3 {problem}"]
}

test "an include after all isn't a loop" {
  expect problems_in(list("@", "-all include:example.com")) == ["1 unused_sender_term"]
}

test "an included name has to have a list" {
  zone = list("@", "include:x.example.com")
  expect problems_in(zone + each("", "x A 192.0.2.1", "x TXT other")) == ["1 missing_sender_list"]
  expect problems_in(
    zone + "x TXT other\n{each("$INCLUDE more", "x TXT \"v=spf1", "x TTX v=spf1")}"
  ) == ["1 unverified_target"]
}

test "what's outside the supplied zones is unverified" {
  term = each(
    "include:example.net",
    "redirect=example.net",
    "a:example.net",
    "mx:example.net",
    `include:%{d}.example.com`,
  )
  expect problems_in(list("@", term)) == ["1 unverified_target"]
}

test "so is a list in a delegated zone, or behind an alias that leads out" {
  term = "{each("include:", "redirect=", "a:", "mx:", "exists:")}_spf.shop.example.com"
  zone = list("@", term) + list("x", "include:example.com")
  expect problems_in(zone + "shop NS ns") == ["1 unverified_target"]
  expect problems_in(zone + "_spf.shop CNAME example.net.\nshop A 192.0.2.1")
    == ["1 unverified_target", "3 unverified_target"]
}

test "a list that's never served isn't judged" {
  terms = each("+all", "ip:1", "include:gone.example.com", "include:example.com")
  expect problems_in("shop NS ns\n" + list(each("shop", "x.shop"), terms)) == ["2 hidden_record"]
  expect problems_in("old DNAME @\n" + list("x.old", terms)) == ["2 hidden_record"]
}

test "a name has one list at most" {
  expect problems_in(list("@", "a") + list("@", "-all")) == ["2 rival_sender_lists"]
  expect problems_in(list("@", "a") + list("@", "a")).is_empty()
}

test "two lists that differ only in case are two records, so receivers give up" {
  expect problems_in(list("@", "a:ns.example.com") + list("@", "a:NS.example.com"))
    == ["2 rival_sender_lists"]
}

test "so are two that split the same text into different strings" {
  expect problems_in(list("@", "a -all") + `@ TXT "v=spf1 a " "-all"`) == ["2 rival_sender_lists"]
}

test "ten lookups are allowed, and a list that's included twice counts twice" {
  included = list("x", "a:example.com ".repeat(4))
  twice = "include:x.example.com ".repeat(2)
  expect problems_in(list("@", twice) + included).is_empty()
  expect problems_in(list("@", twice + "a") + included) == ["1 too_many_lookups"]
}

test "terms that allow everyone or no one get a warning" {
  expect problems_in(list("@", "+all")) == ["1 anyone_may_send"]
  expect problems_in(list("@", each("mx", "a:gone.example.com"))) == ["1 unused_sender_term"]
}

test "a term with = in place of : gets a warning, and isn't followed" {
  expect problems_in(list("@", "include=_spf.google.com ra=postmaster -all"))
    == ["1 unused_sender_term"]
  expect problems_in(list("@", "include=example.com")) == ["1 unused_sender_term"]
}

table Keyword | is_mechanism: Bool {
  include     | true
  a           | true
  mx          | true
  ptr         | true
  exists      | true
  ip4         | true
  ip6         | true
  exp         | false
  ra          | false
  all         | false
  includes    | false
}

// A modifier, whose value would get a finding of its own if it were followed.
data Setting { keyword: Keyword, is_in_capitals: Bool }

fn Setting.written(self) -> Text {
  word = "{@keyword.name}=gone.example.com"
  if @is_in_capitals { word.upper_ascii() } else { word }
}

// A record's string has room for only a few terms.
fn long_list(owner: Str, terms: [Text]) -> Text {
  "{owner} TXT v=spf1 {terms.map(term => "\" {term}\"").join(" ")}\n"
}

test "each mechanism that's written with = is reported, wherever it is" (
  before_all: List<Setting>,
  after_all: List<Setting>,
) {
  terms = before_all.map(each => each.written()) + ["-all"] + after_all.map(each => each.written())
  slips = (before_all + after_all).filter(setting => setting.keyword.is_mechanism)
  found = findings_of(long_list("@", terms))
  expect found.all(finding => finding.problem == :unused_sender_term)
  expect found.map(finding => "{finding.cause}") == slips.map(slip => {
    "the sender list of example.com has {slip.written()}, but receivers ignore it"
  })
}

table Qualifier | text: Str | allows: Bool {
  unwritten     | ""        | true
  pass          | "+"       | true
  hard_fail     | "-"       | false
  soft_fail     | "~"       | false
  neutral       | "?"       | false
}

table Reach      | text: Str            | is_everyone: Bool {
  all_v4         | "ip4:0.0.0.0/0"      | true
  all_v4_by_host | "IP4:192.0.2.1/0"    | true
  all_v6         | "ip6:::/0"           | true
  all_v6_by_host | "ip6:2001:db8::/0"   | true
  network_v4     | "ip4:192.0.0.0/20"   | false
  network_v6     | "ip6:2001:db8::/100" | false
  one_host       | "ip4:0.0.0.0"        | false
  the_rest       | "all"                | true
}

test "each term that a receiver reaches and that allows everyone is reported, and no other" (
  terms: List<(Qualifier, Reach)>,
) {
  var expected = List<Text>()
  for (qualifier, reach) in terms {
    if qualifier.allows and reach.is_everyone {
      what = if reach == :the_rest { "" } else { " has {qualifier.text}{reach.text}, which" }
      expected.push("the sender list of example.com{what} allows every server in the world")
    }

    if reach == :the_rest { break }
  }

  zone = long_list("@", terms.map(((qualifier, reach)) => qualifier.text + reach.text))
  found = findings_of(zone).filter(finding => finding.problem == :anyone_may_send)
  expect found.map(finding => "{finding.cause}") == expected
}

const probed = """
  note TXT note
  v6 AAAA 2001:db8::1
  dangling CNAME gone
  ring CNAME ring
  away CNAME gone.example.net.
  shop NS ns
  garbled A 192.0.2
  """

// A term for each way that a lookup can end, among the records above.
table Probe    | text: Str                      | is_empty: Bool {
  no_name      | "a:gone.example.com"           | true
  no_address   | "a:note.example.com"           | true
  no_server    | "mx"                           | true
  only_v6      | "exists:v6.example.com"        | true
  dangling     | "-a:dangling.example.com/24"   | true
  found        | "a:v6.example.com"             | false
  ring         | "a:ring.example.com"           | false
  outside      | "a:gone.example.net"           | false
  outside_list | "include:gone.example.net"     | false
  led_outside  | "mx:away.example.com"          | false
  delegated    | "exists:gone.shop.example.com" | false
  unread       | "a:garbled.example.com"        | false
  computed     | `exists:%{i}.example.com`      | false
  backward     | "ptr:gone.example.com"         | false
}

type Probes = List<Probe> where it.size <= 5

fn errors_on_line(zone: Str, line: Int) -> List<Text> {
  findings_of(zone)
    .filter(finding => finding.place.line == line and finding.problem.severity == :error)
    .map(finding => "{finding.problem.name}")
}

test "empty lookups are counted as a receiver makes them" (outer: Probes, inner: Probes) {
  (links, times) = each(
    ("", 0),
    ("include:x.example.com", 1),
    ("redirect=x.example.com", 1),
    ("include:x.example.com redirect=x.example.com", 2),
    ("-all include:x.example.com a:gone.example.com redirect=x.example.com", 0),
  )
  zone = long_list("@", outer.map(probe => "{probe.text}") + [links])
    + long_list("x", inner.map(probe => "{probe.text}"))
    + probed

  lookups = outer.size + times * (1 + inner.size)
  empty = outer.count(probe => probe.is_empty) + times * inner.count(probe => probe.is_empty)
  expected: List<Text> = if lookups > 10 {
    ["too_many_lookups"]
  } else if empty > 2 {
    ["too_many_empty_lookups"]
  } else {
    []
  }

  expect errors_on_line(zone, 1) == expected
}

test "a list that's broken anyway isn't also blamed for its empty lookups" {
  empty = "a:gone.example.com ".repeat(3)
  expect errors_on_line(list("@", empty + "include:gone.example.com"), 1) == ["missing_sender_list"]
  expect errors_on_line(list("@", empty + "include:example.com"), 1) == ["sender_list_loop"]
  expect errors_on_line(list("@", empty + "include:x.example.com") + list("x", "ip:1"), 1)
    == ["includes_broken_list"]
}

// MX records that add no server to a set that has m0.
table Extra      | value: Str {
  repeated       | "0 m0"
  other_priority | "99 m0"
  other_spelling | "5 M0.Example.COM."
  no_service     | "0 ."
  unread         | "m99"
}

// Where the MX records are, what the term asks for, and what's needed in between.
table Route   | owner: Str | term: Str                 | alias: Str {
  own         | "x"        | "mx"                      | ""
  named       | "pool"     | "~MX:pool.example.com/24" | ""
  by_alias    | "pool"     | "mx:way.example.com"      | "way CNAME pool"
  by_wildcard | "*.pool"   | "mx:a.pool.example.com"   | ""
}

test "a list is broken just if an mx term finds over ten different servers" (
  route: Route,
  extras: List<Extra>,
  is_outside: Bool,
) {
  count = each(1, 10, 11, 12)
  var zone = list("x", route.term) + list("@", "include:x.example.com") + "{route.alias}\n"
  for n in 0..count {
    zone.add("{route.owner} MX 0 m{n}{if is_outside and n > 0 { ".example.net." } else { "" }}\n")
  }

  for extra in extras { zone.add("{route.owner} MX {extra.value}\n") }

  expected: List<Text> = if count > 10 { ["too_many_lookups", "includes_broken_list"] } else { [] }
  expect errors_on_line(zone, 1) + errors_on_line(zone, 2) == expected

  // The name may be the real mistake, so the error doesn't hide that a wildcard answered.
  expect problems_in(zone).has("1 wildcard_target") == (route == :by_wildcard)
}

test "mail servers that are never served don't count" {
  left_behind = List.filled_by(11, n => "shop MX 0 m{n}\n").join("")
  zone = list("@", "mx:shop.example.com") + "shop NS ns.shop\n" + left_behind
  expect not problems_in(zone, beside: "$ORIGIN shop.example.com.\n@ MX 0 ns")
    .has("1 too_many_lookups")
}
