// Compares the checker with slow, plain models, on small generated zones. The models work on the
// text of names, and call none of the program's code.
import ./resolver
import ./samples { findings_of, name_of, problems_in, zones_of }

// There are few names, so that records often meet.
table Host  | text: Str {
  a         | "a.example.com."
  b         | "b.example.com."
  star      | "*.example.com."
  a_a       | "a.a.example.com."
  b_a       | "b.a.example.com."
  star_a    | "*.a.example.com."
  a_b_a     | "a.b.a.example.com."
  a_b       | "a.b.example.com."
  star_b    | "*.b.example.com."
  elsewhere | "a.example.net."
}

type Data = address | note | alias(Host) | delegation

data Row { owner: Host, data: Data }

const apex = "example.com."

fn zone_text(rows: [Row]) -> Text {
  rows
    .map(row => match row.data {
      :address => "{row.owner.text} A 192.0.2.1\n"
      :note => "{row.owner.text} TXT note\n"
      :alias(target) => "{row.owner.text} CNAME {target.text}\n"
      :delegation => "{row.owner.text} NS ns.example.org.\n"
    })
    .join("")
}

fn is_at_or_below(name: Str, above: Str) -> Bool { name == above or name.ends_with(".{above}") }

fn exists(rows: [Row], name: Str) -> Bool {
  name == apex or rows.any(row => is_at_or_below(row.owner.text, name))
}

fn is_delegated(rows: [Row], name: Str) -> Bool {
  rows.any(row => row.data == :delegation and is_at_or_below(name, row.owner.text))
}

fn source_of(rows: [Row], name: Str) -> Text {
  if exists(rows, name) { return name }

  var encloser = name
  while not exists(rows, encloser) { encloser = encloser.cut('.').1 else panic("the apex exists") }
  "*.{encloser}"
}

type Outcome = found(Text) | no_address(Text) | no_name | endless | unknown

fn model(rows: [Row], start: Host) -> Outcome {
  var name = start.text
  for _ in 0..=Host.all.size {
    if not is_at_or_below(name, apex) or is_delegated(rows, name) { return :unknown }

    source = source_of(rows, name)
    if not exists(rows, source) { return :no_name }
    if is_delegated(rows, source) { return :unknown }

    own = rows.filter(row => row.owner.text == source)
    some(Row { data: :alias(target), .. }) = own.first_where(row => row.data is :alias(_)) else {
      return if own.any(row => row.data == :address) { :found(source) } else { :no_address(source) }
    }

    name = target.text
  }

  :endless
}

test "names resolve as in the model" (rows: List<Row>) {
  supplied = zones_of([zone_text(rows) + "@ TXT note"])
  for host in Host.all {
    outcome: Outcome = match resolver.resolve(supplied, name_of(host.text), :address).end {
      :answered(source) => :found("{source}.")
      :no_such_records(source) => :no_address("{source}.")
      :no_such_name => :no_name
      :circular => :endless
      :unverified(_) => :unknown
      :too_many_aliases | :name_too_long => panic("there are too few names for that")
    }

    expect outcome == model(rows, host)
  }
}

test "a mail server is judged as in the model" (rows: List<Row>, server: Host) {
  problems = findings_of("@ MX 10 {server.text}\n{zone_text(rows)}\n")
    .filter(finding => finding.place.line == 1 and finding.problem.severity != :warning)
    .map(finding => finding.problem.name)
  expected: List<Str> = match model(rows, server) {
    :found(_) => []
    :no_address(_) => ["missing_address"]
    :no_name => ["missing_target"]
    :endless => ["alias_loop"]
    :unknown => ["unverified_target"]
  }

  expect problems == expected
}

test "letter case changes no finding" (rows: List<Row>, capitals: List<Bool>) {
  plain = zone_text(rows) + "@ MX 10 b.example.com\n"
  var mixed = ""
  for at, byte in plain.bytes {
    is_capital = capitals.is_empty() or capitals[at % capitals.size]
    mixed.add(
      if is_capital { plain[at..at + 1].upper_ascii() } else { "{Char(byte.lower_ascii())}" }
    )
  }

  expect findings_of(mixed) == findings_of(plain)
}

type Sender = p | q | r | s

// The lists that `start` leads to by one include or more.
fn reached_from(includes: [(Sender, Sender)], start: Sender) -> List<Sender> {
  var reached = List<Sender>()
  for _ in Sender.all {
    for (source, target) in includes {
      if source == start or reached.has(source) { _ = reached.push_unique(target) }
    }
  }

  reached
}

fn lookup_count(includes: [(Sender, Sender)], start: Sender) -> Int {
  includes.sum(((source, target)) => if source == start {
    1 + lookup_count(includes, target)
  } else {
    0
  })
}

test "sender lists are judged as in the model" (drawn: List<(Sender, Sender)>, is_one_way: Bool) {
  // Most random lists have a loop, so half of the runs keep only includes that can't make one.
  includes = drawn.filter(((source, target)) => not is_one_way or Int(source) < Int(target))
  var zone = "", expected = List<Text>()
  for index, sender in Sender.all {
    targets = includes.filter(pair => pair.0 == sender).map(pair => pair.1)
    terms = targets.map(target => "\" include:{target.name}.example.com\"").join(" ")
    zone.add("{sender.name} TXT v=spf1 {terms}\n")

    size_before = expected.size
    for target in targets {
      onward = reached_from(includes, target)
      if onward.has(sender) {
        expected.push("{index + 1} sender_list_loop")
      } else if onward.any(later => reached_from(includes, later).has(later)) {
        expected.push("{index + 1} includes_broken_list")
      }
    }

    if expected.size == size_before and lookup_count(includes, sender) > 10 {
      expected.push("{index + 1} too_many_lookups")
    }
  }

  expect problems_in(zone) == expected
}
