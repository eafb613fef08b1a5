// Compares the checker with slow, plain models, on small generated zones.
import ./drawing { with_capitals }
import ./findings { Finding }
import ./model { Host, Outcome, Row, Wanted, World }
import ./resolver { Question }
import ./samples { every_finding, name_of, problems_in, zones_of }
import ./worlds

fn problems_at(found: [Finding], world: World, index: Size) -> List<Text> {
  found
    .filter(finding => (finding.place.file, finding.place.line) == world.place_of(index))
    .map(finding => "{finding.problem.name}")
}

test "names resolve as in the model" (world: World, wanted: Wanted) {
  supplied = zones_of(world.texts())
  question = Question.from_name(wanted.name) else panic("they have the same names")
  for host in Host.all {
    trace = resolver.resolve(supplied, name_of(host.text), question)
    outcome: Outcome = match trace.end {
      :answered(source) => :found("{source}.")
      :no_such_records(source) => :no_records("{source}.")
      :no_such_name => :no_name
      :circular => :circle
      :too_many_aliases => :endless
      :unverified(_) => :unknown
      :name_too_long => panic("the names are too short for that")
    }

    path = trace.aliases.map(alias => "{alias.name}.") + ["{trace.name}."]
    expect model.Lookup { path, outcome } == world.look_up(host.text, wanted)
  }
}

test "a mail server is judged as in the model" (drawn: World, server: Host) {
  world = World { ..drawn, rows: [Row { owner: :top, data: :mail(server) }] + drawn.rows }
  found = every_finding(world.texts()).filter(finding => finding.problem.severity != :warning)
  expect problems_at(found, world, 0) == world.target_problems(world.rows[0])
}

test "every target is judged as in the model, on its own line" (seed: u64) {
  expect_targets(worlds.crowded(seed))
}

test "so is every target in a zone with IPv4 and IPv6" (seed: u64) {
  expect_targets(worlds.dual_stack(worlds.crowded(seed), ~seed))
}

fn expect_targets(world: World) {
  found = every_finding(world.texts()).filter(finding => {
    finding.problem is :missing_target | :missing_address | :alias_loop | :endless_aliases
      | :unverified_target
  })

  for index, row in world.rows {
    if row.data is :senders(_) | :delegation { continue }

    expect problems_at(found, world, index) == world.target_problems(row)
  }
}

test "a name that doesn't exist is never used in silence" (seed: u64, wildcard: model.Data) {
  drawn = worlds.crowded(seed)
  world = World { ..drawn, rows: drawn.rows + [Row { owner: :star, data: wildcard }] }
  found = every_finding(world.texts())
    .filter(finding => finding.problem is not (:wildcard_gap | :bare_name_without_address))
  for index, row in world.rows {
    is_copy = world.rows[..index].any(other => other.owner == row.owner and other.data == row.data)
    if is_copy or not row.mentions().any(host => world.lacks(host.text)) { continue }

    expect not problems_at(found, world, index).is_empty()
  }
}

test "what a DNAME record is blamed for happens to the names below it" (seed: u64, target: Host) {
  drawn = worlds.crowded(seed)
  world = World { ..drawn, rows: [Row { owner: :b, data: :dname(target) }] + drawn.rows }
  problems = problems_at(every_finding(world.texts()), world, 0)
  outcomes =
    ["*", "a", "b", "a.b"].map(label => { world.look_up_host("{label}.{Host.b.text}").outcome })

  if problems.has("alias_loop") or problems.has("endless_aliases") {
    expect outcomes.any(outcome => outcome is :circle | :endless)
  }

  if problems.has("missing_target") { expect outcomes.all(outcome => outcome is not :found(_)) }
}

// Findings quote sender lists, so the case of those is tested in messy_zones.tests.
test "letter case changes no finding" (drawn: World, capitals: List<Bool>) {
  world = World { ..drawn, rows: drawn.rows.filter(row => row.data is not :senders(_)) }
  plain = world.texts().map(text => text + "\n@ MX 10 b.example.com\n")
  mixed = plain.map(text => with_capitals(text, capitals))
  expect every_finding(mixed) == every_finding(plain)
}

test "sender lists are judged as in the model, wherever they are" (seed: u64) {
  world = worlds.crowded(seed)

  // A wildcard's gap is about a name, and is on the line of its first record of any type.
  found = every_finding(world.texts())
    .filter(finding => finding.problem is not (:wildcard_gap | :bare_name_without_address))
  for index, row in world.rows {
    if row.data is not :senders(_) { continue }

    expect problems_at(found, world, index).sorted() == world.sender_problems(index).sorted()
  }
}

// Long chains of lists are rare in a whole world, so the next test draws only includes.
type Sender = p | q | r | s

// The lists that `start` leads to by one include or more.
fn reached_from(includes: [(Sender, Sender)], start: Sender) -> List<Sender> {
  var reached = List<Sender>()
  for _ in Sender.all {
    for (source, target) in includes {
      if source == start or reached.has(source) { _ = reached.push_unique(target) }
    }
  }

  reached
}

fn lookup_count(includes: [(Sender, Sender)], start: Sender) -> Int {
  includes.sum(((source, target)) => if source == start {
    1 + lookup_count(includes, target)
  } else {
    0
  })
}

test "sender lists are judged as in the model" (drawn: List<(Sender, Sender)>, is_one_way: Bool) {
  // Most random lists have a loop, so half of the runs keep only includes that can't make one.
  includes = drawn.filter(((source, target)) => not is_one_way or Int(source) < Int(target))
  var zone = "", expected = List<Text>()
  for index, sender in Sender.all {
    targets = includes.filter(pair => pair.0 == sender).map(pair => pair.1)
    terms = targets.map(target => "\" include:{target.name}.example.com\"").join(" ")
    zone.add("{sender.name} TXT v=spf1 {terms}\n")

    size_before = expected.size
    for target in targets {
      onward = reached_from(includes, target)
      if onward.has(sender) {
        expected.push("{index + 1} sender_list_loop")
      } else if onward.any(later => reached_from(includes, later).has(later)) {
        expected.push("{index + 1} includes_broken_list")
      }
    }

    if expected.size == size_before and lookup_count(includes, sender) > 10 {
      expected.push("{index + 1} too_many_lookups")
    }
  }

  expect problems_in(zone) == expected
}
