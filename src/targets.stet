// Follows each record that points to another name, and reports where that goes wrong.
import ./blame
import ./explain
import ./findings { Finding, Problem }
import ./names { Name }
import ./records { Kind, Record }
import ./resolver { End, Trace }
import ./zones { Zones }

// BIND and Unbound stop after 11 aliases, and some resolvers after 10.
const max_safe_aliases = 10

// Every target is followed, but for the "." that means "no service".
pub spec fn is_followed(record: Record) -> Bool {
  record.value is :target(target) and not (record.kind is :mx | :srv and target.name.depth() == 0)
}

pub spec fn end_below(supplied: Zones, name: Name) -> End {
  resolver.resolve_host(supplied, name.child("*")).end
}

// Whether the name has an alias of its own, once any DNAME records above it have renamed it.
spec fn has_own_alias(trace: Trace) -> Bool {
  any at in 0..trace.aliases.size {
    alias = trace.aliases[at]
    alias.record.kind != :dname
      and alias.record.owner.name == alias.name
      and every earlier in 0..at { trace.aliases[earlier].record.kind == :dname }
  }
}

// How the lookup of a record's target ends. For a DNAME record, a name below it may not end, and
// what goes wrong after the target's own alias doesn't count.
pub spec fn end_of(supplied: Zones, record: Record) -> End? {
  :target(target) = record.value else return none
  if not is_followed(record) { return none }

  own = resolver.resolve_host(supplied, target.name)
  leaves_at_once = own.aliases.is_empty() and own.end is :unverified(:outside | :delegated(_))
  if record.kind != :dname or leaves_at_once { return own.end }

  counted: End? = if own.end.is_broken() and has_own_alias(own) { none } else { own.end }
  if counted is some(end) and end.is_endless() { return end }

  below = end_below(supplied, target.name)
  if below.is_endless() { below } else { counted }
}

// Only a record that may be there for its target's other records can do without an address.
pub spec fn cannot_work(supplied: Zones, record: Record) -> Bool {
  opaque

  end_of(supplied, record) is some(end)
    and end.is_broken()
    and not (end is :no_such_records(_) and record.kind is :cname | :dname | :ptr)
}

// Whether a finding of this kind is true of a lookup that ended so.
pub spec fn describes(problem: Problem, end: End) -> Bool {
  match problem {
    :unverified_target => end is :unverified(_)
    :alias_loop => end is :circular
    :endless_aliases => end is :too_many_aliases | :name_too_long
    :missing_target => end is :no_such_name
    :missing_address | :alias_without_address => end is :no_such_records(_)
    :server_is_alias | :long_alias_chain => end is :answered(_) | :unverified(_)
    else => false
  }
}

pub fn check(supplied: Zones, record: Record) -> List<Finding> {
  claim every finding in result {
    finding.place == record.place
      and blame.names_target(finding, record)
      and end_of(supplied, record) is some(end)
      and describes(finding.problem, end)
  }

  claim if end_of(supplied, record) is some(end)
      and end is not (:answered(_) | :no_such_records(_)) {
    result.size > 0 and result[0].problem is not (:server_is_alias | :long_alias_chain)
  }

  claim if cannot_work(supplied, record) {
    result.size > 0 and result[0].problem.severity == :error
  }

  target = record.real_target() else return []
  trace = trace_target(supplied, record.kind, target) else return []
  var found = List<Finding>()
  if problem_at_end(supplied, record, trace) is some(problem) {
    found.push(end_finding(record, target, trace, problem))
  }

  if detour(record, target, trace) is some(finding) { found.push(finding) }

  found
}

// Whether the target is known to let down whoever uses the record.
pub fn is_dead_end(supplied: Zones, record: Record) -> Bool {
  claim if cannot_work(supplied, record) { result }
  claim if end_of(supplied, record) is some(:unverified(_)) { not result }

  check(supplied, record).any(finding => {
    finding.problem.severity == :error or finding.problem == :alias_without_address
  })
}

fn trace_target(supplied: Zones, kind: Kind, target: Name) -> Trace? {
  trace = resolver.resolve_host(supplied, target)
  is_out_of_reach = trace.aliases.is_empty() and trace.end is :unverified(:outside | :delegated(_))
  if kind != :dname or is_out_of_reach { return trace }

  is_beside_the_point = breaks_past_own_alias(trace)
  if trace.end.is_endless() and not is_beside_the_point { return trace }

  // A DNAME record renames the names below its own, so only one of those can show a loop.
  below = resolver.resolve_host(supplied, target.child("*"))
  if below.end.is_endless() { below } else if is_beside_the_point { none } else { trace }
}

// The names below a name follow the DNAME records above it, but not an alias that's just its own.
fn breaks_past_own_alias(trace: Trace) -> Bool {
  claim result == (trace.end.is_broken() and has_own_alias(trace))

  trace.end.is_broken()
    and trace.aliases.first_where(alias => alias.record.kind != :dname) is some(alias)
    and alias.record.owner.name == alias.name
}

fn names_a_server(kind: Kind) -> Bool { kind is :mx | :ns | :srv }

fn problem_at_end(supplied: Zones, record: Record, trace: Trace) -> Problem? {
  match trace.end {
    :answered(_) => none
    :unverified(_) => :unverified_target
    :circular => :alias_loop
    :too_many_aliases | :name_too_long => :endless_aliases
    :no_such_name => :missing_target
    :no_such_records(_) if record.kind == :dname => none
    :no_such_records(_) if record.kind is :cname | :ptr => {
      node = trace.node(supplied) else panic("the trace ended at a node")
      if node.sets.is_empty() { return :missing_address }

      if record.kind == :cname and record.owner.name.is_reverse() and node.has(:ptr) { return none }

      // Such an alias may be there for the target's mail settings or keys.
      if record.owner.name.is_for_a_service() { none } else { :alias_without_address }
    }
    :no_such_records(_) => :missing_address
  }
}

fn end_finding(record: Record, target: Name, trace: Trace, problem: Problem) -> Finding {
  route = if trace.aliases.is_empty() { "" } else { " ({explain.path(trace)})" }
  conjunction = if problem == :unverified_target { "and" } else { "but" }
  Finding {
    place: record.place,
    problem,
    target,
    cause: "{link(record, target)}, {conjunction} {explain.ending(trace, :address)}{route}",
    symptom: if problem == :unverified_target {
      "None if {trace.name} works. If it doesn't: {symptom(record)}"
    } else {
      symptom(record)
    },
    advice: match trace.end {
      :unverified(:unread) => "Deal with the lines that weren't read, and check again."
      :unverified(_) => "Look up {trace.name} in live DNS, or supply its zone too."
      :no_such_name | :no_such_records(_) =>
        "Add the record that {trace.name} needs, or correct the name."
      else => "Point one of these aliases at a name that has an address."
    },
  }
}

// Finds aliases on the way that some software won't follow.
fn detour(record: Record, target: Name, trace: Trace) -> Finding? {
  if trace.end.is_broken() { return none }

  if names_a_server(record.kind)
      and trace.aliases.any(alias => alias.record.kind is :cname | :dname) {
    return Finding {
      place: record.place,
      problem: :server_is_alias,
      target,
      cause: "{link(record, target)}, which is an alias, and {record.kind} records mustn't name one",
      symptom: "With software that keeps to that rule: {symptom(record)}",
      advice: "Name the server itself, {trace.name}.",
    }
  }

  count = trace.aliases.size + if record.kind is :cname | :dname { 1 } else { 0 }
  if count <= max_safe_aliases { return none }

  Finding {
    place: record.place,
    problem: :long_alias_chain,
    target,
    cause: "{link(record, target)}, and it takes {count} aliases to reach {trace.name}",
    symptom: "On networks whose resolver gives up first: {symptom(record)}",
    advice: "Point it straight at {trace.name}.",
  }
}

pub fn link(record: Record, target: Name) -> Text {
  owner = record.owner.name
  match record.kind {
    :mx => "mail for {owner} goes to {target}"
    :ns => "{owner} uses the name server {target}"
    :srv | :ptr => "{owner} points to {target}"
    :dname => "the names below {owner} are aliases of those below {target}"
    else => "{owner} is an alias of {target}"
  }
}

// What the customer notices if this record doesn't do its job.
pub fn symptom(record: Record) -> Text {
  owner = record.owner.name
  match record.kind {
    :mx => "Mail to {owner} is delayed or bounces."
    :ns => "The website and mail of {owner} are slow to reach, or can't be reached at all."
    :srv => "Apps that look for the service {owner} can't connect."
    :ptr | :cname if record.kind == :ptr or owner.is_reverse() =>
      "The reverse lookup fails, so mail from that address may be refused as spam."
    :dname => "Visitors to any name below {owner} get \"server not found\"."
    :a | :aaaa | :cname | :alias | :aname if not owner.is_for_a_service() =>
      "Visitors to {owner} get \"server not found\"."
    else => "Whatever relies on {owner}, such as a mail signature or a certificate check, fails."
  }
}

// What the customer notices if a wildcard answers in place of this record's target.
pub fn wildcard_symptom(record: Record) -> Text {
  owner = record.owner.name
  if record.kind == :mx {
    "Mail to {owner} goes to the wildcard's server, which may refuse it."
  } else if record.kind == :dname
      or (record.kind == :cname and (owner.is_for_a_service() or owner.is_reverse())) {
    "Unless the wildcard has the right records: {symptom(record)}"
  } else {
    "Whoever uses {owner} reaches the wildcard's server, which may be the wrong one."
  }
}
