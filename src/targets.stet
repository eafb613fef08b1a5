// Follows each record that points to another name, and reports where that goes wrong.
import ./explain
import ./findings { Finding, Problem }
import ./names { Name }
import ./records { Kind, Record }
import ./resolver { Trace }
import ./zones { Zones }

// BIND and Unbound stop after 11 aliases, and some resolvers after 10.
const max_safe_aliases = 10

pub fn check(supplied: Zones, record: Record) -> List<Finding> {
  target = record.target() else return []
  if record.kind is :mx | :srv and target.depth() == 0 { return [] }  // "." means "no service".

  trace = trace_target(supplied, record.kind, target)
  var found = List<Finding>()
  if problem_at_end(supplied, record, trace) is some(problem) {
    found.push(end_finding(record, target, trace, problem))
  }

  if detour(record, target, trace) is some(finding) { found.push(finding) }

  found
}

fn trace_target(supplied: Zones, kind: Kind, target: Name) -> Trace {
  trace = resolver.resolve(supplied, target, :address)
  is_out_of_reach = trace.aliases.is_empty() and trace.end is :unverified(:outside | :delegated(_))
  if kind != :dname or is_out_of_reach or trace.end.is_endless() { return trace }

  // A DNAME record renames the names below its own, so only one of those can show a loop.
  below = resolver.resolve(supplied, target.child("*"), :address)
  if below.end.is_endless() { below } else { trace }
}

fn names_a_server(kind: Kind) -> Bool { kind is :mx | :ns | :srv }

fn problem_at_end(supplied: Zones, record: Record, trace: Trace) -> Problem? {
  match trace.end {
    :answered(_) => none
    :unverified(_) => :unverified_target
    :circular => :alias_loop
    :too_many_aliases | :name_too_long => :endless_aliases
    :no_such_name => :missing_target
    :no_such_records(_) if record.kind == :dname => none
    :no_such_records(_) if record.kind is :cname | :ptr => {
      node = trace.node(supplied) else panic("the trace ended at a node")
      if node.sets.is_empty() { return :missing_address }

      // Such an alias may be there for the target's mail settings or keys.
      if record.owner.name.is_for_a_service() { none } else { :alias_without_address }
    }
    :no_such_records(_) => :missing_address
  }
}

fn end_finding(record: Record, target: Name, trace: Trace, problem: Problem) -> Finding {
  route = if trace.aliases.is_empty() { "" } else { " ({explain.path(trace)})" }
  conjunction = if problem == :unverified_target { "and" } else { "but" }
  Finding {
    place: record.place,
    problem,
    cause: "{link(record, target)}, {conjunction} {explain.ending(trace, :address)}{route}",
    symptom: if problem == :unverified_target {
      "None if {trace.name} works. If it doesn't: {symptom(record)}"
    } else {
      symptom(record)
    },
    advice: match trace.end {
      :unverified(:unread) => "Deal with the lines that weren't read, and check again."
      :unverified(_) => "Look up {trace.name} in live DNS, or supply its zone too."
      :no_such_name | :no_such_records(_) =>
        "Add the record that {trace.name} needs, or correct the name."
      else => "Point one of these aliases at a name that has an address."
    },
  }
}

// Finds aliases on the way that some software won't follow.
fn detour(record: Record, target: Name, trace: Trace) -> Finding? {
  if trace.end.is_broken() { return none }

  if names_a_server(record.kind)
      and trace.aliases.any(alias => alias.record.kind is :cname | :dname) {
    return Finding {
      place: record.place,
      problem: :server_is_alias,
      cause: "{link(record, target)}, which is an alias, and {record.kind} records mustn't name one",
      symptom: "With software that keeps to that rule: {symptom(record)}",
      advice: "Name the server itself, {trace.name}.",
    }
  }

  count = trace.aliases.size + if record.kind is :cname | :dname { 1 } else { 0 }
  if count <= max_safe_aliases { return none }

  Finding {
    place: record.place,
    problem: :long_alias_chain,
    cause: "{link(record, target)}, and it takes {count} aliases to reach {trace.name}",
    symptom: "On networks whose resolver gives up first: {symptom(record)}",
    advice: "Point it straight at {trace.name}.",
  }
}

pub fn link(record: Record, target: Name) -> Text {
  owner = record.owner.name
  match record.kind {
    :mx => "mail for {owner} goes to {target}"
    :ns => "{owner} uses the name server {target}"
    :srv | :ptr => "{owner} points to {target}"
    :dname => "the names below {owner} are aliases of those below {target}"
    else => "{owner} is an alias of {target}"
  }
}

// What the customer notices if this record doesn't do its job.
pub fn symptom(record: Record) -> Text {
  owner = record.owner.name
  match record.kind {
    :mx => "Mail to {owner} is delayed or bounces."
    :ns => "The website and mail of {owner} are slow to reach, or can't be reached at all."
    :srv => "Apps that look for the service {owner} can't connect."
    :ptr => "The reverse lookup fails, so mail from that address may be refused as spam."
    :dname => "Visitors to any name below {owner} get \"server not found\"."
    :a | :aaaa | :cname | :alias | :aname if not owner.is_for_a_service() =>
      "Visitors to {owner} get \"server not found\"."
    else => "Whatever relies on {owner}, such as a mail signature or a certificate check, fails."
  }
}

// What the customer notices if a wildcard answers in place of this record's target.
pub fn wildcard_symptom(record: Record) -> Text {
  owner = record.owner.name
  if record.kind == :mx {
    "Mail to {owner} goes to the wildcard's server, which may refuse it."
  } else {
    "Whoever uses {owner} reaches the wildcard's server, which may be the wrong one."
  }
}
