// Puts a trace into words.
import ./names { Name }
import ./records { Record }
import ./report { Source }
import ./resolver { Question, Trace }
import ./zones { Zones }

// The names that the trace passed, as in "a.example -> b.example".
pub fn path(trace: Trace) -> Text {
  (trace.aliases.map(alias => "{alias.name}") + ["{trace.name}"]).join(" -> ")
}

// Says how the trace ended, as part of a sentence.
pub fn ending(trace: Trace, question: Question) -> Text {
  name = trace.name
  wanted = if question == :address { "address" } else { "{question.name.upper_ascii()} record" }
  match trace.end {
    :answered(source) if source != name => "{name} is answered by the wildcard {source}"
    :answered(_) => "{name} has its own {wanted}"
    :no_such_records(source) if source != name => "{name} matches {source}, which has no {wanted}"
    :no_such_records(_) => "{name} has no {wanted}"
    :no_such_name => "{name} doesn't exist"
    :circular => "the aliases go round in a loop"
    :too_many_aliases => "the aliases haven't ended after {resolver.max_aliases} steps"
    :name_too_long => "a DNAME record renames {name} to a name that's too long"
    :unverified(:outside) => "{name} is outside the supplied zones"
    :unverified(:delegated(cut)) => "the zone {cut} is delegated, and wasn't supplied"
    :unverified(:unread) => "the answer for {name} depends on a line that wasn't read"
  }
}

// Lists each record that the trace used, with its line, and then the verdict.
pub fn in_full(supplied: Zones, trace: Trace, question: Question, sources: [Source]) -> Text {
  var text = "{path(trace)}\n"
  for record in records_used(supplied, trace, question) {
    location = report.location(record.place, sources)
    text.add("  {location}: {record.owner.name} {record.kind} {record.written_value}\n")
  }

  verdict = if trace.end.is_broken() {
    "Broken"
  } else if trace.end is :unverified(_) {
    "Unverified"
  } else {
    "Found"
  }

  text + "{verdict}: {ending(trace, question)}.\n"
}

pub fn records_used(supplied: Zones, trace: Trace, question: Question) -> List<Record> {
  var used = List<Record>()
  for alias in trace.aliases {
    add_delegations(supplied, alias.name, edit used)
    used.push(alias.record)
  }

  add_delegations(supplied, trace.name, edit used)
  if trace.end is :answered(_) and trace.node(supplied) is some(node) {
    for kind, set in node.sets {
      if resolver.is_answer(question, kind) { used.extend(set) }
    }
  }

  used
}

// Adds the NS records by which the supplied zones hand the name down, unless they're listed
// already.
fn add_delegations(supplied: Zones, name: Name, edit used: List<Record>) {
  for depth in 0..name.depth() {
    zone = supplied.by_apex.get(name.ancestor(depth)) else continue
    :delegated(cut) = zone.find(name) else continue
    servers = zone.nodes[cut].of_kind(:ns)
    if not used.has(servers[0]) { used.extend(servers) }
  }
}
