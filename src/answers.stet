// What a lookup gives, without anything that depends on how the zone was written.
import addr
import ./names { Name }
import ./records { Numbers, Record }
import ./resolver { Question, Trace }
import ./spf
import ./zones { Node, Zones }

// A record's value, which is equal to another just if they mean the same.
pub type Value =
  | address(addr.Addr)
  | target(Name)
  | mail_server(priority: u16, Name)
  | service(Numbers, Name)
  | text(List<u8>)
  | unread

pub Value is Shown {
  fn text(self) -> Text {
    match self {
      :address(address) => "{address}"
      :target(target) => "{target}"
      :mail_server(priority, server) => "{priority} {server}"
      :service(numbers, server) => "{numbers.priority} {numbers.weight} {numbers.port} {server}"
      :text(text) => "\"{names.escaped(text, `"\`)}\""
      :unread => "a value that wasn't read"
    }
  }
}

pub fn value_of(record: Record) -> Value {
  match record.value {
    :address(address) => :address(address)
    :target(server) if record.kind == :mx => :mail_server(record.numbers.priority, server.name)
    :target(server) if record.kind == :srv => :service(record.numbers, server.name)
    :target(target) => :target(target.name)
    :text(text, _) => :text(if spf.is_sender_list(text) { text.lower_ascii() } else { text })
    // No lookup that's compared uses an SOA record, or a type whose values aren't read.
    :unread | :authority(_) | :other => :unread
  }
}

// The name in `outside` and `delegated` is the one at which the lookup leaves the supplied zones.
pub type Answer =
  | values(Set<Value>)
  | nothing
  | outside(Name)
  | delegated(Name, servers: Set<Value>)
  | unread

pub fn look_up(supplied: Zones, name: Name, question: Question) -> Answer {
  spec traced = resolver.resolve(supplied, name, question)

  // Only a lookup that `trace` calls broken gives nothing, so one that leaves the zones never does.
  claim (result is :nothing) == traced.end.is_broken()
  claim (result is :values(_)) == (traced.end is :answered(_))

  // The values are those of the records at the lookup's end, whatever led there.
  claim if result is :values(values) {
    traced.end is :answered(source)
      and supplied.holder(traced.name) is some(zone)
      and zone.nodes.get(source) is some(node)
      and every value: Value { values.has(value) == has_value(node, question, value) }
  }

  trace = resolver.resolve(supplied, name, question)
  match trace.end {
    :answered(source) => :values(values_at(supplied, trace, source, question))
    :no_such_records(_) | :no_such_name | :circular | :too_many_aliases | :name_too_long => :nothing
    :unverified(:outside) => :outside(trace.name)
    :unverified(:delegated(cut)) => :delegated(trace.name, values_at(supplied, trace, cut, :ns))
    :unverified(:unread) => :unread
  }
}

spec fn has_value(node: Node, question: Question, value: Value) -> Bool {
  any kind, set in node.sets {
    resolver.is_answer(question, kind) and any record in set { value_of(record) == value }
  }
}

// The values that `source` has in the zone where the trace ended.
fn values_at(supplied: Zones, trace: Trace, source: Name, question: Question) -> Set<Value> {
  zone = supplied.holder(trace.name) else panic("the trace ended in a supplied zone")
  values_of(zone.nodes[source], question)
}

fn values_of(node: Node, question: Question) -> Set<Value> {
  claim every value: Value { result.has(value) == has_value(node, question, value) }

  var values = Set<Value>()
  for kind, set in node.sets {
    invariant every value in values { has_value(node, question, value) }
    invariant every key, done in node.sets {
      if not _rest.has(key) and resolver.is_answer(question, key) {
        every record in done { values.has(value_of(record)) }
      }
    }

    if resolver.is_answer(question, kind) { values.extend(set.map(value_of)) }
  }

  values
}

pub fn Answer.depends_on_unread_line(self) -> Bool {
  match self {
    :values(values) | :delegated(_, values) => values.has(:unread)
    :nothing | :outside(_) => false
    :unread => true
  }
}

pub type Difference = lost | gained | changed | unverified

// Returns none if the answers are the same, or aren't compared.
pub fn difference(before: Answer, after: Answer) -> Difference? {
  claim (result is none)
    == (before == after or (before.depends_on_unread_line() and after.depends_on_unread_line()))
  claim (result == :lost) == (before is :values(_) and after is :nothing)
  claim (result == :gained) == (before is :nothing and after is :values(_))

  // An answer is called changed just if one side has a value that the other is known to lack.
  claim (result == :changed)
    == (before is :values(had)
      and after is :values(has)
      and (is_known_to_lack(had, has) or is_known_to_lack(has, had)))

  if before == after { return none }
  if before.depends_on_unread_line() and after.depends_on_unread_line() { return none }

  match (before, after) {
    (:values(_), :nothing) => :lost
    (:nothing, :values(_)) => :gained
    (:values(had), :values(has)) if not may_stand_for(had, has) and not may_stand_for(has, had) =>
      :changed
    else => :unverified
  }
}

spec fn is_known_to_lack(own: Set<Value>, other: Set<Value>) -> Bool {
  not own.has(:unread) and any value in other { value != :unread and not own.has(value) }
}

// Whether the records that weren't read could make the first set equal to the second.
fn may_stand_for(partial: Set<Value>, whole: Set<Value>) -> Bool {
  partial.has(:unread) and partial.all(value => value == :unread or whole.has(value))
}
