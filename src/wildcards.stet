// Finds wildcards that answer for more, or for less, than people expect.
import ./blame
import ./findings { Finding }
import ./names { Name }
import ./records { Record }
import ./resolver { Question }
import ./targets
import ./zones { Node, Zone, Zones }

// Finds a name that would get an answer from the wildcard beside it, if only it didn't exist.
pub fn check_name(supplied: Zones, zone: Zone, name: Name, node: Node) -> Finding? {
  claim if result is some(finding) {
    finding.problem == :wildcard_gap and finding.place == node.place
  }

  if name == zone.apex or name.is_for_a_service() or name.begins_with("*") { return none }
  if node.is_hashed() { return none }

  star = name.ancestor(name.depth() - 1).child("*")
  wildcard = try zone.nodes.get(star)
  loses_address = leads_to_address(supplied, star) and lacks(supplied, name, :address)
  loses_mail = wildcard.of_kind(:mx).any(record => record.real_target() is not none)
    and lacks(supplied, name, :mx)
  if not loses_address and not loses_mail { return none }

  lost = if not loses_mail {
    "address"
  } else if loses_address {
    "address or MX record"
  } else {
    "MX record"
  }

  reason = if node.sets.is_empty() {
    "a name below it has records"
  } else {
    "it has records of its own"
  }

  Finding {
    place: node.place,
    problem: :wildcard_gap,
    about: name,
    cause: "{name} gets no {lost} from {star} (line {wildcard.place.line}), because {reason}",
    symptom: if loses_address {
      "Visitors to {name} get \"server not found\", though made-up names beside it work."
    } else {
      "Mail to {name} doesn't reach the mail servers, though mail to made-up names beside it does."
    },
    advice: "If {name} should work like the rest, copy the wildcard's records to it.",
  }
}

// Finds a domain that only works with www in front, often because a wildcard was meant to cover it.
pub fn check_apex(supplied: Zones, zone: Zone) -> Finding? {
  claim if result is some(finding) {
    finding.problem == :bare_name_without_address
      and zone.find(zone.apex.child("www")) is :exact(source) | :wildcard(source)
      and zone.nodes.get(source) is some(node)
      and finding.place == node.place
  }

  www = zone.apex.child("www")
  if not lacks(supplied, zone.apex, :address) or not leads_to_address(supplied, www) { return none }

  (source, remark) = match zone.find(www) {
    :exact(own) => (own, "")
    :wildcard(star) => (star, " ({star} doesn't cover the bare name)")
    else => return none
  }

  Finding {
    place: zone.nodes[source].place,
    problem: :bare_name_without_address,
    about: zone.apex,
    cause: "{www} is set up, but {zone.apex} has no address{remark}",
    symptom: "The website opens with www in front, and gives \"server not found\" without it.",
    advice: "Add an A or AAAA record for @.",
  }
}

// An alias that leaves the supplied zones is presumably there to give an address.
fn leads_to_address(supplied: Zones, name: Name) -> Bool {
  trace = resolver.resolve(supplied, name, :address)
  trace.end is :answered(_) or (trace.end is :unverified(_) and not trace.aliases.is_empty())
}

fn lacks(supplied: Zones, name: Name, question: Question) -> Bool {
  trace = resolver.resolve(supplied, name, question)
  trace.aliases.is_empty() and trace.end is :no_such_records(_)
}

// Finds a * that only looks like a wildcard.
pub fn check_owner(record: Record) -> Finding? {
  claim if result is some(finding) {
    finding.place == record.place and finding.problem == :false_wildcard
  }

  owner = record.owner.name
  stars = owner.labels.sum(label => label.count(byte => byte == '*'))
  if stars == if owner.begins_with("*") { 1 } else { 0 } { return none }

  Finding {
    place: record.place,
    problem: :false_wildcard,
    cause: "a * in {owner} is an ordinary character, since it isn't the whole first part of the name",
    symptom: "The names that this pattern seems to cover don't get its {record.kind} record.",
    advice: "Use a name of the form *.something, or list each name.",
  }
}

// The wildcard that stands in for the name, if one does.
pub fn source_for(supplied: Zones, name: Name) -> Name? {
  if (try supplied.holder(name)).find(name) is :wildcard(star) { star } else { none }
}

// A wildcard makes a mistyped or deleted target look as if it worked. `followed` is what has been
// found by following the target.
pub fn check_target(supplied: Zones, record: Record, followed: [Finding]) -> Finding? {
  claim if result is some(finding) {
    finding.place == record.place
      and finding.problem == :wildcard_target
      and blame.names_target(finding, record)
  }

  claim if record.value is :target(target) and source_for(supplied, target.name) is not none {
    result is not none or not followed.is_empty()
  }

  target = try record.target()
  star = try source_for(supplied, target)
  if not followed.is_empty() and not leads_to_address(supplied, target) { return none }

  Finding {
    place: record.place,
    problem: :wildcard_target,
    target,
    cause: "{targets.link(record, target)}, which doesn't exist, so {star} answers for it",
    symptom: targets.wildcard_symptom(record),
    advice: "Check the spelling. If it's right, give {target} records of its own.",
  }
}
