// Runs every check on the supplied zones.
import ./blame
import ./delegations
import ./dots
import ./findings { Finding, Problem }
import ./layout
import ./mail
import ./names { Mention }
import ./records { Kind, Record }
import ./resolver
import ./senders
import ./targets
import ./wildcards
import ./zones { Node, Standing, Zone, Zones }

pub fn run_all(supplied: Zones) -> List<Finding> {
  claim terminates

  // Each finding is on the line of a record that can have its problem, or of a name or a zone.
  claim every finding in result { blame.is_placed(supplied, finding) }

  // No record that's served is skipped: if it leads into a loop or outside, its line says so.
  claim every _, zone in supplied.by_apex { covers_zone(supplied, zone, result) }

  var found = List<Finding>()
  for _, zone in supplied.by_apex {
    invariant every finding in found { blame.is_placed(supplied, finding) }
    invariant every apex, done in supplied.by_apex {
      _rest.has(apex) or covers_zone(supplied, done, found)
    }

    found.append(layout.check_zone(zone))
    found.append(delegations.check(supplied, zone))
    if wildcards.check_apex(supplied, zone) is some(finding) { found.push(finding) }
    check_names(supplied, zone, edit found)
  }

  found.append(senders.check(supplied))

  found
}

// What has to be reported of a record that's served.
spec fn owed(supplied: Zones, record: Record) -> Problem? {
  opaque

  end = try targets.end_of(supplied, record)
  if end is :circular { return :alias_loop }
  if end.is_endless() { return :endless_aliases }
  if record.value is :target(target) and is_unverifiable(supplied, record.kind, target) {
    :unverified_target
  } else {
    none
  }
}

spec fn covers_set(supplied: Zones, zone: Zone, set: [Record], found: [Finding]) -> Bool {
  every record in set {
    if supplied.serves(zone, record) and owed(supplied, record) is some(problem) {
      any finding in found { finding.place == record.place and finding.problem == problem }
    }
  }
}

spec fn covers_node(supplied: Zones, zone: Zone, node: Node, found: [Finding]) -> Bool {
  every _, set in node.sets { covers_set(supplied, zone, set, found) }
}

spec fn covers_zone(supplied: Zones, zone: Zone, found: [Finding]) -> Bool {
  every _, node in zone.nodes { covers_node(supplied, zone, node, found) }
}

fn check_names(supplied: Zones, zone: Zone, edit found: List<Finding>) {
  proved require supplied.has(zone)
  proved require every finding in found { blame.is_placed(supplied, finding) }

  claim every finding in found { blame.is_placed(supplied, finding) }
  claim (old found).is_prefix_of(found) and covers_zone(supplied, zone, found)

  for name, node in zone.nodes {
    invariant every finding in found { blame.is_placed(supplied, finding) }
    invariant (old found).is_prefix_of(found)
    invariant every key, done in zone.nodes {
      _rest.has(key) or covers_node(supplied, zone, done, found)
    }

    misplaced = layout.check_node(zone, name, node)
    proof blame.blame_node(supplied, zone, name, node, misplaced)
    found.append(misplaced)

    standing = supplied.standing(zone, name)
    if standing == :served {
      if wildcards.check_name(supplied, zone, name, node) is some(finding) { found.push(finding) }
      about_mail = mail.check_node(supplied, zone, name, node)
      proof blame.blame_node(supplied, zone, name, node, about_mail)
      found.append(about_mail)
    }

    found.append(check_records(supplied, zone, node, standing))
  }
}

fn check_records(supplied: Zones, zone: Zone, node: Node, standing: Standing) -> List<Finding> {
  proved require supplied.has(zone) and every kind, set in node.sets {
    every record in set {
      zone.holds(record) and standing.serves(kind) == supplied.serves(zone, record)
    }
  }

  claim every finding in result { blame.is_placed(supplied, finding) }
  claim covers_node(supplied, zone, node, result)

  var found = List<Finding>()
  for kind, set in node.sets {
    invariant every finding in found { blame.is_placed(supplied, finding) }
    invariant every key, done in node.sets {
      _rest.has(key) or covers_set(supplied, zone, done, found)
    }

    spec before = found
    for at, record in set {
      invariant every finding in found { blame.is_placed(supplied, finding) }
      invariant before.is_prefix_of(found) and covers_set(supplied, zone, set[..at], found)

      if dots.check_owner(zone.apex, record) is some(finding) { found.push(finding) }
      if not standing.serves(kind) { continue }

      if wildcards.check_owner(record) is some(finding) { found.push(finding) }
      found.append(check_record(supplied, record))
    }
  }

  found
}

// Whether the target's lookup can't be finished. That leaves out faults of the supplied files: a
// dot that was forgotten, so that the name doesn't exist, DNAME records that loop, and aliases that
// loop for one family while the other's address wasn't read.
spec fn is_unverifiable(supplied: Zones, kind: Kind, target: Mention) -> Bool {
  if resolver.is_out_of_reach(supplied, target.name) { return true }

  resolver.resolve_host(supplied, target.name).end is :unverified(_)
    and not dots.is_unknown_relative(supplied, target)
    and not (kind == :dname and targets.end_below(supplied, target.name).is_endless())
}

fn check_record(supplied: Zones, record: Record) -> List<Finding> {
  // A target outside the supplied zones is reported as unverified, and never as broken.
  claim if record.value is :target(target) and supplied.is_outside(target.name) {
    result.all(finding => finding.problem.severity != :error)
      and (target.name.depth() == 0
        or result.any(finding => finding.problem.severity == :unverified))
  }

  // So is one that's in a delegated zone that wasn't supplied, or whose aliases lead to such a
  // name.
  claim if targets.is_followed(record)
      and record.value is :target(target)
      and is_unverifiable(supplied, record.kind, target) {
    result.all(finding => finding.problem.severity != :error)
      and result.any(finding => finding.problem == :unverified_target)
  }

  // A target that can't work is an error, whatever else is said of it.
  claim if targets.cannot_work(supplied, record) {
    result.any(finding => finding.problem.severity == :error)
  }

  // A wildcard never makes a target that doesn't exist pass in silence.
  claim if record.value is :target(target)
      and supplied.holder(target.name) is some(zone)
      and zone.find(target.name) is :wildcard(_) {
    not result.is_empty()
  }

  // A loop is reported, and nothing else is called one.
  claim result.any(finding => finding.problem == :alias_loop)
    == (targets.end_of(supplied, record) is some(:circular))
  claim if targets.end_of(supplied, record) is some(:too_many_aliases) {
    result.any(finding => finding.problem == :endless_aliases)
  }

  // By the claims of `resolve_host`, this covers a loop that only IPv4 or only IPv6 meets.
  claim if targets.is_followed(record)
      and record.kind != :dname
      and record.value is :target(target)
      and resolver.resolve_host(supplied, target.name).end.is_endless() {
    result.any(finding => finding.problem is :alias_loop | :endless_aliases)
  }

  claim every finding in result {
    blame.points_to(finding, record)
      and blame.fits_lookup(supplied, record, finding.problem)
      and finding.problem != :hidden_record
  }

  claim if owed(supplied, record) is some(problem) {
    result.any(finding => finding.problem == problem)
  }

  if record.value is :authority(_) { return dots.check_authority(supplied, record) }

  followed = targets.check(supplied, record)
  match dots.check_target(supplied, record) {
    none => {
      caught = wildcards.check_target(supplied, record, followed) else return followed
      followed + [caught]
    }
    some(:masked(dot)) => [dot] + followed
    // The dot takes the place of the other findings, but a loop is always named.
    some(:at_fault(dot)) =>
      [dot] + followed.filter(finding => finding.problem is :alias_loop | :endless_aliases)
  }
}
