// Runs every check on the supplied zones.
import ./blame
import ./delegations
import ./dots
import ./findings { Finding }
import ./layout
import ./mail
import ./promises
import ./records { Record }
import ./senders
import ./targets
import ./wildcards
import ./zones { Node, Standing, Zone, Zones }

pub fn run_all(supplied: Zones) -> List<Finding> {
  claim terminates

  // Each finding is on the line of a record that can have its problem, or of a name or a zone.
  claim every finding in result { blame.is_placed(supplied, finding) }

  // No record that's served is skipped: if it leads into a loop or outside, its line says so.
  claim every _, zone in supplied.by_apex { covers_zone(supplied, zone, result) }

  var found = List<Finding>()
  for _, zone in supplied.by_apex {
    invariant every finding in found { blame.is_placed(supplied, finding) }
    invariant every apex, done in supplied.by_apex {
      _rest.has(apex) or covers_zone(supplied, done, found)
    }

    found.append(layout.check_zone(zone))
    found.append(delegations.check(supplied, zone))
    if wildcards.check_apex(supplied, zone) is some(finding) { found.push(finding) }
    check_names(supplied, zone, edit found)
  }

  found.append(senders.check(supplied))

  found
}

spec fn covers_set(supplied: Zones, zone: Zone, set: [Record], found: [Finding]) -> Bool {
  every record in set {
    if supplied.serves(zone, record) and promises.owed(supplied, record) is some(problem) {
      any finding in found { finding.place == record.place and finding.problem == problem }
    }
  }
}

spec fn covers_node(supplied: Zones, zone: Zone, node: Node, found: [Finding]) -> Bool {
  every _, set in node.sets { covers_set(supplied, zone, set, found) }
}

spec fn covers_zone(supplied: Zones, zone: Zone, found: [Finding]) -> Bool {
  every _, node in zone.nodes { covers_node(supplied, zone, node, found) }
}

fn check_names(supplied: Zones, zone: Zone, edit found: List<Finding>) {
  proved require supplied.has(zone)
  proved require every finding in found { blame.is_placed(supplied, finding) }

  claim every finding in found { blame.is_placed(supplied, finding) }
  claim (old found).is_prefix_of(found) and covers_zone(supplied, zone, found)

  for name, node in zone.nodes {
    invariant every finding in found { blame.is_placed(supplied, finding) }
    invariant (old found).is_prefix_of(found)
    invariant every key, done in zone.nodes {
      _rest.has(key) or covers_node(supplied, zone, done, found)
    }

    misplaced = layout.check_node(zone, name, node)
    proof blame.blame_node(supplied, zone, name, node, misplaced)
    found.append(misplaced)

    standing = supplied.standing(zone, name)
    if standing == :served {
      if wildcards.check_name(supplied, zone, name, node) is some(finding) { found.push(finding) }
      about_mail = mail.check_node(supplied, zone, name, node)
      proof blame.blame_node(supplied, zone, name, node, about_mail)
      found.append(about_mail)
    }

    found.append(check_records(supplied, zone, node, standing))
  }
}

fn check_records(supplied: Zones, zone: Zone, node: Node, standing: Standing) -> List<Finding> {
  proved require supplied.has(zone) and every kind, set in node.sets {
    every record in set {
      zone.holds(record) and standing.serves(kind) == supplied.serves(zone, record)
    }
  }

  claim every finding in result { blame.is_placed(supplied, finding) }
  claim covers_node(supplied, zone, node, result)

  var found = List<Finding>()
  for kind, set in node.sets {
    invariant every finding in found { blame.is_placed(supplied, finding) }
    invariant every key, done in node.sets {
      _rest.has(key) or covers_set(supplied, zone, done, found)
    }

    spec before = found
    for at, record in set {
      invariant every finding in found { blame.is_placed(supplied, finding) }
      invariant before.is_prefix_of(found) and covers_set(supplied, zone, set[..at], found)

      if dots.check_owner(zone.apex, record) is some(finding) { found.push(finding) }
      if not standing.serves(kind) { continue }

      if wildcards.check_owner(record) is some(finding) { found.push(finding) }
      found.append(check_record(supplied, record))
    }
  }

  found
}

fn check_record(supplied: Zones, record: Record) -> List<Finding> {
  claim promises.outside_is_unverified(supplied, record, result)
  claim promises.unfinished_lookup_is_unverified(supplied, record, result)
  claim promises.broken_target_is_an_error(supplied, record, result)
  claim promises.wildcard_is_never_silent(supplied, record, result)
  claim promises.only_a_loop_is_called_one(supplied, record, result)
  claim promises.has_what_is_owed(supplied, record, result)
  claim promises.blames_fairly(supplied, record, result)

  if record.value is :authority(_) { return dots.check_authority(supplied, record) }

  followed = targets.check(supplied, record)
  verdict = dots.check_target(supplied, record)

  // This step keeps the proof quick.
  prove if promises.has_unverifiable_target(supplied, record) {
    targets.end_of(supplied, record) is some(:unverified(_))
      and verdict is not some(:at_fault(_))
      and not promises.has_error(followed)
      and followed[0].problem == :unverified_target
  }

  match verdict {
    none => {
      caught = wildcards.check_target(supplied, record, followed) else return followed
      prove caught.problem.severity == :warning  // This step keeps the proof quick too.
      followed + [caught]
    }
    some(:masked(dot)) => [dot] + followed
    // The dot takes the place of the other findings, but a loop is always named.
    some(:at_fault(dot)) =>
      [dot] + followed.filter(finding => finding.problem is :alias_loop | :endless_aliases)
  }
}
