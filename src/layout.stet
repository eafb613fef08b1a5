// Finds records that can't be where they are, and those that every zone needs.
import ./blame
import ./findings { Finding }
import ./names { Name }
import ./records { Kind, Place, Record }
import ./zones { Node, Zone }

pub fn check_zone(zone: Zone) -> List<Finding> {
  claim every finding in result {
    if finding.problem == :outside_zone {
      any record in zone.strays { finding.place == record.place }
    } else {
      finding.problem == :incomplete_zone and finding.place == Place { file: zone.file, line: 1 }
    }
  }

  var found = zone.strays.map(record => Finding {
    place: record.place,
    problem: :outside_zone,
    cause: "{record.owner.name} isn't in the zone {zone.apex}",
    symptom: "This {record.kind} record is ignored, and some servers refuse the whole zone.",
    advice: "Move it to its own zone, or remove a final dot that shouldn't be there.",
  })

  // Many control panels add these themselves, and leave them out of what they export.
  for kind in [Kind.soa, Kind.ns] {
    if zone.nodes[zone.apex].has(kind) or not zone.is_complete { continue }

    found.push(Finding {
      place: Place { file: zone.file, line: 1 },
      problem: :incomplete_zone,
      about: zone.apex,
      cause: "{zone.apex} has no {kind} record",
      symptom: "If this is the whole zone, it doesn't load, and neither website nor mail works.",
      advice: "Add one, unless the server adds it by itself.",
    })
  }

  found
}

pub fn check_node(zone: Zone, name: Name, node: Node) -> List<Finding> {
  proved require node.is_for(name)

  claim every finding in result {
    blame.is_about_layout(finding.problem) and blame.points_into(finding, node)
  }

  var found = List<Finding>()
  if mixed_alias(name, node, name == zone.apex) is some(finding) { found.push(finding) }
  for kind in [Kind.cname, Kind.dname] { found.append(rival_aliases(node.of_kind(kind))) }

  // ALIAS and ANAME are two names for one kind of record.
  flattened = node.of_kind(:alias) + node.of_kind(:aname)
  found.append(rival_aliases(flattened.sorted_by(record => record.place.line)))

  // A zone transfer ends by repeating its SOA record, so a copy is harmless.
  authorities = node.of_kind(:soa)
  first = authorities.first_where(record => record.authority() is not none)?.authority()
  for record in authorities {
    differs = record.authority() is some(own) and first is some(other) and not own.is_same_as(other)
    if name == zone.apex and not differs { continue }

    found.push(Finding {
      place: record.place,
      problem: :extra_soa,
      cause: "a zone has one SOA record, at its top, and this is another or is below {zone.apex}",
      symptom: "The server refuses the zone, so changes don't take effect.",
      advice: "Remove it, or give its zone a file of its own.",
    })
  }

  found
}

// DNSSEC's own records may sit beside an alias (RFC 4035, section 2.5).
fn clashes_with_alias(kind: Kind) -> Bool {
  kind is not (:cname | :rrsig | :nsec | :key | :sig | :unknown)
}

fn mixed_alias(name: Name, node: Node, is_apex: Bool) -> Finding? {
  claim if result is some(finding) {
    finding.problem == :mixed_alias
      and node.of_kind(:cname).first() is some(alias)
      and finding.place == alias.place
  }

  alias = try node.of_kind(:cname).first()
  if is_apex {
    return Finding {
      place: alias.place,
      problem: :mixed_alias,
      cause: "{name} is the top of its zone, so it has SOA and NS records, and can't be an alias",
      symptom: "The server refuses the zone, or mail to {name} follows the alias and goes astray.",
      advice: "Use A and AAAA records here, or an ALIAS record if the server has those.",
    }
  }

  others = node.sets.filter_map((kind, set) => {
    if clashes_with_alias(kind) { "{kind} on line {set[0].place.line}" } else { none }
  })

  if others.is_empty() { return none }

  Finding {
    place: alias.place,
    problem: :mixed_alias,
    cause: "{name} is an alias, but also has other records ({others.join(", ")})",
    symptom: "The server refuses the zone, or {name} works for some people and not for others.",
    advice: "Keep either the CNAME record or the others.",
  }
}

fn rival_aliases(set: [Record]) -> List<Finding> {
  // It's the alias that differs from the first which is reported.
  claim every finding in result {
    finding.problem == :rival_aliases and any record in set {
      finding.place == record.place and record.value != set[0].value
    }
  }

  set.filter_map(record => {
    first = set[0]
    if try record.target() == try first.target() { return none }

    name = record.owner.name
    Finding {
      place: record.place,
      problem: :rival_aliases,
      cause: "{name} already has a different {first.kind} record, on line {first.place.line}",
      symptom: "The server refuses the zone, or visitors to {name} reach one target or the other.",
      advice: "Keep just one of them.",
    }
  })
}
