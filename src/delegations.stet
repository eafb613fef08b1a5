// Checks the places where one zone hands names to another.
import addr
import ./blame
import ./findings { Finding }
import ./names { Name }
import ./records { Place, Record }
import ./targets
import ./zones { Node, Standing, Zone, Zones }

pub fn check(supplied: Zones, zone: Zone) -> List<Finding> {
  proved require supplied.has(zone)

  claim every finding in result { blame.is_placed(supplied, finding) }

  var servers = Set<Name>(), found = List<Finding>()
  for _, node in zone.nodes { servers.add_all(server_names(node)) }

  for name, node in zone.nodes {
    invariant every finding in found { blame.is_placed(supplied, finding) }

    standing = supplied.standing(zone, name)
    if node.is_hashed() and standing is :below_dname(above) and above == zone.apex { continue }
    if standing == :at_delegation { found.append(missing_glue(zone, name, node.of_kind(:ns))) }

    // Glue is a name server's address, which the parent gives out so that the child can be found.
    has_glue = servers.has(name) and standing is :at_delegation | :below_delegation(_)
    if has_glue and stale_glue(supplied, name, node) is some(finding) { found.push(finding) }

    for kind, set in node.sets {
      invariant every finding in found { blame.is_placed(supplied, finding) }

      if standing.serves(kind) or (has_glue and kind is :a | :aaaa) { continue }

      for record in set {
        invariant every finding in found { blame.is_placed(supplied, finding) }

        finding = hidden(record, standing)
        proof blame.blame_record(supplied, zone, record, finding)
        found.push(finding)
      }
    }
  }

  if disagreement_with_parent(supplied, zone) is some(finding) { found.push(finding) }

  found
}

fn server_names(node: Node) -> Set<Name> {
  var servers = Set<Name>()
  for record in node.of_kind(:ns) {
    if record.target() is some(server) { servers.add(server) }
  }

  servers
}

fn hidden(record: Record, standing: Standing) -> Finding {
  claim result.place == record.place and result.problem == :hidden_record

  owner = record.owner.name
  (reason, advice) = match standing {
    :below_delegation(cut) => ("{cut} is delegated to other servers", "Move it to the zone {cut}.")
    :in_closer_zone(apex) => ("{apex} has a zone of its own", "Move it to the zone {apex}.")
    :below_dname(above) =>
      ("{above} has a DNAME record", "Move it below the DNAME record's target.")
    :at_delegation => ("that name is delegated to other servers", "Move it to the zone {owner}.")
    :served => panic("a record that's served isn't hidden")
  }

  Finding {
    place: record.place,
    problem: :hidden_record,
    cause: "this {record.kind} record for {owner} is never used, because {reason}",
    symptom: "Changes to this record have no effect.",
    advice,
  }
}

fn missing_glue(zone: Zone, cut: Name, set: [Record]) -> List<Finding> {
  claim every finding in result {
    finding.problem is :unreachable_zone | :missing_glue and any record in set {
      finding.place == record.place
        and record.value is :target(server)
        and server.name.is_within(cut)
        and finding.target == server.name
    }
  }

  if not zone.is_complete { return [] }

  unglued = set.filter(record => {
    server = record.target() else return false
    server.is_within(cut)
      and not (zone.nodes.get(server) is some(node) and (node.has(:a) or node.has(:aaaa)))
  })

  unglued.map(record => {
    server = record.target() else panic("it was read")
    Finding {
      place: record.place,
      problem: if unglued.size == set.size { :unreachable_zone } else { :missing_glue },
      target: server,
      cause: "{server} is inside the zone that it serves, and {zone.apex} doesn't give its address",
      symptom: targets.symptom(record),
      advice: "Add an A or AAAA record for {server} to this file.",
    }
  })
}

fn addresses(node: Node) -> Set<addr.Addr> {
  var all = Set<addr.Addr>()
  for _, set in node.sets {
    for record in set {
      if record.value is :address(address) { all.add(address) }
    }
  }

  all
}

fn stale_glue(supplied: Zones, server: Name, glue: Node) -> Finding? {
  claim if result is some(finding) {
    finding.problem == :stale_glue and blame.points_into(finding, glue)
  }

  child = try supplied.holder(server)
  if not child.is_complete or child.find(server) is not :exact(_) { return none }

  current = addresses(child.nodes[server])
  for _, set in glue.sets {
    for record in set {
      :address(address) = record.value else continue
      if current.has(address) { continue }

      return Finding {
        place: record.place,
        problem: :stale_glue,
        cause: "the zone {child.apex} doesn't give {server} the address {address}",
        symptom: "Names in {child.apex} fail or show old records on some networks.",
        advice: "Give {server} the same addresses in both zones.",
      }
    }
  }

  none
}

fn disagreement_with_parent(supplied: Zones, child: Zone) -> Finding? {
  proved require supplied.has(child)

  claim if result is some(finding) { blame.is_placed(supplied, finding) }

  apex = child.apex
  if apex.depth() == 0 { return none }

  parent = try supplied.holder(apex.ancestor(apex.depth() - 1))
  if not parent.is_complete { return none }

  top = child.nodes[apex]
  :delegated(cut) = parent.find(apex) else return Finding {
    place: top.of_kind(:ns).first()?.place else Place { file: child.file, line: 1 },
    problem: :not_delegated,
    about: apex,
    cause: "{parent.apex} has no NS records that delegate {apex}",
    symptom: "Nothing in {apex} is found, unless the same servers hold both zones.",
    advice: "Copy this zone's NS records into {parent.apex}.",
  }

  // If the cut is higher up, the zone that should delegate this one wasn't supplied.
  if cut != apex or not child.is_complete or not top.has(:ns) { return none }
  if server_names(parent.nodes[cut]) == server_names(top) { return none }

  Finding {
    place: parent.nodes[cut].of_kind(:ns)[0].place,
    problem: :servers_differ,
    cause: "the zone {apex} lists other name servers than those that it's delegated to here",
    symptom: "Changes to {apex} show up for some people and not for others.",
    advice: "Give {apex} the same NS records in both zones.",
  }
}
