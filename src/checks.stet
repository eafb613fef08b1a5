// Runs every check on the supplied zones.
import ./delegations
import ./dots
import ./findings { Finding }
import ./layout
import ./records { Record }
import ./targets
import ./zones { Zones }

pub fn run_all(supplied: Zones) -> List<Finding> {
  var found = List<Finding>()
  for _, zone in supplied.by_apex {
    found.append(layout.check_zone(zone))
    found.append(delegations.check(supplied, zone))
    for name, node in zone.nodes {
      standing = supplied.standing(zone, name)
      found.append(layout.check_node(zone, name, node))
      for kind, set in node.sets {
        for record in set {
          if dots.check_owner(zone.apex, record) is some(finding) { found.push(finding) }
          if standing.serves(kind) { found.append(check_value(supplied, record)) }
        }
      }
    }
  }

  found
}

// A forgotten dot explains why the target is missing, so only that is reported.
fn check_value(supplied: Zones, record: Record) -> List<Finding> {
  forgotten = dots.check_value(supplied, record)
  if forgotten.is_empty() { targets.check(supplied, record) } else { forgotten }
}
