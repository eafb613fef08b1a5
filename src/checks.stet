// Runs every check on the supplied zones.
import ./findings { Finding }
import ./targets
import ./zones { Zones }

pub fn run_all(supplied: Zones) -> List<Finding> {
  var found = List<Finding>()
  for _, zone in supplied.by_apex {
    for name, node in zone.nodes {
      standing = supplied.standing(zone, name)
      for kind, set in node.sets {
        if not standing.serves(kind) { continue }

        for record in set { found.append(targets.check(supplied, record)) }
      }
    }
  }

  found
}
