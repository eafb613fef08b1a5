// Finds the errors and warnings of `check` that a change to a zone brings with it.
import ./checks
import ./findings { Finding, Problem }
import ./names { Name }
import ./records { Place }
import ./versions { new_file, old_file }
import ./zones { Zones }

// `from_reading` is what was found as the files were read, on either side.
pub fn find(before: Zones, after: Zones, from_reading: [Finding]) -> List<Finding> {
  had = errors_and_warnings(before, from_reading.filter(finding => finding.place.file != new_file))
  has = errors_and_warnings(after, from_reading.filter(finding => finding.place.file != old_file))
  (old_owners, new_owners) = (owners_of(before, had), owners_of(after, has))
  var known = Set<Identity>()
  for finding in had {
    identity = identify(finding, old_owners)

    // A finding with no target isn't new if OLD has it with any target.
    if identity.target is not none { _ = known.add(Identity { ..identity, target: none }) }
    _ = known.add(identity)
  }

  has.filter(finding => not known.has(identify(finding, new_owners)))
}

fn errors_and_warnings(supplied: Zones, take from_reading: List<Finding>) -> List<Finding> {
  var found = from_reading + checks.run_all(supplied)
  found.retain(finding => finding.problem.severity != :unverified)
  found
}

// What makes a finding the same one on both sides, wherever its line has moved to.
data Identity { problem: Problem, subject: Subject, target: Name? }

// A line that has no name can only be recognized by what's said of it.
type Subject = name(Name) | words(Text)

fn identify(finding: Finding, owners: Map<Place, Name>) -> Identity {
  Identity {
    problem: finding.problem,
    subject: subject_of(finding, owners),
    target: finding.target,
  }
}

fn subject_of(finding: Finding, owners: Map<Place, Name>) -> Subject {
  if finding.about is some(name) { return :name(name) }
  if owners.get(finding.place) is some(name) { return :name(name) }

  :words(finding.cause.lower_ascii())
}

// The name of the record on each finding's line, if there's one.
fn owners_of(supplied: Zones, found: [Finding]) -> Map<Place, Name> {
  places = Set.of(found.map(finding => finding.place))
  var owners = Map<Place, Name>()
  for _, zone in supplied.by_apex {
    for record in zone.strays { owners[record.place] = record.owner.name }
    for name, node in zone.nodes {
      for _, set in node.sets {
        for record in set {
          if places.has(record.place) { owners[record.place] = name }
        }
      }
    }
  }

  owners
}
