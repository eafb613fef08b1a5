// Says what has to be found of one record, with a function for each rule. `found` is all that
// `check_record` finds of it, and the numbers are those in NOTES.md. Only claims use this module.
import ./blame
import ./dots
import ./findings { Finding, Problem }
import ./records { Record }
import ./resolver
import ./targets
import ./zones { Zones }

// Rule 3: a target outside the supplied zones is reported as unverified, and never as broken.
pub spec fn outside_is_unverified(supplied: Zones, record: Record, found: [Finding]) -> Bool {
  if record.value is :target(target) and supplied.is_outside(target.name) {
    not has_error(found)
      and (target.name.depth() == 0
        or found.any(finding => finding.problem.severity == :unverified))
  }
}

// Rule 3: so is one in a delegated zone that wasn't supplied, or whose aliases lead to such a name.
pub spec fn unfinished_lookup_is_unverified(
  supplied: Zones,
  record: Record,
  found: [Finding],
) -> Bool {
  if has_unverifiable_target(supplied, record) {
    not has_error(found) and reports(found, :unverified_target)
  }
}

// A target that can't work is an error, whatever else is said of it.
pub spec fn broken_target_is_an_error(supplied: Zones, record: Record, found: [Finding]) -> Bool {
  if targets.cannot_work(supplied, record) { has_error(found) }
}

// A wildcard never makes a target that doesn't exist pass in silence.
pub spec fn wildcard_is_never_silent(supplied: Zones, record: Record, found: [Finding]) -> Bool {
  if record.value is :target(target)
      and supplied.holder(target.name) is some(zone)
      and zone.find(target.name) is :wildcard(_) {
    found.size > 0
  }
}

// Rule 4: a loop is reported, and nothing else is called one.
pub spec fn only_a_loop_is_called_one(supplied: Zones, record: Record, found: [Finding]) -> Bool {
  reports(found, :alias_loop) == (targets.end_of(supplied, record) is some(:circular))
}

// Rules 3 and 4: a lookup that never ends, or can't be finished, is reported as that.
pub spec fn has_what_is_owed(supplied: Zones, record: Record, found: [Finding]) -> Bool {
  if owed(supplied, record) is some(problem) { reports(found, problem) }
}

// Rule 5: each finding is on the record's line, and is true of the record and its target's lookup.
pub spec fn blames_fairly(supplied: Zones, record: Record, found: [Finding]) -> Bool {
  every finding in found {
    blame.points_to(finding, record)
      and blame.fits_lookup(supplied, record, finding.problem)
      and finding.problem != :hidden_record
  }
}

// What has to be reported of a record that's served. By the claims of `resolve_host`, this covers a
// loop that only IPv4 or only IPv6 meets.
pub spec fn owed(supplied: Zones, record: Record) -> Problem? {
  opaque

  end = try targets.end_of(supplied, record)
  if end is :circular { return :alias_loop }
  if end.is_endless() { return :endless_aliases }
  if has_unverifiable_target(supplied, record) { :unverified_target } else { none }
}

// Whether the target's lookup can't be finished. That leaves out faults of the supplied files: a
// dot that was forgotten, so that the name doesn't exist, DNAME records that loop, and aliases that
// loop for one family while the other's address wasn't read.
pub spec fn has_unverifiable_target(supplied: Zones, record: Record) -> Bool {
  :target(target) = record.value else return false
  if not targets.is_followed(record) { return false }
  if resolver.is_out_of_reach(supplied, target.name) { return true }

  resolver.resolve_host(supplied, target.name).end is :unverified(_)
    and not dots.is_unknown_relative(supplied, target)
    and not (record.kind == :dname and targets.end_below(supplied, target.name).is_endless())
}

pub spec fn has_error(found: [Finding]) -> Bool {
  found.any(finding => finding.problem.severity == :error)
}

spec fn reports(found: [Finding], problem: Problem) -> Bool {
  found.any(finding => finding.problem == problem)
}
