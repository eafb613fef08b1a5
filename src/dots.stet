// Finds names whose final dot was forgotten, so that the zone's name was added to them.
import ./findings { Finding, Problem }
import ./names { Mention, Name }
import ./records { Record }
import ./resolver
import ./targets
import ./zones { Zones }

pub fn check_owner(apex: Name, record: Record) -> Finding? {
  claim if result is some(finding) {
    finding.place == record.place and finding.problem == :missing_dot and record.owner.appended > 0
  }

  meant = try record.owner.with_final_dot()
  if apex.depth() == 0 or not meant.is_within(apex) { return none }

  Finding {
    place: record.place,
    problem: :missing_dot,
    cause: "{meant} has no final dot, so this record is for {record.owner.name}",
    symptom: "This {record.kind} record seems to be ignored: {meant} behaves as if it weren't there.",
    advice: "Write \"{meant}.\" with its final dot.",
  }
}

// Whether the name has no final dot, and its supplied zone has nothing at or below it.
pub spec fn is_unknown_relative(supplied: Zones, mention: Mention) -> Bool {
  mention.appended > 0 and supplied.holder(mention.name) is some(zone) and zone.lacks(mention.name)
}

pub fn check_value(supplied: Zones, record: Record) -> List<Finding> {
  claim every finding in result {
    finding.place == record.place and finding.problem is :missing_dot | :likely_missing_dot
  }

  claim if not result.is_empty() {
    match record.value {
      :target(target) => is_unknown_relative(supplied, target)
        and not resolver.is_out_of_reach(supplied, target.name)
      :authority(soa) =>
        is_unknown_relative(supplied, soa.server) or is_unknown_relative(supplied, soa.contact)
      else => false
    }
  }

  claim if targets.cannot_work(supplied, record) {
    every finding in result { finding.problem == :missing_dot }
  }

  match record.value {
    :target(mention) => {
      doubt = doubt_about(supplied, mention) else return []
      if targets.is_dead_end(supplied, record) {
        return [finding(record, mention, doubt, :missing_dot, targets.symptom(record))]
      }

      // A wildcard or an unread line may answer for the longer name.
      problem: Problem = if doubt.is_supplied { :missing_dot } else { :likely_missing_dot }
      symptom = if doubt.is_caught_by_wildcard {
        targets.wildcard_symptom(record)
      } else {
        targets.symptom(record)
      }

      [finding(record, mention, doubt, problem, symptom)]
    }
    // Ordinary lookups don't use these two names, so a mistake in one is only a warning.
    :authority(soa) => [soa.server, soa.contact].filter_map(mention => {
      symptom = "Updates or mail meant for the zone's administrator get lost."
      finding(record, mention, try doubt_about(supplied, mention), :likely_missing_dot, symptom)
    })
    else => []
  }
}

// `is_supplied` says that the name that was meant is in a supplied zone.
data Doubt { meant: Name, is_supplied: Bool, is_caught_by_wildcard: Bool }

// A name is in doubt if it looks complete by itself, and nothing was set up for the longer one.
fn doubt_about(supplied: Zones, mention: Mention) -> Doubt? {
  claim if result is not none {
    is_unknown_relative(supplied, mention) and not resolver.is_out_of_reach(supplied, mention.name)
  }

  meant = try mention.with_final_dot()
  is_supplied = supplied.holder(meant) is some(holder) and holder.apex.depth() > 0
  if not is_supplied and not meant.looks_complete() { return none }

  zone = try supplied.holder(mention.name)
  is_caught_by_wildcard = match zone.find(mention.name) {
    :missing => false
    :wildcard(source) if source.depth() <= mention.appended + 1 => true
    else => return none
  }

  Doubt { meant, is_supplied, is_caught_by_wildcard }
}

fn finding(
  record: Record,
  mention: Mention,
  doubt: Doubt,
  problem: Problem,
  symptom: Str,
) -> Finding {
  Finding {
    place: record.place,
    problem,
    target: record.target(),
    cause: "{doubt.meant} has no final dot, so it means {mention.name}",
    symptom,
    advice: "Write \"{doubt.meant}.\" with its final dot, or add the longer name if it was meant.",
  }
}
