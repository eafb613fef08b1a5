// Finds names whose final dot was forgotten, so that the zone's name was added to them.
import ./findings { Finding, Problem }
import ./names { Mention, Name }
import ./records { Record }
import ./resolver
import ./targets
import ./zones { Zones }

pub fn check_owner(apex: Name, record: Record) -> Finding? {
  claim if result is some(finding) {
    finding.place == record.place
      and finding.problem == :missing_dot
      and record.owner.appended > 0
      and not record.is_indented
  }

  if record.is_indented or not record.owner.has_forgotten_dot(apex) { return none }

  meant = try record.owner.with_final_dot()
  Finding {
    place: record.place,
    problem: :missing_dot,
    cause: "{meant} has no final dot, so this record is for {record.owner.name}",
    symptom: "This {record.kind} record seems to be ignored: {meant} behaves as if it weren't there.",
    advice: "Write \"{meant}.\" with its final dot.",
  }
}

// Whether the name has no final dot, and its supplied zone has nothing at or below it.
pub spec fn is_unknown_relative(supplied: Zones, mention: Mention) -> Bool {
  mention.appended > 0 and supplied.holder(mention.name) is some(zone) and zone.lacks(mention.name)
}

// Whether the name only exists, or is only answered for, through records whose own names have
// forgotten dots.
pub fn rests_on_forgotten_dots(supplied: Zones, name: Name) -> Bool {
  zone = supplied.holder(name) else return false
  if zone.nodes.get(name) is some(node) { return node.rests_on_forgotten_dots }

  zone.find(name) is :wildcard(source) | :delegated(source) | :redirected(source)
    and zone.nodes[source].rests_on_forgotten_dots
}

// Whether the name has no final dot, and nothing that's known was meant for the longer one.
spec fn is_doubtful(supplied: Zones, mention: Mention) -> Bool {
  (mention.appended > 0 and rests_on_forgotten_dots(supplied, mention.name))
    or (is_unknown_relative(supplied, mention)
      and not resolver.is_out_of_reach(supplied, mention.name))
}

pub fn check_value(supplied: Zones, record: Record) -> List<Finding> {
  claim every finding in result {
    finding.place == record.place and finding.problem is :missing_dot | :likely_missing_dot
  }

  claim if not result.is_empty() {
    match record.value {
      :target(target) => is_doubtful(supplied, target)
      :authority(soa) => is_doubtful(supplied, soa.server) or is_doubtful(supplied, soa.contact)
      else => false
    }
  }

  // Other forgotten dots never make an error of a target that can't be verified.
  claim if record.value is :target(target)
      and rests_on_forgotten_dots(supplied, target.name)
      and targets.end_of(supplied, record) is some(:unverified(_)) {
    every finding in result { finding.problem == :likely_missing_dot }
  }

  claim if targets.cannot_work(supplied, record) {
    every finding in result { finding.problem == :missing_dot }
  }

  match record.value {
    :target(mention) => {
      doubt = doubt_about(supplied, mention) else return []
      if targets.is_dead_end(supplied, record) {
        return [finding(record, mention, doubt, :missing_dot, targets.symptom(record))]
      }

      if rests_on_forgotten_dots(supplied, mention.name) {
        symptom = "None yet. Once the other dots are added: {targets.symptom(record)}"
        advice = "Write \"{doubt.meant}.\" with its final dot."
        return [Finding { ..finding(record, mention, doubt, :likely_missing_dot, symptom), advice }]
      }

      // A wildcard or an unread line may answer for the longer name.
      problem: Problem = if doubt.is_supplied { :missing_dot } else { :likely_missing_dot }
      symptom = if doubt.is_caught_by_wildcard {
        targets.wildcard_symptom(record)
      } else {
        targets.symptom(record)
      }

      [finding(record, mention, doubt, problem, symptom)]
    }
    // Ordinary lookups don't use these two names, so a mistake in one is only a warning.
    :authority(soa) => [soa.server, soa.contact].filter_map(mention => {
      symptom = "Updates or mail meant for the zone's administrator get lost."
      finding(record, mention, try doubt_about(supplied, mention), :likely_missing_dot, symptom)
    })
    else => []
  }
}

// `is_supplied` says that the name that was meant is in a supplied zone.
data Doubt { meant: Name, is_supplied: Bool, is_caught_by_wildcard: Bool }

// A name is in doubt if it looks complete by itself, and nothing was set up for the longer one.
fn doubt_about(supplied: Zones, mention: Mention) -> Doubt? {
  claim if result is not none { is_doubtful(supplied, mention) }

  meant = try mention.with_final_dot()
  is_supplied = supplied.holder(meant) is some(holder) and holder.apex.depth() > 0
  if not is_supplied and not meant.looks_complete() { return none }

  if rests_on_forgotten_dots(supplied, mention.name) {
    return Doubt { meant, is_supplied, is_caught_by_wildcard: false }
  }

  zone = try supplied.holder(mention.name)
  is_caught_by_wildcard = match zone.find(mention.name) {
    :missing => false
    :wildcard(source) if source.depth() <= mention.appended + 1 => true
    else => return none
  }

  Doubt { meant, is_supplied, is_caught_by_wildcard }
}

fn finding(
  record: Record,
  mention: Mention,
  doubt: Doubt,
  problem: Problem,
  symptom: Str,
) -> Finding {
  Finding {
    place: record.place,
    problem,
    target: record.target(),
    cause: "{doubt.meant} has no final dot, so it means {mention.name}",
    symptom,
    advice: "Write \"{doubt.meant}.\" with its final dot, or add the longer name if it was meant.",
  }
}
