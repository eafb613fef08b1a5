// Finds names whose final dot was forgotten, so that the zone's name was added to them.
import ./findings { Finding, Problem }
import ./names { Mention, Name }
import ./records { Record }
import ./resolver
import ./targets
import ./zones { Zones }

pub fn check_owner(apex: Name, record: Record) -> Finding? {
  claim if result is some(finding) {
    finding.place == record.place
      and finding.problem == :missing_dot
      and record.owner.appended > 0
      and not record.is_indented
  }

  if record.is_indented or not record.owner.has_forgotten_dot(apex) { return none }

  meant = try record.owner.with_final_dot()
  Finding {
    place: record.place,
    problem: :missing_dot,
    cause: "{meant} has no final dot, so this record is for {record.owner.name}",
    symptom: "This {record.kind} record seems to be ignored: {meant} behaves as if it weren't there.",
    advice: "Write \"{meant}.\" with its final dot.",
  }
}

// Whether the name has no final dot, and its supplied zone has nothing at or below it.
pub spec fn is_unknown_relative(supplied: Zones, mention: Mention) -> Bool {
  mention.appended > 0 and supplied.holder(mention.name) is some(zone) and zone.lacks(mention.name)
}

// Whether the name only exists, or is only answered for, through records whose own names have
// forgotten dots.
fn rests_on_forgotten_dots(supplied: Zones, name: Name) -> Bool {
  zone = supplied.holder(name) else return false
  if zone.nodes.get(name) is some(node) { return node.rests_on_forgotten_dots }

  zone.find(name) is :wildcard(source) | :delegated(source) | :redirected(source)
    and zone.nodes[source].rests_on_forgotten_dots
}

// Whether the name has no final dot, and nothing that's known was meant for the longer one.
spec fn is_doubtful(supplied: Zones, mention: Mention) -> Bool {
  (mention.appended > 0 and rests_on_forgotten_dots(supplied, mention.name))
    or (is_unknown_relative(supplied, mention)
      and not resolver.is_out_of_reach(supplied, mention.name))
}

// A target's forgotten dot, and how it bears on what else is found of that target.
pub type Verdict =
  | at_fault(Finding)  // It explains whatever else is wrong.
  | masked(Finding)  // Other forgotten dots keep the target from failing, so the rest still holds.

pub fn check_target(supplied: Zones, record: Record) -> Verdict? {
  claim if result is some(:at_fault(finding) | :masked(finding)) {
    finding.place == record.place
      and finding.problem is :missing_dot | :likely_missing_dot
      and record.value is :target(target)
      and is_doubtful(supplied, target)
  }

  claim if result is some(:masked(finding)) { finding.problem == :likely_missing_dot }

  // Other forgotten dots never make an error of a target that can't be verified.
  claim if record.value is :target(target)
      and rests_on_forgotten_dots(supplied, target.name)
      and targets.end_of(supplied, record) is some(:unverified(_)) {
    result is not some(:at_fault(_))
  }

  claim if targets.cannot_work(supplied, record) and result is some(verdict) {
    verdict is :at_fault(finding) and finding.problem == :missing_dot
  }

  :target(mention) = record.value else return none
  doubt = try doubt_about(supplied, mention)
  if targets.is_dead_end(supplied, record) {
    return :at_fault(doubt.finding(record, :missing_dot, targets.symptom(record)))
  }

  // The longer name may work, so it's only an error if the name that was meant is known.
  problem: Problem = if doubt.is_supplied { :missing_dot } else { :likely_missing_dot }
  match doubt.cover {
    :nothing_known => :at_fault(doubt.finding(record, problem, targets.symptom(record)))
    :wildcard => :at_fault(doubt.finding(record, problem, targets.wildcard_symptom(record)))
    :forgotten_dots => :masked(doubt.masked_finding(record))
  }
}

// Ordinary lookups don't use an SOA record's two names, so a mistake in one is only a warning.
pub fn check_authority(supplied: Zones, record: Record) -> List<Finding> {
  claim every finding in result {
    finding.place == record.place and finding.problem == :likely_missing_dot
  }

  claim if not result.is_empty() {
    record.value is :authority(soa)
      and (is_doubtful(supplied, soa.server) or is_doubtful(supplied, soa.contact))
  }

  :authority(soa) = record.value else return []
  [soa.server, soa.contact].filter_map(mention => {
    symptom = "Updates or mail meant for the zone's administrator get lost."
    (try doubt_about(supplied, mention)).finding(record, :likely_missing_dot, symptom)
  })
}

// What answers for the longer name, though nothing was meant for it.
type Cover =
  | nothing_known  // It doesn't exist, unless a line that wasn't read defines it.
  | wildcard
  | forgotten_dots  // Records whose own names have forgotten dots.

data Doubt {
  meant: Name,
  is_supplied: Bool,  // The name that was meant is in a supplied zone.
  longer: Name,       // What a server takes it for.
  cover: Cover,
}

// A name is in doubt if it looks complete by itself, and nothing was set up for the longer one.
fn doubt_about(supplied: Zones, mention: Mention) -> Doubt? {
  claim if result is some(doubt) {
    is_doubtful(supplied, mention)
      and (doubt.cover == :forgotten_dots) == rests_on_forgotten_dots(supplied, mention.name)
  }

  meant = try mention.with_final_dot()
  is_supplied = supplied.holder(meant) is some(holder) and holder.apex.depth() > 0
  if not is_supplied and not meant.looks_complete() { return none }

  cover = try cover_of(supplied, mention)
  Doubt { meant, is_supplied, longer: mention.name, cover }
}

// Returns none if the longer name seems to be meant.
fn cover_of(supplied: Zones, mention: Mention) -> Cover? {
  if rests_on_forgotten_dots(supplied, mention.name) { return :forgotten_dots }

  match (try supplied.holder(mention.name)).find(mention.name) {
    :missing => :nothing_known
    :wildcard(source) if source.depth() <= mention.appended + 1 => :wildcard
    else => none
  }
}

fn Doubt.cause(self) -> Text { "{@meant} has no final dot, so it means {@longer}" }

fn Doubt.finding(self, record: Record, problem: Problem, symptom: Str) -> Finding {
  Finding {
    place: record.place,
    problem,
    target: record.target(),
    cause: @cause(),
    symptom,
    advice: "Write \"{@meant}.\" with its final dot, or add the longer name if it was meant.",
  }
}

fn Doubt.masked_finding(self, record: Record) -> Finding {
  Finding {
    place: record.place,
    problem: :likely_missing_dot,
    target: record.target(),
    cause: @cause(),
    symptom: "None yet. Once the other dots are added: {targets.symptom(record)}",
    advice: "Write \"{@meant}.\" with its final dot.",
  }
}
