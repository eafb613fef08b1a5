// Checks the sender lists (SPF records) of the supplied zones, and how they include each other.
import graph
import ./blame
import ./explain
import ./findings { Finding, Problem }
import ./names { Name }
import ./records { Place, Record }
import ./resolver { End, Question, Trace }
import ./spf { Lookup, SenderList }
import ./wildcards
import ./zones { Node, Zones }

// These limits come from RFC 7208, section 4.6.4.
const max_lookups = 10
const max_empty_lookups = 2
const max_mail_servers = 10

// The sender list of one name.
type Published {
  record: Record,
  list: SenderList = SenderList {},
  is_faulty: Bool = false,  // A receiver gives up on this list itself.
  includes: List<Include> = [],
  empty_lookups: Size = 0,  // Those of its own terms that find nothing.
}
  // Following an include always uses up a lookup, so counting them ends even in a loop.
  claim @includes.is_empty() or not @list.lookups.is_empty()

// An include or a redirect that leads to the list at this position.
data Include { written: Text, target: Name, position: Size }

// What a term finds at the name that answers it. Many terms may ask for the same one.
data Index {
  positions: Map<Name, Size>,  // Where each name's list is.
  crowded: Set<Name>,          // The names that have too many mail servers.
}

// Whether this is the line of a sender list that the world sees.
spec fn has_served_list(supplied: Zones, place: Place) -> Bool {
  any _, zone in supplied.by_apex {
    any name, node in zone.nodes { supplied.answers_from(zone, name) and has_list(node, place) }
  }
}

spec fn has_list(node: Node, place: Place) -> Bool {
  any record in node.of_kind(:txt) { record.place == place and blame.is_sender_list(record) }
}

spec fn are_about_served_lists(supplied: Zones, found: [Finding]) -> Bool {
  every finding in found {
    blame.is_about_senders(finding.problem) and has_served_list(supplied, finding.place)
  }
}

pub fn check(supplied: Zones) -> List<Finding> {
  // Only lists that are served get judged, and each finding is on the line of one.
  claim are_about_served_lists(supplied, result)
  claim every finding in result { blame.is_placed(supplied, finding) }

  var found = List<Finding>(), lists = List<Published>(), positions = Map<Name, Size>()
  for _, zone in supplied.by_apex {
    invariant are_about_served_lists(supplied, found)
    invariant every published in lists { has_served_list(supplied, published.record.place) }

    for name, node in zone.nodes {
      invariant are_about_served_lists(supplied, found)
      invariant every published in lists { has_served_list(supplied, published.record.place) }

      if node.has(:txt) and supplied.standing(zone, name) == :served {
        published = read_list(node, edit found) else continue
        positions[name] = lists.size
        lists.push(published)
      }
    }
  }

  index = Index { positions, crowded: crowded_names(supplied) }
  for edit published in lists { found.append(published.follow_lookups(supplied, index)) }
  for published in lists { found.append(published.caught_terms(supplied, index)) }
  check_includes(lists, edit found)

  found
}

fn list_text(record: Record) -> [u8]? {
  if record.value is :text(text, _) and spf.is_sender_list(text) { text } else { none }
}

fn read_list(node: Node, edit found: List<Finding>) -> Published? {
  proved require every record in node.of_kind(:txt) { record.kind == :txt }

  claim if result is some(published) { has_list(node, published.record.place) }
  claim every finding in found {
    (old found).has(finding)
      or (blame.is_about_senders(finding.problem) and has_list(node, finding.place))
  }

  first = try node.of_kind(:txt).first_where(record => list_text(record) is not none)
  var published = Published { record: first }
  for record in node.of_kind(:txt) {
    if list_text(record) is none or record.value == first.value { continue }

    published.is_faulty = true
    cause = "{record.owner.name} already has a sender list, on line {first.place.line}"
    found.push(fatal(record, :rival_sender_lists, cause, "Merge them into one record."))
  }

  published.list = spf.parse(try list_text(first)) catch e {
    cause = "{e.written} isn't valid in a sender list"
    advice = "Correct it. If the record has several strings, they're joined with no space between."
    found.push(fatal(first, :bad_sender_list, cause, advice))
    return Published { record: first, is_faulty: true }
  }

  found.append(doubts_about(first, published.list))

  published
}

fn doubts_about(record: Record, list: SenderList) -> List<Finding> {
  owner = record.owner.name
  var found = List<Finding>()
  for term in list.open_networks {
    cause = "the sender list of {owner} has {term}, which allows every server in the world"
    found.push(open_to_all(record, cause, "List only the networks that send its mail."))
  }

  if list.allows_everyone {
    cause = "the sender list of {owner} allows every server in the world"
    found.push(open_to_all(record, cause, "End the list with ~all or -all."))
  }

  for term in list.ignored {
    found.push(Finding {
      place: record.place,
      problem: :unused_sender_term,
      cause: uses(record, term, "receivers ignore it"),
      symptom: "Mail from the servers that it lists lands in spam or bounces.",
      advice: "Write \":\" in place of \"=\".",
    })
  }

  if list.first_unreachable is some(term) {
    found.push(Finding {
      place: record.place,
      problem: :unused_sender_term,
      cause: "{term} is never used, because \"all\" settles the matter first",
      symptom: "Mail from the servers that it lists lands in spam or bounces.",
      advice: "Make \"all\" the last term, and don't use it together with redirect.",
    })
  }

  found
}

// What comes of one term of a list.
type Outcome = fine | leads_to(Include) | empty(Finding) | reported(Finding)

// How the term's lookup ends. One with a macro, or `ptr`, depends on the message.
spec fn end_of(supplied: Zones, record: Record, lookup: Lookup) -> End? {
  question: Question = match lookup.mechanism {
    :include | :redirect => :txt
    :a => :address
    :exists => :a
    :mx => :mx
    :ptr => return none
  }

  match lookup.domain {
    :own => resolver.resolve(supplied, record.owner.name, question).end
    :named(name) => resolver.resolve(supplied, name, question).end
    :computed => none
  }
}

// Whether the term has a macro, or its lookup can't be finished from the supplied zones.
spec fn is_unverifiable(supplied: Zones, record: Record, lookup: Lookup) -> Bool {
  lookup.mechanism != :ptr
    and (lookup.domain is :computed or end_of(supplied, record, lookup) is some(:unverified(_)))
}

spec fn is_empty(supplied: Zones, record: Record, lookup: Lookup) -> Bool {
  lookup.mechanism is :a | :mx | :exists
    and end_of(supplied, record, lookup) is some(:no_such_name | :no_such_records(_))
}

fn Published.follow_lookups(edit self, supplied: Zones, index: Index) -> List<Finding> {
  // A term that leads outside the supplied zones is reported as unverified.
  claim if @list.lookups.any(lookup => is_unverifiable(supplied, @record, lookup)) {
    result.any(finding => finding.problem == :unverified_target)
  }

  // It takes some other term to get an error, to break the list, or to lead to a broken one.
  spec others =
    (old @list).lookups.count(lookup => not is_unverifiable(supplied, old @record, lookup))
  claim result.count(finding => finding.problem != :unverified_target) + @includes.size
    <= others + old @includes.size
  claim @is_faulty == (old @is_faulty or result.any(finding => finding.problem.severity == :error))

  // Just the terms that end at a missing name or record are empty, so no unverified one is.
  claim @empty_lookups
    == old @empty_lookups + @list.lookups.count(lookup => is_empty(supplied, @record, lookup))

  claim @record == old @record and @list == old @list
  claim every finding in result { is_about_term(finding, @record) }

  var found = List<Finding>()
  for at, lookup in @list.lookups {
    invariant found.count(finding => finding.problem != :unverified_target) + @includes.size
      <= @list.lookups[..at].count(each => not is_unverifiable(supplied, @record, each))
        + old @includes.size

    match follow(supplied, index, @record, lookup) {
      :fine => {}
      :leads_to(include) => @includes.push(include)
      :empty(finding) => {
        @empty_lookups += 1
        found.push(finding)
      }
      :reported(finding) => {
        if finding.problem.severity == :error { @is_faulty = true }
        found.push(finding)
      }
    }
  }

  found
}

spec fn is_about_term(finding: Finding, record: Record) -> Bool {
  finding.place == record.place
    and finding.problem is :unverified_target | :unused_sender_term | :missing_sender_list
      | :too_many_lookups
}

fn follow(supplied: Zones, index: Index, record: Record, lookup: Lookup) -> Outcome {
  claim if is_unverifiable(supplied, record, lookup) {
    result is :reported(finding) and finding.problem == :unverified_target
  }

  claim (result is :empty(_)) == is_empty(supplied, record, lookup)
  claim if result is :empty(finding) { finding.problem == :unused_sender_term }
  claim if result is :empty(finding) | :reported(finding) { is_about_term(finding, record) }

  if lookup.mechanism == :ptr { return :fine }  // This one starts from the sender's address.

  target = match lookup.domain {
    :own => record.owner.name
    :named(name) => name
    :computed => return :reported(
      unverified(record, lookup, "the name that it looks up depends on the message")
    )
  }

  question = question_for(lookup.mechanism)
  trace = resolver.resolve(supplied, target, question)
  ending = explain.ending(trace, question)
  if trace.end is :unverified(_) {
    :reported(unverified(record, lookup, ending))
  } else if question != :txt {
    match trace.end {
      :answered(source) if question == :mx and index.crowded.has(source) =>
        :reported(too_many_servers(record, lookup, target, trace.name))
      :answered(_) => :fine
      :no_such_name | :no_such_records(_) => :empty(matches_nothing(record, lookup, target, ending))
      else => :reported(matches_nothing(record, lookup, target, ending))
    }
  } else if trace.end is :answered(source) and index.positions.get(source) is some(position) {
    :leads_to(Include { written: lookup.written, target, position })
  } else if trace.end is :answered(_) and may_have_unread_text(supplied, trace) {
    :reported(unverified(record, lookup, "its list may be on a line that wasn't read"))
  } else {
    reason = if trace.end is :answered(_) { "{trace.name} has no sender list" } else { ending }
    advice = "Publish a sender list at {target}, or correct or remove the term."
    cause = uses(record, lookup.written, reason)
    :reported(fatal(record, :missing_sender_list, cause, advice, target))
  }
}

// Finds terms that only seem to work, because a wildcard answers for a name that doesn't exist.
fn Published.caught_terms(self, supplied: Zones, index: Index) -> List<Finding> {
  claim every finding in result {
    finding.place == @record.place and finding.problem == :wildcard_target
  }

  @list.lookups.filter_map(lookup => {
    :named(name) = lookup.domain else return none
    star = try wildcards.source_for(supplied, name)
    if lookup.mechanism == :ptr { return none }

    // A wildcard with too many mail servers still answers for a name that may be mistyped.
    outcome = follow(supplied, index, @record, lookup)
    if outcome is :empty(other) | :reported(other) and other.problem != :too_many_lookups {
      return none
    }

    Finding {
      place: @record.place,
      problem: :wildcard_target,
      target: name,
      cause: uses(@record, lookup.written, "{name} doesn't exist, so {star} answers for it"),
      symptom: "Mail from the servers that this was meant to allow may land in spam or bounce.",
      advice: "Check the spelling. If it's right, give {name} records of its own.",
    }
  })
}

table question_for(mechanism: spf.Mechanism) -> Question {
  :include or :redirect => :txt
  :a                    => :address
  :exists               => :a
  :mx                   => :mx
  :ptr                  => :ptr
}

fn crowded_names(supplied: Zones) -> Set<Name> {
  var crowded = Set<Name>()
  for _, zone in supplied.by_apex {
    for name, node in zone.nodes {
      if has_too_many_servers(node.of_kind(:mx)) and supplied.standing(zone, name) == :served {
        _ = crowded.add(name)
      }
    }
  }

  crowded
}

fn has_too_many_servers(set: [Record]) -> Bool {
  if set.size <= max_mail_servers { return false }

  var servers = Set<Name>()
  for record in set {
    if record.real_target() is some(server) { _ = servers.add(server) }
  }

  servers.size > max_mail_servers
}

fn may_have_unread_text(supplied: Zones, trace: Trace) -> Bool {
  zone = supplied.holder(trace.name) else panic("a supplied zone answered")
  node = trace.node(supplied) else panic("the trace ended at a node")
  not zone.is_complete
    or node.has(:unknown)
    or node.of_kind(:txt).any(record => record.value == :unread)
}

fn check_includes(lists: [Published], edit found: List<Finding>) {
  claim every finding in found {
    (old found).has(finding)
      or (finding.problem is :sender_list_loop | :includes_broken_list | :too_many_lookups
          | :too_many_empty_lookups
        and any published in lists { finding.place == published.record.place })
  }

  includes = graph.Graph.of(lists, (edges, published) => {
    for include in published.includes { edges.add(include.position) }
  })

  loops = includes.cycles()
  is_faulty = List.filled_by(lists.size, at => lists[at].is_faulty or loops[at] is not none)
  leads_to_fault = includes.ancestors(is_faulty)

  for at, published in lists {
    record = published.record
    for include in published.includes {
      other = lists[include.position].record.owner.name
      if loops[at] is not none and loops[at] == loops[include.position] {
        cause = uses(record, include.written, "that leads back to {record.owner.name}")
        advice = "Remove one of the terms in the loop."
        found.push(fatal(record, :sender_list_loop, cause, advice, include.target))
      } else if leads_to_fault[include.position] {
        cause = uses(record, include.written, "the list of {other} is broken")
        found.push(
          fatal(record, :includes_broken_list, cause, "Mend that list first.", include.target)
        )
      }
    }

    if not leads_to_fault[at] and check_limits(lists, at) is some(finding) { found.push(finding) }
  }
}

fn check_limits(lists: [Published], at: Size) -> Finding? {
  record = lists[at].record
  owner = record.owner.name
  tally = count_lookups(lists, at, Tally { left: max_lookups, empty: 0 }) else {
    cause = "the sender list of {owner} needs more than {max_lookups} DNS lookups"
    advice = "Remove includes that aren't needed, or list addresses with ip4: and ip6:."
    return fatal(record, :too_many_lookups, cause, advice)
  }

  if tally.empty <= max_empty_lookups { return none }

  cause = "the sender list of {owner} makes more than {max_empty_lookups} lookups that find nothing"
  fatal(record, :too_many_empty_lookups, cause, "Correct or remove the terms that find nothing.")
}

// How many more lookups a receiver will make, and how many have found nothing so far.
data Tally { left: Size, empty: Size }

// Adds the list and those that it includes, or returns none if they need more lookups than are
// left. A list that's outside the supplied zones counts as needing none of its own.
fn count_lookups(lists: [Published], at: Size, before: Tally) -> Tally? {
  decreases before.left
  claim if result is some(after) { after.left <= before.left }

  var tally = Tally {
    left: try Size.of(before.left - lists[at].list.lookups.size),
    empty: before.empty + lists[at].empty_lookups,
  }

  for include in lists[at].includes { tally = try count_lookups(lists, include.position, tally) }
  tally
}

fn uses(record: Record, term: Str, trouble: Str) -> Text {
  "the sender list of {record.owner.name} has {term}, but {trouble}"
}

// A finding about something that makes receivers give up on the list.
fn fatal(
  record: Record,
  problem: Problem,
  cause: Str,
  advice: Str,
  target: Name? = none,
) -> Finding {
  symptom = "Mail from {record.owner.name} fails its SPF check, and lands in spam or bounces."
  Finding { place: record.place, problem, target, cause, symptom, advice }
}

fn open_to_all(record: Record, cause: Str, advice: Str) -> Finding {
  symptom =
    "Spammers can send mail as {record.owner.name}, and its real mail comes to be distrusted."
  Finding { place: record.place, problem: :anyone_may_send, cause, symptom, advice }
}

fn too_many_servers(record: Record, lookup: Lookup, target: Name, name: Name) -> Finding {
  cause = uses(record, lookup.written, "{name} has more than {max_mail_servers} mail servers")
  fatal(record, :too_many_lookups, cause, "List their addresses with ip4: and ip6:.", target)
}

fn matches_nothing(record: Record, lookup: Lookup, target: Name, ending: Str) -> Finding {
  Finding {
    place: record.place,
    problem: :unused_sender_term,
    target,
    cause: uses(record, lookup.written, ending),
    symptom: "Mail from the server that this was meant to allow lands in spam or bounces.",
    advice: "Add the missing record, or correct or remove the term.",
  }
}

fn unverified(record: Record, lookup: Lookup, reason: Str) -> Finding {
  Finding {
    place: record.place,
    problem: :unverified_target,
    cause: uses(record, lookup.written, reason),
    symptom: "None if it works. If it doesn't: Mail from {record.owner.name} may land in spam.",
    advice: "Test this sender list against live DNS.",
  }
}
