// Finds the names whose answers differ between two versions of the supplied zones.
import ./answers { Difference }
import ./names { Name }
import ./resolver { Question }
import ./zones { Node, Zones }

pub data Change { name: Name, question: Question, difference: Difference }

// Whether the name exists on this side, and isn't just the hashed name of an NSEC3 record there.
spec fn is_compared(supplied: Zones, name: Name) -> Bool {
  any _, zone in supplied.by_apex {
    zone.nodes.get(name) is some(node)
      and (not has_nsec3(supplied, name)
        or any kind, _ in node.sets { kind is not (:nsec3 | :rrsig) })
  }
}

spec fn has_nsec3(supplied: Zones, name: Name) -> Bool {
  any _, zone in supplied.by_apex { zone.nodes.get(name) is some(node) and node.sets.has(:nsec3) }
}

// Whether the list tells of each difference for this name. Unverified ones may share a change.
spec fn covers(before: Zones, after: Zones, name: Name, found: [Change]) -> Bool {
  opaque

  every question in questions_for(before, after, name) {
    tells_of(before, after, name, question, found)
  }
}

spec fn tells_of(
  before: Zones,
  after: Zones,
  name: Name,
  question: Question,
  found: [Change],
) -> Bool {
  had = answers.look_up(before, name, question)
  difference = answers.difference(had, answers.look_up(after, name, question)) else return true
  any change in found {
    change.name == name
      and (difference == :unverified
        or (change.question == question and change.difference == difference))
  }
}

proof fn still_covers(before: Zones, after: Zones, name: Name, found: [Change], more: [Change]) {
  require covers(before, after, name, found) and every change in found { more.has(change) }

  claim covers(before, after, name, more)
}

// Whether the answers do differ in this way, or the change is the loss of an unverified one.
spec fn is_real(before: Zones, after: Zones, change: Change) -> Bool {
  had = answers.look_up(before, change.name, change.question)
  has = answers.look_up(after, change.name, change.question)
  answers.difference(had, has) == change.difference
    or (change.difference == :lost and had is :outside(_) | :delegated(_, _) and has is :nothing)
}

// A lookup that now leaves the supplied zones, or meets an unread line, is never called lost.
spec fn is_fair(after: Zones, change: Change) -> Bool {
  end = resolver.resolve(after, change.name, change.question).end
  if change.difference == :lost { end is not (:answered(_) | :unverified(_)) }
}

// The changes go by name as text, and then in the order that the name's questions are asked.
pub fn find(before: Zones, after: Zones) -> List<Change> {
  claim terminates

  // No name of either side is passed over but the hashed ones, and nothing is made up.
  claim every name: Name {
    if is_compared(before, name) or is_compared(after, name) { covers(before, after, name, result) }
  }

  claim every change in result {
    is_compared(before, change.name) or is_compared(after, change.name)
  }

  claim every change in result { is_real(before, after, change) }

  claim every change in result { is_fair(after, change) }

  var compared = Set<Name>(), found = List<Change>()
  add_names(before, edit compared)
  add_names(after, edit compared)
  for name in compared {
    invariant every change in found { is_real(before, after, change) }
    invariant every change in found { is_fair(after, change) }
    invariant every change in found { compared.has(change.name) }
    invariant every done in compared { _rest.has(done) or covers(before, after, done, found) }

    found.append(compare_name(before, after, name))
  }

  spec unsorted = found
  sorted = found.sorted_by(change => "{change.name}")
  prove every change in unsorted { sorted.has(change) }
  prove every name in compared { covers(before, after, name, sorted) } by {
    still_covers(before, after, name, unsorted, sorted)
  }

  sorted
}

// Leaves out the hashed names of NSEC3 records, since nobody looks them up. `Node.is_hashed` can't
// tell which those are, because it sees one zone, and a name's records in every supplied zone
// count. Its NSEC3 record may be in one zone, while another has just a signature or a name below
// it.
fn add_names(supplied: Zones, edit compared: Set<Name>) {
  claim every name in old compared { compared.has(name) }
  claim every name: Name {
    if is_compared(supplied, name) { compared.has(name) }
  }

  claim every name in compared { (old compared).has(name) or is_compared(supplied, name) }

  owners = nsec3_owners(supplied)
  for _, zone in supplied.by_apex {
    for name, node in zone.nodes {
      is_hashed = owners.has(name) and node.could_be_hashed()
      if not is_hashed { _ = compared.add(name) }
    }
  }
}

fn nsec3_owners(supplied: Zones) -> Set<Name> {
  claim every name: Name { result.has(name) == has_nsec3(supplied, name) }

  var owners = Set<Name>()
  for _, zone in supplied.by_apex {
    for name, node in zone.nodes {
      if node.has(:nsec3) { _ = owners.add(name) }
    }
  }

  owners
}

fn compare_name(before: Zones, after: Zones, name: Name) -> List<Change> {
  claim covers(before, after, name, result)
  claim every change in result { change.name == name }
  claim every change in result { is_real(before, after, change) and is_fair(after, change) }

  var found = List<Change>(), has_unverified = false
  asked = questions_for(before, after, name)
  for at, question in asked {
    invariant every change in found { change.name == name and is_real(before, after, change) }
    invariant if has_unverified { found.size > 0 }
    invariant every done in asked[..at] { tells_of(before, after, name, done, found) }

    had = answers.look_up(before, name, question)
    difference = answers.difference(had, answers.look_up(after, name, question)) else continue
    if difference != :unverified {
      found.push(Change { name, question, difference })
    } else if not has_unverified {
      // A name's unverified questions share one finding.
      has_unverified = true
      is_lost = had is :outside(_) | :delegated(_, _) and is_gone(after, name, question, asked)
      found.push(Change { name, question, difference: if is_lost { :lost } else { :unverified } })
    }
  }

  found
}

const other_questions: List<Question> = [:mx, :txt, :srv, :ns, :ptr]

fn questions_for(before: Zones, after: Zones, name: Name) -> List<Question> {
  if name.is_reverse() { return [:ptr, :txt, :srv, :ns] }
  if name.is_for_a_service() { return [:txt, :srv, :ns, :ptr] }

  addresses: List<Question> = if needs_each_family(before, after, name) {
    resolver.families
  } else {
    [:address]
  }

  if not points_at_top(before, name) and not points_at_top(after, name) {
    return addresses + other_questions
  }

  // Such a name is there for the website, and only gets the top's other records by the way.
  addresses + other_questions.filter(question => {
    has_own(before, name, question) or has_own(after, name, question)
  })
}

// Whether one lookup for both IPv4 and IPv6 could miss what happens to one of them.
fn needs_each_family(before: Zones, after: Zones, name: Name) -> Bool {
  (had, has) = (resolver.resolve(before, name, :address), resolver.resolve(after, name, :address))
  if had.misses_a_family(before) or has.misses_a_family(after) { return true }

  // Two answers that both depend on unread lines aren't compared, but one family's may be known.
  had.meets_unread_address(before)
    and has.meets_unread_address(after)
    and resolver.families.any(family => is_known_to_differ(before, after, name, family))
}

fn is_known_to_differ(before: Zones, after: Zones, name: Name, question: Question) -> Bool {
  had = answers.look_up(before, name, question)
  answers.difference(had, answers.look_up(after, name, question))
    is some(:lost | :gained | :changed)
}

fn own_node(supplied: Zones, name: Name) -> read Node? {
  from supplied

  (try supplied.holder(name)).nodes.get(name)
}

fn points_at_top(supplied: Zones, name: Name) -> Bool {
  own_node(supplied, name) is some(node)
    and node.of_kind(:cname).first() is some(alias)
    and alias.target() is some(target)
    and supplied.by_apex.has(target)
}

fn has_own(supplied: Zones, name: Name, question: Question) -> Bool {
  own_node(supplied, name) is some(node)
    and node.sets.any((kind, _) => resolver.is_answer(question, kind))
}

// Whether a name whose lookup for `question` used to leave the supplied zones has stopped working.
fn is_gone(after: Zones, name: Name, question: Question, asked: [Question]) -> Bool {
  // A name that gave an address is gone once it has none, whatever other records it has.
  if question.is_address() {
    return answers_none_of(after, name, asked.filter(each => each.is_address()))
  }

  // Any other name may be there for any of its records.
  answers_none_of(after, name, asked)
}

fn answers_none_of(supplied: Zones, name: Name, questions: [Question]) -> Bool {
  questions.all(question => answers.look_up(supplied, name, question) == :nothing)
}
