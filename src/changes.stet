// Finds the names whose answers differ between two versions of the supplied zones.
import ./answers { Difference }
import ./names { Name }
import ./resolver { Question }
import ./zones { Node, Zones }

pub data Change { name: Name, question: Question, difference: Difference }

// The changes go by name as text, and then by question.
pub fn find(before: Zones, after: Zones) -> List<Change> {
  var existing = Set<Name>(), found = List<Change>()
  add_names(before, edit existing)
  add_names(after, edit existing)
  for name in existing { found.append(compare_name(before, after, name)) }

  found.sorted_by(change => "{change.name}")
}

fn add_names(supplied: Zones, edit existing: Set<Name>) {
  for _, zone in supplied.by_apex {
    for name, _ in zone.nodes { _ = existing.add(name) }
  }
}

fn compare_name(before: Zones, after: Zones, name: Name) -> List<Change> {
  var found = List<Change>(), has_unverified = false
  asked = questions_for(before, after, name)
  for question in asked {
    had = answers.look_up(before, name, question)
    difference = answers.difference(had, answers.look_up(after, name, question)) else continue
    if difference != :unverified {
      found.push(Change { name, question, difference })
    } else if not has_unverified {
      // A name's unverified questions share one finding.
      has_unverified = true
      is_lost = had is :outside(_) | :delegated(_, _) and is_gone(after, name, question, asked)
      found.push(Change { name, question, difference: if is_lost { :lost } else { :unverified } })
    }
  }

  found
}

const all_questions: List<Question> = [:address, :mx, :txt, :srv, :ns, :ptr]

fn questions_for(before: Zones, after: Zones, name: Name) -> List<Question> {
  if name.is_reverse() or name.is_for_a_service() {
    return all_questions.filter(question => question is not (:address | :mx))
  }

  if not points_at_top(before, name) and not points_at_top(after, name) { return all_questions }

  // Such a name is there for the website, and only gets the top's other records by the way.
  all_questions.filter(question => {
    question == :address or has_own(before, name, question) or has_own(after, name, question)
  })
}

fn own_node(supplied: Zones, name: Name) -> read Node? {
  from supplied

  (try supplied.holder(name)).nodes.get(name)
}

fn points_at_top(supplied: Zones, name: Name) -> Bool {
  own_node(supplied, name) is some(node)
    and node.of_kind(:cname).first() is some(alias)
    and alias.target() is some(target)
    and supplied.by_apex.has(target)
}

fn has_own(supplied: Zones, name: Name, question: Question) -> Bool {
  own_node(supplied, name) is some(node)
    and node.sets.any((kind, _) => resolver.is_answer(question, kind))
}

// Whether a name whose lookup used to leave the supplied zones has stopped working. If any lookup
// left them then the one for an address did, so that's the first to differ if it's now nothing.
fn is_gone(after: Zones, name: Name, question: Question, asked: [Question]) -> Bool {
  if question == :address { return answers.look_up(after, name, :address) == :nothing }

  asked.all(each => answers.look_up(after, name, each) == :nothing)
}
