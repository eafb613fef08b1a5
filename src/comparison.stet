// Reports what a change to a zone does.
import ./answers { Difference, Value }
import ./changes { Change }
import ./explain
import ./findings { Contrast, Finding, Problem }
import ./names { Name }
import ./records { Kind, Place, Record }
import ./resolver { Question, Trace }
import ./versions { new_file }
import ./zones { Zones }

pub fn changed_answers(before: Zones, after: Zones) -> List<Finding> {
  changes.find(before, after).map(change => finding_for(before, after, change))
}

fn finding_for(before: Zones, after: Zones, change: Change) -> Finding {
  Finding {
    place: place_of(before, after, change),
    problem: problem_for(change.difference),
    cause: cause(change),
    contrast: Contrast { before: describe(before, change), after: describe(after, change) },
    symptom: symptom(change),
    advice: advice(before, after, change),
  }
}

table problem_for(difference: Difference) -> Problem {
  :lost               => :lost_answer
  :gained or :changed => :changed_answer
  :unverified         => :unverified_change
}

fn place_of(before: Zones, after: Zones, change: Change) -> Place {
  (had, has) = (traced_records(before, change), traced_records(after, change))
  first_only_in(has, had) else first_only_in(had, has) else Place { file: new_file, line: 1 }
}

fn traced_records(supplied: Zones, change: Change) -> List<Record> {
  trace = resolver.resolve(supplied, change.name, change.question)
  explain.records_used(supplied, trace, change.question)
}

fn first_only_in(own: [Record], others: [Record]) -> Place? {
  matched = Set.of(others.map(identity))
  own.first_where(record => not matched.has(identity(record)))?.place
}

fn identity(record: Record) -> (Name, Kind, Value) {
  (record.owner.name, record.kind, answers.value_of(record))
}

// Gives one side's values, or says why it has none.
fn describe(supplied: Zones, change: Change) -> Text {
  trace = resolver.resolve(supplied, change.name, change.question)
  answer = answers.look_up(supplied, change.name, change.question)
  is_known_to_differ = answer is :values(_) and change.difference != :unverified
  if answer.depends_on_unread_line() and not is_known_to_differ {
    return explain.ending(Trace { ..trace, end: :unverified(:unread) }, change.question)
  }

  match (answer, trace.end) {
    (:values(values), :answered(source)) if source != trace.name =>
      "{listed(values)} (from {source})"
    (:values(values), _) => listed(values)
    (:delegated(_, servers), :unverified(:delegated(cut))) =>
      "{cut} is delegated to {listed(servers)}"
    else => explain.ending(trace, change.question)
  }
}

fn listed(values: Set<Value>) -> Text {
  values.filter_map(value => if value == :unread { none } else { "{value}" }).sorted().join(", ")
}

fn cause(change: Change) -> Text {
  name = change.name
  is_address = change.question == :address
  what = if is_address { "address" } else { "{change.question.name.upper_ascii()} records" }
  match change.difference {
    :lost => "{name} lost its {what}"
    :gained => "{name} gained {if is_address { "an " } else { "" }}{what}"
    :changed => "the {what} of {name} changed"
    :unverified => "the {what} of {name} may have changed"
  }
}

fn symptom(change: Change) -> Text {
  (name, question) = (change.name, change.question)
  match change.difference {
    :lost => symptom_of_loss(name, question)
    :gained if question.is_address() => "{visitors(question)} to {name} now reach a server."
    :gained | :changed => symptom_of_change(name, question)
    :unverified =>
      "None if the answers are the same. If they aren't: {symptom_of_change(name, question)}"
  }
}

table visitors(question: Question) -> Str {
  :a    => "IPv4 visitors"
  :aaaa => "IPv6 visitors"
  else  => "Visitors"
}

fn symptom_of_loss(name: Name, question: Question) -> Text {
  match question {
    :address | :a | :aaaa => "{visitors(question)} to {name} get \"server not found\"."
    :mx => "Mail to {name} bounces, or goes to the wrong server."
    :txt => "Mail checks or ownership checks that read {name} fail."
    :srv => "Apps that look for the service {name} can't connect."
    :ns => "The website and mail of {name} may not be reached at all."
    :ptr => "The reverse lookup of {name} fails, so mail from that address may be refused as spam."
    :caa => panic("CAA records aren't compared")
  }
}

fn symptom_of_change(name: Name, question: Question) -> Text {
  match question {
    :address | :a | :aaaa => "{visitors(question)} to {name} may reach a different server."
    :mx => "Mail to {name} may go to a different server."
    :txt => "Mail checks or ownership checks that read {name} may give a different result."
    :srv => "Apps that look for the service {name} may reach a different server."
    :ns => "Lookups of {name} may go to a different name server."
    :ptr => "The reverse lookup of {name} may give a different name."
    :caa => panic("CAA records aren't compared")
  }
}

fn advice(before: Zones, after: Zones, change: Change) -> Str {
  match change.difference {
    :lost => "Restore what it had, unless this was meant."
    :gained | :changed => "Make sure that this was meant."
    :unverified if is_unread(before, change) or is_unread(after, change) =>
      "Deal with the line that wasn't read, and compare again."
    :unverified => "Look up the answers in live DNS, or supply the other zones too."
  }
}

fn is_unread(supplied: Zones, change: Change) -> Bool {
  answers.look_up(supplied, change.name, change.question).depends_on_unread_line()
}
