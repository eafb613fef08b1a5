// Checks DMARC policies (RFC 7489, sections 6.3 and 6.6.3).
import ../findings { Finding, Problem }
import ../records { Record }
import ./texts { quoting_advice, seems_to_begin, tag_value, text_of }

// Why a policy isn't applied, and what to do about it.
data Fault { trouble: Text, advice: Text }

// `set` is the TXT records of a name that begins with _dmarc.
pub fn check_policies(set: [Record]) -> List<Finding> {
  claim every finding in result {
    finding.problem == :bad_mail_policy and any record in set { finding.place == record.place }
  }

  policies = set.filter(is_meant_as_policy)
  counted = policies.filter(is_counted_by_receivers)
  policies.filter_map(record => unapplied(record, :bad_mail_policy, try fault_in(record, counted)))
}

pub fn misplaced_policy(record: Record) -> Finding? {
  claim if result is some(finding) {
    finding.place == record.place and finding.problem == :misplaced_mail_policy
  }

  if not begins_like_dmarc(try text_of(record)) { return none }

  unapplied(record, :misplaced_mail_policy, Fault {
    trouble: "isn't at _dmarc.{record.owner.name}",
    advice: "Change its name to _dmarc.",
  })
}

fn begins_like_dmarc(text: [u8]) -> Bool { seems_to_begin(text, "v=dmarc") }

// At _dmarc, a text needn't begin well to show what it's there for.
fn is_meant_as_policy(record: Record) -> Bool {
  text = text_of(record) else return false
  begins_like_dmarc(text)
    or text.lower_ascii().contains("dmarc1")
    or tag_value(text, "p") is not none
}

// Receivers discard a policy without the exact version tag before they count how many there are.
fn is_counted_by_receivers(record: Record) -> Bool {
  text_of(record) is some(text) and tag_value(text.cut(';').0, "v") == "DMARC1".bytes
}

// `counted` is the policies at the record's name that receivers count.
fn fault_in(record: Record, counted: [Record]) -> Fault? {
  text = try text_of(record)
  if not is_counted_by_receivers(record) {
    Fault { trouble: "doesn't begin with exactly v=DMARC1;", advice: "Correct its first tag." }
  } else if not is_action(tag_value(text, "p") else "") {
    Fault {
      trouble: "has no p=none, p=quarantine or p=reject",
      advice: "Add one. {quoting_advice}",
    }
  } else if text.split(';').any(tag => tag_value(tag, "sp") is some(sp) and not is_action(sp)) {
    Fault {
      trouble: "has an sp= that isn't none, quarantine or reject",
      advice: "Correct or remove that tag.",
    }
  } else if record.value != counted[0].value {
    Fault {
      trouble: "competes with the one on line {counted[0].place.line}",
      advice: "Keep just one.",
    }
  } else {
    none
  }
}

fn is_action(value: [u8]) -> Bool {
  value.lower_ascii().utf8_lossy() is "none" | "quarantine" | "reject"
}

fn unapplied(record: Record, problem: Problem, fault: Fault) -> Finding {
  Finding {
    place: record.place,
    problem,
    cause: "this DMARC policy {fault.trouble}",
    symptom: "The policy isn't applied, so forged mail gets through and bulk mail may be refused.",
    advice: fault.advice,
  }
}
