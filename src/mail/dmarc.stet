// Checks DMARC policies (RFC 7489, sections 6.3 and 6.6.3).
import ../findings { Finding }
import ../records { Record }
import ./texts { quoting_advice, seems_to_begin, tag_value, text_of }

fn is_policy(record: Record) -> Bool {
  text_of(record) is some(text) and seems_to_begin(text, "v=dmarc")
}

// At _dmarc, less is needed to show that a text was meant as a policy.
fn has_signs_of_policy(record: Record) -> Bool {
  text = text_of(record) else return false
  is_policy(record) or text.lower_ascii().contains("dmarc1") or tag_value(text, "p") is not none
}

fn is_action(value: [u8]) -> Bool {
  value.lower_ascii().utf8_lossy() is "none" | "quarantine" | "reject"
}

// Receivers discard the other policies before they count how many there are.
fn has_exact_version(record: Record) -> Bool {
  text_of(record) is some(text) and tag_value(text.cut(';').0, "v") == "DMARC1".bytes
}

pub fn check_policies(set: [Record]) -> List<Finding> {
  claim every finding in result {
    finding.problem == :bad_mail_policy and any record in set { finding.place == record.place }
  }

  policies = set.filter(has_signs_of_policy)
  counted = policies.filter(has_exact_version)
  policies.filter_map(record => {
    text = try text_of(record)
    if not has_exact_version(record) {
      ignored_policy(record, "doesn't begin with exactly v=DMARC1;", "Correct its first tag.")
    } else if not is_action(tag_value(text, "p") else "") {
      ignored_policy(record, "has no p=none, p=quarantine or p=reject", "Add one. {quoting_advice}")
    } else if text.split(';').any(tag => tag_value(tag, "sp") is some(sp) and not is_action(sp)) {
      trouble = "has an sp= that isn't none, quarantine or reject"
      ignored_policy(record, trouble, "Correct or remove that tag.")
    } else if record.value != counted[0].value {
      ignored_policy(
        record,
        "competes with the one on line {counted[0].place.line}",
        "Keep just one.",
      )
    } else {
      none
    }
  })
}

pub fn misplaced_policy(record: Record) -> Finding? {
  claim if result is some(finding) {
    finding.place == record.place and finding.problem == :misplaced_mail_policy
  }

  if not is_policy(record) { return none }

  finding =
    ignored_policy(record, "isn't at _dmarc.{record.owner.name}", "Change its name to _dmarc.")
  Finding { ..finding, problem: :misplaced_mail_policy }
}

fn ignored_policy(record: Record, trouble: Str, advice: Str) -> Finding {
  Finding {
    place: record.place,
    problem: :bad_mail_policy,
    cause: "this DMARC policy {trouble}",
    symptom: "The policy isn't applied, so forged mail gets through and bulk mail may be refused.",
    advice,
  }
}
