// Finds sender lists that receivers don't recognize. senders.stet checks those that they do.
import ../findings { Finding }
import ../names
import ../records { Record }
import ../spf
import ../zones { Node }
import ./texts { seems_to_begin, text_of }

pub fn garbled_sender_list(record: Record) -> Finding? {
  claim if result is some(finding) {
    finding.place == record.place and finding.problem == :ignored_sender_list
  }

  text = try text_of(record)
  if not seems_to_begin(text, "v=spf") or spf.is_sender_list(text) { return none }

  Finding {
    place: record.place,
    problem: :ignored_sender_list,
    cause: "a sender list has to begin with v=spf1 and a space, and this one reads {excerpt(text)}",
    symptom: "Receivers ignore it, so mail from {record.owner.name} may land in spam.",
    advice: "Put the whole list inside one pair of straight quotes, with v=spf1 first.",
  }
}

fn excerpt(text: [u8]) -> Text {
  shown = text.first_items(30)
  "\"{names.escaped(shown)}{if shown.size < text.size { "..." } else { "" }}\""
}

pub fn obsolete_sender_list(node: Node) -> Finding? {
  claim if result is some(finding) {
    finding.problem == :ignored_sender_list
      and node.of_kind(:spf).first() is some(record)
      and finding.place == record.place
  }

  record = try node.of_kind(:spf).first()
  has_text_form =
    node.of_kind(:txt).any(other => spf.is_sender_list(text_of(other) else return true))
  if has_text_form { return none }

  Finding {
    place: record.place,
    problem: :ignored_sender_list,
    cause: "records of the type SPF are obsolete, and {record.owner.name} has no list in a TXT record",
    symptom: "Receivers ignore it, so mail from {record.owner.name} may land in spam.",
    advice: "Change its type to TXT.",
  }
}
