// Checks the records that hold the keys for signed mail (RFC 6376).
import ../findings { Finding }
import ../names { Name }
import ../records { Record }
import ./texts { quoting_advice, seems_to_begin, tag_value, text_of }

// A name that begins with _, such as _adsp._domainkey or _domainkey itself, holds other settings.
fn holds_signing_keys(name: Name) -> Bool {
  name.labels.any(label => label[..] == "_domainkey")
    and name.labels.last() is some(own)
    and not own.starts_with("_")
}

pub fn key_without_value(record: Record) -> Finding? {
  claim if result is some(finding) {
    finding.place == record.place and finding.problem == :bad_signing_key
  }

  text = try text_of(record)
  is_for_dkim = holds_signing_keys(record.owner.name) or seems_to_begin(text, "v=dkim1")
  if not is_for_dkim or tag_value(text, "p") is not none { return none }

  Finding {
    place: record.place,
    problem: :bad_signing_key,
    cause: "this DKIM record has no key in a p= tag",
    symptom: "Signed mail fails its DKIM check, and lands in spam or bounces.",
    advice: "Add the key. {quoting_advice}",
  }
}
