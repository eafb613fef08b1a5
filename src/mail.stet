// Checks the mail settings that a name's own records show to be wrong.
import ./blame
import ./findings { Finding }
import ./names { Name }
import ./records { Record }
import ./resolver { Question, Trace }
import ./spf
import ./targets
import ./zones { Node, Zone, Zones }

pub fn check_node(supplied: Zones, zone: Zone, name: Name, node: Node) -> List<Finding> {
  proved require node.is_for(name)

  claim every finding in result {
    blame.is_about_mail(finding.problem) and blame.points_into(finding, node)
  }

  texts = node.of_kind(:txt)
  var found = node.of_kind(:mx).filter_map(record => private_server(supplied, record))
  found.append(texts.filter_map(garbled_sender_list))
  found.append(texts.filter_map(key_without_value))
  if name.begins_with("_dmarc") { found.append(check_policies(texts)) }
  if name == zone.apex { found.append(texts.filter_map(misplaced_policy)) }
  if contradicted_null_mx(node.of_kind(:mx)) is some(finding) { found.push(finding) }
  if zone.is_complete and obsolete_sender_list(node) is some(finding) { found.push(finding) }

  found
}

// "MX 0 ." says that a name takes no mail (RFC 7505).
fn contradicted_null_mx(set: [Record]) -> Finding? {
  claim if result is some(finding) {
    finding.problem == :mail_refused and any record in set {
      finding.place == record.place and record.value is :target(server) and server.name.depth() == 0
    }
  }

  null = try set.first_where(record => record.means_no_service())
  real = try set.first_where(record => record.real_target() is not none)
  Finding {
    place: null.place,
    problem: :mail_refused,
    cause: "this says that {null.owner.name} takes no mail, but line {real.place.line} names a server",
    symptom: "Mail to {null.owner.name} bounces from some senders.",
    advice: "Remove this record, if the name should get mail.",
  }
}

fn private_server(supplied: Zones, record: Record) -> Finding? {
  claim if result is some(finding) {
    finding.place == record.place
      and finding.problem == :private_mail_server
      and blame.names_target(finding, record)
  }

  server = try record.target()
  trace = resolver.resolve(supplied, server, :address)
  if trace.end is not :answered(_) or may_give_public_address(supplied, trace, :address) {
    return none
  }

  has_public_family = trace.misses_a_family(supplied) and resolver.families.any(family => {
    may_give_public_address(supplied, resolver.resolve(supplied, server, family), family)
  })

  if has_public_family { return none }

  Finding {
    place: record.place,
    problem: :private_mail_server,
    target: server,
    cause: "{targets.link(record, server)}, whose addresses can't be reached from the internet",
    symptom: targets.symptom(record),
    advice: "Give {trace.name} a public address, unless this zone is only for internal use.",
  }
}

fn may_give_public_address(supplied: Zones, trace: Trace, question: Question) -> Bool {
  if trace.end is not :answered(_) { return not trace.end.is_broken() }

  node = trace.node(supplied) else panic("the trace ended at a node")
  node.sets.any((kind, set) => resolver.is_answer(question, kind) and not set.all(is_private))
}

// An address that wasn't read may be public.
fn is_private(record: Record) -> Bool {
  record.value is :address(address) and address.scope() is not (:public | :special)
}

fn text_of(record: Record) -> [u8]? {
  if record.value is :text(text, _) { text } else { none }
}

// Whether the text begins with this lower-case version tag, give or take case, spaces and quotes.
fn seems_to_begin(text: [u8], tag: Str) -> Bool {
  text.filter(byte => byte is '!'..='~' and byte is not ('"' | '\'')).lower_ascii().starts_with(tag)
}

fn garbled_sender_list(record: Record) -> Finding? {
  claim if result is some(finding) {
    finding.place == record.place and finding.problem == :ignored_sender_list
  }

  text = try text_of(record)
  if not seems_to_begin(text, "v=spf") or spf.is_sender_list(text) { return none }

  Finding {
    place: record.place,
    problem: :ignored_sender_list,
    cause: "a sender list has to begin with v=spf1 and a space, and this one reads {excerpt(text)}",
    symptom: "Receivers ignore it, so mail from {record.owner.name} may land in spam.",
    advice: "Put the whole list inside one pair of straight quotes, with v=spf1 first.",
  }
}

fn excerpt(text: [u8]) -> Text {
  shown = text.first_items(30)
  "\"{names.escaped(shown)}{if shown.size < text.size { "..." } else { "" }}\""
}

fn obsolete_sender_list(node: Node) -> Finding? {
  claim if result is some(finding) {
    finding.problem == :ignored_sender_list
      and node.of_kind(:spf).first() is some(record)
      and finding.place == record.place
  }

  record = try node.of_kind(:spf).first()
  has_text_form =
    node.of_kind(:txt).any(other => spf.is_sender_list(text_of(other) else return true))
  if has_text_form { return none }

  Finding {
    place: record.place,
    problem: :ignored_sender_list,
    cause: "records of the type SPF are obsolete, and {record.owner.name} has no list in a TXT record",
    symptom: "Receivers ignore it, so mail from {record.owner.name} may land in spam.",
    advice: "Change its type to TXT.",
  }
}

// The value of a tag in a list such as "v=DMARC1; p=none".
fn tag_value(text: [u8], tag: Str) -> [u8]? {
  from text

  for part in text.split(';') {
    (key, some(value)) = part.cut('=') else continue
    if key.trim().equals_no_case_ascii(tag) { return value.trim() }
  }

  none
}

const quoting_advice = "Put the whole text in quotes, since a ; outside them begins a comment."

// A name that begins with _, such as _adsp._domainkey or _domainkey itself, holds other settings.
fn holds_signing_keys(name: Name) -> Bool {
  name.labels.any(label => label[..] == "_domainkey")
    and name.labels.last() is some(own)
    and not own.starts_with("_")
}

fn key_without_value(record: Record) -> Finding? {
  claim if result is some(finding) {
    finding.place == record.place and finding.problem == :bad_signing_key
  }

  text = try text_of(record)
  is_for_dkim = holds_signing_keys(record.owner.name) or seems_to_begin(text, "v=dkim1")
  if not is_for_dkim or tag_value(text, "p") is not none { return none }

  Finding {
    place: record.place,
    problem: :bad_signing_key,
    cause: "this DKIM record has no key in a p= tag",
    symptom: "Signed mail fails its DKIM check, and lands in spam or bounces.",
    advice: "Add the key. {quoting_advice}",
  }
}

fn is_policy(record: Record) -> Bool {
  text_of(record) is some(text) and seems_to_begin(text, "v=dmarc")
}

// At _dmarc, less is needed to show that a text was meant as a policy.
fn has_signs_of_policy(record: Record) -> Bool {
  text = text_of(record) else return false
  is_policy(record) or text.lower_ascii().contains("dmarc1") or tag_value(text, "p") is not none
}

fn is_action(value: [u8]) -> Bool {
  value.lower_ascii().utf8_lossy() is "none" | "quarantine" | "reject"
}

// Receivers discard the other policies before they count how many there are.
fn has_exact_version(record: Record) -> Bool {
  text_of(record) is some(text) and tag_value(text.cut(';').0, "v") == "DMARC1".bytes
}

// Checks DMARC policies (RFC 7489, sections 6.3 and 6.6.3).
fn check_policies(texts: [Record]) -> List<Finding> {
  claim every finding in result {
    finding.problem == :bad_mail_policy and any record in texts { finding.place == record.place }
  }

  policies = texts.filter(has_signs_of_policy)
  counted = policies.filter(has_exact_version)
  policies.filter_map(record => {
    text = try text_of(record)
    if not has_exact_version(record) {
      ignored_policy(record, "doesn't begin with exactly v=DMARC1;", "Correct its first tag.")
    } else if not is_action(tag_value(text, "p") else "") {
      ignored_policy(record, "has no p=none, p=quarantine or p=reject", "Add one. {quoting_advice}")
    } else if text.split(';').any(tag => tag_value(tag, "sp") is some(sp) and not is_action(sp)) {
      trouble = "has an sp= that isn't none, quarantine or reject"
      ignored_policy(record, trouble, "Correct or remove that tag.")
    } else if record.value != counted[0].value {
      ignored_policy(
        record,
        "competes with the one on line {counted[0].place.line}",
        "Keep just one.",
      )
    } else {
      none
    }
  })
}

fn misplaced_policy(record: Record) -> Finding? {
  claim if result is some(finding) {
    finding.place == record.place and finding.problem == :misplaced_mail_policy
  }

  if not is_policy(record) { return none }

  finding =
    ignored_policy(record, "isn't at _dmarc.{record.owner.name}", "Change its name to _dmarc.")
  Finding { ..finding, problem: :misplaced_mail_policy }
}

fn ignored_policy(record: Record, trouble: Str, advice: Str) -> Finding {
  Finding {
    place: record.place,
    problem: :bad_mail_policy,
    cause: "this DMARC policy {trouble}",
    symptom: "The policy isn't applied, so forged mail gets through and bulk mail may be refused.",
    advice,
  }
}
