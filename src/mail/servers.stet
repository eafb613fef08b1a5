// Checks a name's mail servers, which its MX records list.
import ../blame
import ../findings { Finding }
import ../records { Record }
import ../resolver { Question, Trace }
import ../targets
import ../zones { Zones }

// "MX 0 ." says that a name takes no mail (RFC 7505).
pub fn contradicted_null_mx(set: [Record]) -> Finding? {
  claim if result is some(finding) {
    finding.problem == :mail_refused and any record in set {
      finding.place == record.place and record.value is :target(server) and server.name.depth() == 0
    }
  }

  null = try set.first_where(record => record.means_no_service())
  real = try set.first_where(record => record.real_target() is not none)
  Finding {
    place: null.place,
    problem: :mail_refused,
    cause: "this says that {null.owner.name} takes no mail, but line {real.place.line} names a server",
    symptom: "Mail to {null.owner.name} bounces from some senders.",
    advice: "Remove this record, if the name should get mail.",
  }
}

pub fn private_server(supplied: Zones, record: Record) -> Finding? {
  claim if result is some(finding) {
    finding.place == record.place
      and finding.problem == :private_mail_server
      and blame.names_target(finding, record)
  }

  server = try record.target()
  trace = resolver.resolve(supplied, server, :address)
  if trace.end is not :answered(_) or may_give_public_address(supplied, trace, :address) {
    return none
  }

  has_public_family = trace.misses_a_family(supplied) and resolver.families.any(family => {
    may_give_public_address(supplied, resolver.resolve(supplied, server, family), family)
  })

  if has_public_family { return none }

  Finding {
    place: record.place,
    problem: :private_mail_server,
    target: server,
    cause: "{targets.link(record, server)}, whose addresses can't be reached from the internet",
    symptom: targets.symptom(record),
    advice: "Give {trace.name} a public address, unless this zone is only for internal use.",
  }
}

fn may_give_public_address(supplied: Zones, trace: Trace, question: Question) -> Bool {
  if trace.end is not :answered(_) { return not trace.end.is_broken() }

  node = trace.node(supplied) else panic("the trace ended at a node")
  node.sets.any((kind, set) => resolver.is_answer(question, kind) and not set.all(is_private))
}

// An address that wasn't read may be public.
fn is_private(record: Record) -> Bool {
  record.value is :address(address) and address.scope() is not (:public | :special)
}
