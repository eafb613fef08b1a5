// Follows a name through the supplied zones, as a customer's resolver would.
part proofs/lookups

import ./names { Name }
import ./records { Kind, Record }
import ./zones { Node, Zones }

// Real resolvers give up far sooner. Some limit is needed, since a few DNAME records can rename a
// name billions of times without repeating it.
pub const max_aliases = 32

// `address` asks for A and AAAA together, as a browser or a mail server does.
pub type Question = address | a | aaaa | mx | txt | ns | srv | ptr | caa

pub const families: List<Question> = [:a, :aaaa]

pub fn Question.is_address(self) -> Bool { self is :address | :a | :aaaa }

pub table is_answer(question: Question, kind: Kind) -> Bool {
  :address or :a    | :a    => true
  :address or :aaaa | :aaaa => true
  :mx               | :mx   => true
  :txt              | :txt  => true
  :ns               | :ns   => true
  :srv              | :srv  => true
  :ptr              | :ptr  => true
  :caa              | :caa  => true
  _                 | _     => false
}

// `source` is the name whose records were used, which is a wildcard's if one answered.
pub type End =
  | answered(source: Name)
  | no_such_records(source: Name)
  | no_such_name
  | circular
  | too_many_aliases
  | name_too_long  // A DNAME record made it so.
  | unverified(Gap)

pub fn End.is_broken(self) -> Bool { self is not (:answered(_) | :unverified(_)) }

pub fn End.is_endless(self) -> Bool { self is :circular | :too_many_aliases | :name_too_long }

pub type Gap =
  | outside
  | delegated(Name)  // To a zone that wasn't supplied.
  | unread           // The answer depends on a line that wasn't read.

// `record` sends a query for `name` on to `next`.
pub data Alias { name: Name, record: Record, next: Name }

// `name` is where the aliases led.
pub data Trace { aliases: List<Alias>, name: Name, end: End }

type Step = follow(Alias) | stop(End)

pub fn resolve(supplied: Zones, start: Name, question: Question) -> Trace {
  claim terminates

  // A name outside the supplied zones is unverified, whether it's asked for or aliases lead to it.
  claim supplied.is_outside(result.name) == (result.end is :unverified(:outside))
  claim if supplied.is_outside(start) { result.name == start and result.aliases.is_empty() }
  claim if is_out_of_reach(supplied, start) { result.name == start and result.aliases.is_empty() }

  claim is_justified(supplied, result.name, result.end)
  claim fits_records(supplied, question, result.name, result.end)

  // What's called a loop is an unbroken chain of aliases that comes back to one of its own names.
  claim is_chain(start, result.aliases, result.name)
  claim if result.end is :circular {
    any alias in result.aliases { alias.name == result.name }
  }

  // Each step uses the record that a server would, and goes where that record says.
  claim every alias in result.aliases { is_step(supplied, question, alias) }

  // The lookup goes on while there's an alias, until a name comes round again or the limit is met.
  claim result.aliases.size <= max_aliases
  claim if result.end is :too_many_aliases { result.aliases.size == max_aliases }
  claim (result.end is :circular) == any alias in result.aliases { alias.name == result.name }
  claim (result.end is :circular | :too_many_aliases)
    == (next_name(supplied, question, result.name) is not none)
  claim if is_out_of_reach(supplied, result.name) {
    result.end is :unverified(:outside | :delegated(_))
  }

  var aliases = List<Alias>(), name = start
  loop {
    decreases max_aliases - aliases.size

    match step(supplied, name, question) {
      :stop(end) => return Trace { aliases, name, end }
      :follow(alias) => {
        if aliases.any(earlier => earlier.name == name) {
          return Trace { aliases, name, end: :circular }
        }

        if aliases.size == max_aliases { return Trace { aliases, name, end: :too_many_aliases } }

        name = alias.next
        aliases.push(alias)
      }
    }
  }
}

// Looks up an address, but gives the lookup of IPv4 or IPv6 alone if that one never ends.
pub fn resolve_host(supplied: Zones, start: Name) -> Trace {
  claim if resolve(supplied, start, :a) returns v4 {
    if v4.end is :circular | :too_many_aliases { result.end.is_endless() }
  }

  claim if resolve(supplied, start, :aaaa) returns v6 {
    if v6.end is :circular | :too_many_aliases { result.end.is_endless() }
  }

  claim result == resolve(supplied, start, :address)
    or (result.end.is_endless()
      and (result == resolve(supplied, start, :a) or result == resolve(supplied, start, :aaaa)))
  claim if is_out_of_reach(supplied, start) or resolve(supplied, start, :address).end.is_broken() {
    result == resolve(supplied, start, :address)
  }

  both = resolve(supplied, start, :address)
  if not both.misses_a_family(supplied) {
    prove if not both.end.is_endless() {
      next_name(supplied, :a, both.name) is none and next_name(supplied, :aaaa, both.name) is none
    }

    proof families_end_together(supplied, start, :a)
    proof families_end_together(supplied, start, :aaaa)  // The same goes for IPv6.
    return both
  }

  (v4, v6) = (resolve(supplied, start, :a), resolve(supplied, start, :aaaa))
  if v4.end.is_endless() { v4 } else if v6.end.is_endless() { v6 } else { both }
}

spec fn is_justified(supplied: Zones, name: Name, end: End) -> Bool {
  match end {
    // Another name's records are used only if this one doesn't exist.
    :answered(source) | :no_such_records(source) => supplied.holder(name) is some(zone)
      and zone.keeps(name)
      and (source == name or zone.lacks(name))
    :no_such_name => supplied.holder(name) is some(zone)
      and zone.keeps(name)
      and zone.lacks(name)
      and zone.is_complete
    else => true
  }
}

// Whether the zone that holds the name has what this end says. In particular, a name in a supplied
// zone is only unverified because of a delegation, or of a line that wasn't read.
spec fn fits_records(supplied: Zones, question: Question, name: Name, end: End) -> Bool {
  zone = supplied.holder(name) else return end is :unverified(:outside)
  found = zone.find(name)
  match end {
    :answered(source) => is_source(found, source)
      and zone.nodes.get(source) is some(node)
      and has_answer(node, question)
    :no_such_records(source) => is_source(found, source)
      and zone.is_complete
      and zone.nodes.get(source) is some(node)
      and has_nothing(node, question)
    :no_such_name => found is :missing
    :name_too_long => found is :redirected(_)
    :unverified(:outside) => false
    :unverified(:delegated(cut)) =>
      zone.delegates(cut) and (found == :delegated(cut) or found == :wildcard(cut))
    :unverified(:unread) => not zone.is_complete
      or (found is :exact(source) | :wildcard(source) | :redirected(source)
        and zone.nodes.get(source) is some(node)
        and has_unread_record(node))
    :circular | :too_many_aliases => true
  }
}

spec fn is_source(found: zones.Match, source: Name) -> Bool {
  found is :exact(own) | :wildcard(own) and own == source
}

spec fn has_answer(node: Node, question: Question) -> Bool {
  any kind, _ in node.sets { is_answer(question, kind) }
}

spec fn has_nothing(node: Node, question: Question) -> Bool {
  every kind, _ in node.sets {
    not is_answer(question, kind) and kind is not (:cname | :unknown)
  }
}

spec fn has_unread_record(node: Node) -> Bool {
  any kind, set in node.sets {
    kind == :unknown or any record in set {
      if kind is :cname | :dname | :alias | :aname {
        record.value is not :target(_)
      } else {
        record.value is :unread
      }
    }
  }
}

spec fn is_chain(start: Name, aliases: [Alias], end: Name) -> Bool {
  if aliases.size == 0 { return start == end }

  aliases[0].name == start
    and aliases[aliases.size - 1].next == end
    and every at in 1..aliases.size { aliases[at].name == aliases[at - 1].next }
}

// Whether the name is outside the supplied zones, or is delegated to one that wasn't supplied.
pub spec fn is_out_of_reach(supplied: Zones, name: Name) -> Bool {
  zone = supplied.holder(name) else return true
  zone.find(name) is :delegated(_)
}

// The record that makes the name an alias, if one is known to.
spec fn alias_record(supplied: Zones, question: Question, name: Name) -> Record? {
  zone = try supplied.holder(name)
  match zone.find(name) {
    :redirected(above) => (try zone.nodes.get(above)).of_kind(:dname).first()
    :exact(source) => own_alias(try zone.nodes.get(source), question)
    :wildcard(source) if zone.is_complete and not zone.delegates(source) =>
      own_alias(try zone.nodes.get(source), question)
    else => none
  }
}

// An ALIAS or ANAME record only counts where an address is wanted, and the name can't have its own.
spec fn own_alias(node: Node, question: Question) -> Record? {
  if node.has(:cname) { return node.of_kind(:cname).first() }

  wants_v4 = question is :address | :a
  wants_v6 = question is :address | :aaaa
  may_have_own = (wants_v4 and node.has(:a)) or (wants_v6 and node.has(:aaaa)) or node.has(:unknown)
  if not (wants_v4 or wants_v6) or may_have_own { return none }

  node.of_kind(if node.has(:alias) { :alias } else { :aname }).first()
}

// Where one alias takes the name. A DNAME record puts its target in place of its own name.
pub spec fn next_name(supplied: Zones, question: Question, name: Name) -> Name? {
  record = try alias_record(supplied, question, name)
  :target(target) = record.value else return none
  if record.kind != :dname { return target.name }

  depth = record.owner.name.depth()
  if depth <= name.depth() { name.moved(depth, target.name) } else { none }
}

spec fn is_step(supplied: Zones, question: Question, alias: Alias) -> Bool {
  alias_record(supplied, question, alias.name) == alias.record
    and next_name(supplied, question, alias.name) == alias.next
}

fn step(supplied: Zones, name: Name, question: Question) -> Step {
  claim supplied.is_outside(name) == (result is :stop(:unverified(:outside)))
  claim result is not :stop(:circular)
  claim if result is :stop(end) { is_justified(supplied, name, end) }
  claim if result is :stop(end) { fits_records(supplied, question, name, end) }
  claim if result is :follow(alias) { alias.name == name }
  claim if result is :follow(alias) { is_step(supplied, question, alias) }
  claim if result is :stop(end) {
    next_name(supplied, question, name) is none and end is not :too_many_aliases
  }

  claim if is_out_of_reach(supplied, name) {
    result is :stop(:unverified(:outside | :delegated(_)))
  }

  zone = supplied.holder(name) else return :stop(:unverified(:outside))
  outcome: Step = match zone.find(name) {
    :delegated(cut) => return :stop(:unverified(:delegated(cut)))
    :redirected(above) => redirect(name, above, zone.nodes[above].of_kind(:dname)[0])
    :exact(source) => answer(name, source, zone.nodes[source], question)
    // The lines that weren't read may define the name, and then the wildcard wouldn't answer.
    :wildcard(_) if not zone.is_complete => :stop(:unverified(:unread))
    :wildcard(source) if zone.delegates(source) => :stop(:unverified(:delegated(source)))
    :wildcard(source) => answer(name, source, zone.nodes[source], question)
    :missing => :stop(:no_such_name)
  }

  if not zone.is_complete and outcome is :stop(:no_such_name | :no_such_records(_)) {
    return :stop(:unverified(:unread))
  }

  outcome
}

fn redirect(name: Name, above: Name, record: Record) -> Step {
  target = record.target() else return :stop(:unverified(:unread))
  next = name.moved(above.depth(), target) else return :stop(:name_too_long)
  :follow(Alias { name, record, next })
}

fn answer(name: Name, source: Name, node: Node, question: Question) -> Step {
  proved require node.is_for(source)

  claim match result {
    :follow(alias) => alias.name == name
      and own_alias(node, question) == alias.record
      and alias.record.kind != :dname
      and alias.record.value is :target(target)
      and target.name == alias.next
    :stop(_) => not (own_alias(node, question) is some(record) and record.value is :target(_))
  }

  claim if result is :stop(end) {
    match end {
      :answered(own) => own == source and has_answer(node, question)
      :no_such_records(own) => own == source and has_nothing(node, question)
      else => end is :unverified(:unread) and has_unread_record(node)
    }
  }

  if node.of_kind(:cname).first() is some(record) { return follow(name, record) }
  if node.sets.any(
    (kind, set) => is_answer(question, kind) and set.any(each => each.value != :unread)
  ) {
    return :stop(:answered(source))
  }

  if node.sets.any((kind, _) => is_answer(question, kind) or kind == :unknown) {
    return :stop(:unverified(:unread))
  }

  flattened = node.of_kind(:alias).first() else node.of_kind(:aname).first()
  if flattened is some(record) and question is :address | :a | :aaaa { return follow(name, record) }

  :stop(:no_such_records(source))
}

fn follow(name: Name, record: Record) -> Step {
  next = record.target() else return :stop(:unverified(:unread))
  :follow(Alias { name, record, next })
}

// The node that the lookup ended at, if it's known, even if some of its records weren't read.
pub fn Trace.node(self, supplied: Zones) -> read Node? {
  from supplied

  match @end {
    :answered(source) | :no_such_records(source) => (try supplied.holder(@name)).nodes.get(source)
    :unverified(:unread) => {
      zone = try supplied.holder(@name)
      match zone.find(@name) {
        :exact(source) => zone.nodes.get(source)
        :wildcard(source) if zone.is_complete => zone.nodes.get(source)
        else => none
      }
    }
    else => none
  }
}

// Whether this lookup of an address stopped at one family's records, where that of the other family
// would go on by an alias. To learn what both get, look up each of `families`.
pub fn Trace.misses_a_family(self, supplied: Zones) -> Bool {
  not @end.is_broken() and @node(supplied) is some(node) and node.has_alias_for_one_family()
}

pub fn Trace.meets_unread_address(self, supplied: Zones) -> Bool {
  not @end.is_broken() and @node(supplied) is some(node) and node.has_unread_address()
}
