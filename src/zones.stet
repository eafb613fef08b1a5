// The supplied zones, and how a server finds a name in one (RFC 1034 section 4.3.2, and RFC 4592).
import ./names { Name }
import ./records { Kind, Place, Record }

// The records of one name, by type. A name that only has names below it has an empty node.
pub data Node {
  place: Place,  // Its first record's, or if it has none, that of the first record below it.
  rests_on_forgotten_dots: Bool,  // It only exists through records whose names have forgotten dots.
  sets: Map<Kind, List<Record>> = Map(),
}

pub fn Node.has(self, kind: Kind) -> Bool { @sets.has(kind) }

// A signed zone's NSEC3 records are kept at hashed names, which nobody looks up (RFC 5155).
pub fn Node.is_hashed(self) -> Bool { @has(:nsec3) and @could_be_hashed() }

// Whether it has no records but those that a hashed name has. It may have none at all.
pub fn Node.could_be_hashed(self) -> Bool { @sets.all((kind, _) => kind is :nsec3 | :rrsig) }

// Whether it has its own records for one of IPv4 and IPv6, and an ALIAS or ANAME for the other.
pub fn Node.has_alias_for_one_family(self) -> Bool {
  (@has(:alias) or @has(:aname)) and @has(:a) != @has(:aaaa)
}

pub fn Node.has_unread_address(self) -> Bool {
  [Kind.a, :aaaa].any(kind => @of_kind(kind).any(record => record.value == :unread))
}

pub fn Node.of_kind(self, kind: Kind) -> [Record] {
  from self

  if @sets.get(kind) is some(set) { set } else { [] }
}

pub type Zone {
  pub readonly apex: Name,
  pub readonly file: Size,
  pub readonly is_complete: Bool,
  pub readonly nodes: Map<Name, Node>,
  pub readonly strays: List<Record>,  // Records whose names are outside the zone.
}
  // The names between the apex and any name that exists all exist too.
  claim has_ancestors(@nodes, @apex)
  claim @nodes.has(@apex) and every name, _ in @nodes { name.is_within(@apex) }
  // Each record is filed under its own name and type.
  claim every name, node in @nodes { node.is_for(name) }

pub spec fn Node.is_for(self, name: Name) -> Bool {
  every kind, set in @sets {
    set.size > 0 and every record in set { record.kind == kind and record.owner.name == name }
  }
}

spec fn is_filed(nodes: Map<Name, Node>, record: Record) -> Bool {
  nodes.get(record.owner.name) is some(node)
    and node.sets.get(record.kind) is some(set)
    and set.has(record)
}

pub spec fn Zone.holds(self, record: Record) -> Bool { is_filed(@nodes, record) }

spec fn has_ancestors(nodes: Map<Name, Node>, apex: Name) -> Bool {
  every name, _ in nodes {
    every depth in apex.depth()..name.depth() { nodes.has(name.ancestor(depth)) }
  }
}

pub fn Zone.new(apex: Name, file: Size, take all: List<Record>, is_complete: Bool) -> Zone {
  claim result.apex == apex
  claim every record in old all {
    if record.owner.name.is_within(apex) { result.nodes.has(record.owner.name) }
  }

  // No record is lost, and none is made up.
  claim every record: Record {
    result.holds(record) == ((old all).has(record) and record.owner.name.is_within(apex))
  }

  claim result.strays == (old all).filter(record => not record.owner.name.is_within(apex))

  var nodes = Map<Name, Node>(), strays = List<Record>()
  nodes[apex] = Node { place: Place { file, line: 1 }, rests_on_forgotten_dots: false }
  for at, record in take all {
    invariant every other: Record {
      is_filed(nodes, other) == ((old all)[..at].has(other) and other.owner.name.is_within(apex))
    }

    if record.owner.name.is_within(apex) {
      add_record(edit nodes, apex, record)
    } else {
      strays.push(record)
    }
  }

  Zone { apex, file, is_complete, nodes, strays }
}

fn add_record(edit nodes: Map<Name, Node>, apex: Name, take record: Record) {
  proved require record.owner.name.is_within(apex)
  proved require every name, node in nodes { name.is_within(apex) and node.is_for(name) }

  claim every name, node in nodes { name.is_within(apex) and node.is_for(name) }
  claim every other: Record {
    is_filed(nodes, other) == (other == old record or is_filed(old nodes, other))
  }

  claim if has_ancestors(old nodes, apex) { has_ancestors(nodes, apex) }
  claim nodes.has((old record).owner.name)
  claim every name, _ in old nodes { nodes.has(name) }

  owner = record.owner.name
  place = record.place
  is_dot_forgotten = record.owner.has_forgotten_dot(apex)
  for depth in apex.depth()..owner.depth() {
    invariant if has_ancestors(old nodes, apex) { has_ancestors(nodes, apex) }
    invariant every done in apex.depth()..depth { nodes.has(owner.ancestor(done)) }
    invariant every name, node in nodes { name.is_within(apex) and node.is_for(name) }
    invariant every other: Record { is_filed(nodes, other) == is_filed(old nodes, other) }

    edit above = nodes.get_or_insert(owner.ancestor(depth), Node {
      place,
      rests_on_forgotten_dots: is_dot_forgotten,
    })

    if not is_dot_forgotten { above.rests_on_forgotten_dots = false }
  }

  edit node = nodes.get_or_insert(owner, Node { place, rests_on_forgotten_dots: is_dot_forgotten })
  if not is_dot_forgotten { node.rests_on_forgotten_dots = false }
  if node.sets.is_empty() { node.place = place }
  node.sets.get_or_insert(record.kind, []).push(record)
}

// Each case but `missing` holds the name of the node that decides the answer.
pub type Match =
  | exact(Name)
  | wildcard(Name)
  | delegated(Name)   // NS records hand the name to other servers.
  | redirected(Name)  // A DNAME record above the name makes it an alias.
  | missing

// Whether neither the name nor any name below it has records.
pub spec fn Zone.lacks(self, name: Name) -> Bool {
  every other, _ in @nodes { not other.is_within(name) }
}

// Whether no NS records below the apex hand the name to other servers.
pub spec fn Zone.keeps(self, name: Name) -> Bool {
  every other, node in @nodes {
    if other.depth() > @apex.depth() and name.is_within(other) { not node.sets.has(:ns) }
  }
}

// Whether no name above this one has a DNAME record or is delegated.
pub spec fn Zone.reaches(self, name: Name) -> Bool {
  every other, node in @nodes {
    if other.depth() < name.depth() and name.is_within(other) {
      not node.sets.has(:dname) and not @delegates(other)
    }
  }
}

// Whether the name's ancestor of this depth is the closest one that exists.
pub spec fn Zone.encloses_at(self, name: Name, depth: Int) -> Bool {
  0 <= depth < name.depth()
    and @nodes.has(name.ancestor(depth))
    and not @nodes.has(name.ancestor(depth + 1))
}

// What RFC 1034, RFC 4592 and RFC 6672 say that a server finds.
pub spec fn Zone.is_match(self, name: Name, found: Match) -> Bool {
  match found {
    :delegated(cut) => name.is_within(cut) and @reaches(cut) and @delegates(cut)
    :redirected(above) => name.is_within(above)
      and above.depth() < name.depth()
      and @reaches(above)
      and not @delegates(above)
      and @nodes.get(above) is some(node)
      and node.sets.has(:dname)
    :exact(own) => own == name and @nodes.has(name) and @reaches(name) and not @delegates(name)
    :wildcard(star) => @reaches(name)
      and @nodes.has(star)
      and @encloses_at(name, star.depth() - 1)
      and star == name.ancestor(star.depth() - 1).child("*")
    :missing => @reaches(name) and not @nodes.has(name) and every depth in 0..name.depth() {
      if @encloses_at(name, depth) { not @nodes.has(name.ancestor(depth).child("*")) }
    }
  }
}

pub fn Zone.find(self, name: Name) -> Match {
  require name.is_within(@apex)

  // A wildcard never answers for a name that has records, or that has a name below it.
  claim if result is :wildcard(_) | :missing { @lacks(name) }
  claim if result is :exact(_) | :wildcard(_) | :missing { @keeps(name) }
  claim if result is :exact(found) { found == name }

  claim @is_match(name, result)

  for depth in @apex.depth()..name.depth() {
    invariant @nodes.has(name.ancestor(depth))
    invariant every other, node in @nodes {
      if other.depth() < depth and name.is_within(other) {
        not node.sets.has(:dname) and not @delegates(other)
      }
    }

    invariant every other, node in @nodes {
      if @apex.depth() < other.depth() < depth and name.is_within(other) { not node.sets.has(:ns) }
    }

    above = name.ancestor(depth)
    if @delegates(above) { return :delegated(above) }
    if @nodes[above].has(:dname) { return :redirected(above) }

    // Only the wildcard right below the last name that exists can answer.
    if not @nodes.has(name.ancestor(depth + 1)) {
      star = above.child("*")
      return if @nodes.has(star) { :wildcard(star) } else { :missing }
    }
  }

  if @delegates(name) { :delegated(name) } else { :exact(name) }
}

pub fn Zone.delegates(self, name: Name) -> Bool {
  name != @apex and @nodes.get(name) is some(node) and node.has(:ns)
}

pub type Zones { pub readonly by_apex: Map<Name, Zone> }
  claim every apex, zone in @by_apex { zone.apex == apex }

pub spec fn Zones.is_outside(self, name: Name) -> Bool {
  every apex, _ in @by_apex { not name.is_within(apex) }
}

pub spec fn Zones.has(self, zone: Zone) -> Bool {
  @by_apex.get(zone.apex) is some(own) and identical(own, zone)
}

pub data RepeatedZone { apex: Name }

pub fn Zones.new() -> Zones { Zones { by_apex: Map() } }

pub fn Zones.add(edit self, take zone: Zone) {
  apex = zone.apex
  if @by_apex.has(apex) { fail RepeatedZone { apex } }

  @by_apex[apex] = zone
}

// The closest of the zones that the name is within.
pub fn Zones.holder(self, name: Name) -> read Zone? {
  from self

  claim (result is none) == @is_outside(name)
  claim if result is some(zone) { @has(zone) }
  claim if result is some(zone) {
    name.is_within(zone.apex) and every apex, _ in @by_apex {
      if name.is_within(apex) { apex.depth() <= zone.apex.depth() }
    }
  }

  for depth in reverse 0..name.depth() + 1 {
    invariant every apex, _ in @by_apex {
      if name.is_within(apex) { apex.depth() < depth }
    }

    if @by_apex.get(name.ancestor(depth)) is some(zone) { return zone }
  }

  none
}

// Whether a zone's records for a name are the ones that the world sees.
pub type Standing =
  | served
  | at_delegation
  | below_delegation(Name)
  | below_dname(Name)
  | in_closer_zone(Name)

// Whether nothing takes the name away from this zone: no delegation, DNAME record or closer zone.
pub spec fn Zones.answers_from(self, zone: Zone, name: Name) -> Bool {
  zone.reaches(name) and not zone.delegates(name) and every apex, _ in @by_apex {
    if name.is_within(apex) { apex.depth() <= zone.apex.depth() }
  }
}

// Whether the world sees this record of the zone.
pub spec fn Zones.serves(self, zone: Zone, record: Record) -> Bool {
  name = record.owner.name
  @answers_from(zone, name)
    or (zone.reaches(name) and zone.delegates(name) and record.kind is :ns | :ds | :nsec | :rrsig)
}

pub fn Zones.standing(self, zone: Zone, name: Name) -> Standing {
  proved require @has(zone)

  claim (result == :served) == @answers_from(zone, name)
  claim (result == :at_delegation) == (zone.reaches(name) and zone.delegates(name))

  match zone.find(name) {
    :delegated(cut) => if cut == name { :at_delegation } else { :below_delegation(cut) }
    :redirected(above) => :below_dname(above)
    else => {
      holder = @holder(name) else panic("the zone is one of these")
      if holder.apex == zone.apex { :served } else { :in_closer_zone(holder.apex) }
    }
  }
}

pub fn Standing.serves(self, kind: Kind) -> Bool {
  self == :served or (self == :at_delegation and kind is :ns | :ds | :nsec | :rrsig)
}
