// The supplied zones, and how a server finds a name in one (RFC 1034 section 4.3.2, and RFC 4592).
import ./names { Name }
import ./records { Kind, Place, Record }

// The records of one name, by type. A name that only has names below it has an empty node.
pub data Node {
  place: Place,  // The first line that makes the name exist.
  sets: Map<Kind, List<Record>> = Map(),
}

pub fn Node.has(self, kind: Kind) -> Bool { @sets.has(kind) }

pub fn Node.of_kind(self, kind: Kind) -> [Record] {
  from self

  if @sets.get(kind) is some(set) { set } else { [] }
}

pub type Zone {
  pub readonly apex: Name,
  pub readonly file: Size,
  pub readonly is_complete: Bool,
  pub readonly nodes: Map<Name, Node>,
  pub readonly strays: List<Record>,  // Records whose names are outside the zone.
}

pub fn Zone.new(apex: Name, file: Size, take all: List<Record>, is_complete: Bool) -> Zone {
  var nodes = Map<Name, Node>(), strays = List<Record>()
  nodes[apex] = Node { place: Place { file, line: 1 } }
  for record in take all {
    owner = record.owner.name
    place = record.place
    if not owner.is_within(apex) {
      strays.push(record)
      continue
    }

    for depth in apex.depth()..owner.depth() {
      _ = nodes.get_or_insert(owner.ancestor(depth), Node { place })
    }

    nodes.get_or_insert(owner, Node { place }).sets.get_or_insert(record.kind, []).push(record)
  }

  Zone { apex, file, is_complete, nodes, strays }
}

// Each case but `missing` holds the name of the node that decides the answer.
pub type Match =
  | exact(Name)
  | wildcard(Name)
  | delegated(Name)   // NS records hand the name to other servers.
  | redirected(Name)  // A DNAME record above the name makes it an alias.
  | missing

pub fn Zone.find(self, name: Name) -> Match {
  require name.is_within(@apex)

  for depth in @apex.depth()..name.depth() {
    above = name.ancestor(depth)
    if @delegates(above) { return :delegated(above) }
    if @nodes[above].has(:dname) { return :redirected(above) }

    // Only the wildcard right below the last name that exists can answer.
    if not @nodes.has(name.ancestor(depth + 1)) {
      star = above.child("*")
      return if @nodes.has(star) { :wildcard(star) } else { :missing }
    }
  }

  if @delegates(name) { :delegated(name) } else { :exact(name) }
}

pub fn Zone.delegates(self, name: Name) -> Bool {
  name != @apex and @nodes.get(name) is some(node) and node.has(:ns)
}

pub type Zones { pub readonly by_apex: Map<Name, Zone> }

pub data RepeatedZone { apex: Name }

pub fn Zones.new() -> Zones { Zones { by_apex: Map() } }

pub fn Zones.add(edit self, take zone: Zone) {
  apex = zone.apex
  if @by_apex.has(apex) { fail RepeatedZone { apex } }

  @by_apex[apex] = zone
}

// The closest of the zones that the name is within.
pub fn Zones.holder(self, name: Name) -> read Zone? {
  from self

  for depth in reverse 0..name.depth() + 1 {
    if @by_apex.get(name.ancestor(depth)) is some(zone) { return zone }
  }

  none
}

// Whether a zone's records for a name are the ones that the world sees.
pub type Standing =
  | served
  | at_delegation
  | below_delegation(Name)
  | below_dname(Name)
  | in_closer_zone(Name)

pub fn Zones.standing(self, zone: Zone, name: Name) -> Standing {
  match zone.find(name) {
    :delegated(cut) => if cut == name { :at_delegation } else { :below_delegation(cut) }
    :redirected(above) => :below_dname(above)
    else => {
      holder = @holder(name) else panic("the zone is one of these")
      if holder.apex == zone.apex { :served } else { :in_closer_zone(holder.apex) }
    }
  }
}

pub fn Standing.serves(self, kind: Kind) -> Bool {
  self == :served or (self == :at_delegation and kind is :ns | :ds | :nsec | :rrsig)
}
