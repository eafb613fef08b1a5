// A slow, plain model of DNS, on small generated zones. It works on the text of names, and calls
// none of the program's code. worlds.tests draws the zones.

// There are few names, so that records often meet.
pub table Host | text: Str {
  a            | "a.example.com."
  b            | "b.example.com."
  star         | "*.example.com."
  a_a          | "a.a.example.com."
  b_a          | "b.a.example.com."
  star_a       | "*.a.example.com."
  a_b_a        | "a.b.a.example.com."
  a_b          | "a.b.example.com."
  star_b       | "*.b.example.com."
  top          | "example.com."
  sibling      | "example.net."
  elsewhere    | "a.example.net."
}

pub type Data =
  | ipv4
  | ipv6
  | note
  | cname(Host)
  | dname(Host)
  | alias(Host)
  | delegation
  | mail(Host)
  | senders(Terms)
  | garbled
  | nsec3
  | rrsig

pub type Term = include(Host) | a(Host) | mx(Host)
pub type Terms = List<Term> where it.size <= 4

// A row goes in the closest zone's file, unless it was left in the parent's.
pub data Row { owner: Host, data: Data, is_left_in_parent: Bool = false }

// Whether a zone's file was supplied, and whether it has an $INCLUDE line.
pub type Supply = absent | whole | partial

pub data World { rows: List<Row>, is_parent_partial: Bool, child: Supply, sibling: Supply }

const parent = "example.com."

// Each file's zone, and whether it's partial.
fn World.files(self) -> List<(Text, Bool)> {
  var files: List<(Text, Bool)> = [(parent, @is_parent_partial)]
  if @child != :absent { files.push(("a.example.com.", @child == :partial)) }
  if @sibling != :absent { files.push(("example.net.", @sibling == :partial)) }
  files
}

fn is_at_or_below(name: Str, above: Str) -> Bool { name == above or name.ends_with(".{above}") }

fn World.closest_zone(self, name: Str) -> Text? {
  @files().map(file => file.0).filter(apex => is_at_or_below(name, apex)).max_by(apex => apex.size)
}

fn World.zone_of(self, row: Row) -> Text {
  if row.is_left_in_parent { parent } else { @closest_zone(row.owner.text) else parent }
}

fn Row.line(self) -> Text {
  value: Text = match @data {
    :ipv4 => "A 192.0.2.1"
    :ipv6 => "AAAA 2001:db8::1"
    :note => "TXT note"
    :cname(target) => "CNAME {target.text}"
    :dname(target) => "DNAME {target.text}"
    :alias(target) => "ALIAS {target.text}"
    :delegation => "NS ns.example.org."
    :mail(target) => "MX 10 {target.text}"
    :senders(terms) => "TXT \"v=spf1 {terms.map(term => term.written()).join(" ")}\""
    :garbled => "? ?"
    :nsec3 => "NSEC3 1 0 0 - 2t7b4g4vsa5smi47k61mv5bv1a22bojr A"
    :rrsig => "RRSIG NSEC3 13"
  }

  "{@owner.text} {value}"
}

fn Term.written(self) -> Text {
  match self {
    :include(host) => "include:{host.text}"
    :a(host) => "a:{host.text}"
    :mx(host) => "mx:{host.text}"
  }
}

// Each file begins with its $ORIGIN line, and has a blank line for each row of the other files.
pub fn World.texts(self) -> List<Text> {
  @files().map(((apex, is_partial)) => {
    lines = @rows.map(row => if @zone_of(row) == apex { row.line() } else { "" })
    "$ORIGIN {apex}\n{lines.join("\n")}\n{if is_partial { "$INCLUDE more" } else { "" }}"
  })
}

// The position of a row's file, and its line there.
pub fn World.place_of(self, index: Size) -> (Int, Int) {
  file = @files().find_where(file => file.0 == @zone_of(@rows[index])) else panic("it has a file")
  (file, index + 2)
}

data Zone { apex: Text, rows: List<Row>, is_partial: Bool }

fn World.zone_for(self, name: Str) -> Zone? {
  apex = try @closest_zone(name)
  rows = @rows.filter(row => @zone_of(row) == apex and is_at_or_below(row.owner.text, apex))
  Zone { apex, rows, is_partial: @files().has((apex, true)) }
}

fn Zone.data_at(self, name: Str) -> List<Data> {
  @rows.filter(row => row.owner.text == name).map(row => row.data)
}

fn Zone.exists(self, name: Str) -> Bool {
  name == @apex or @rows.any(row => is_at_or_below(row.owner.text, name))
}

// The highest row that takes the name away: a delegation at or above it, or a DNAME above it.
fn Zone.diversion(self, name: Str) -> Row? {
  @rows
    .filter(
      row => is_at_or_below(name, row.owner.text) and match row.data {
        :delegation => row.owner.text != @apex
        :dname(_) => row.owner.text != name
        else => false
      }
    )
    .min_by(row => (row.owner.text.size, row.data != :delegation))
}

fn Zone.source_of(self, name: Str) -> Text {
  if @exists(name) { return name }

  var encloser = name
  while not @exists(encloser) { encloser = encloser.cut('.').1 else panic("the apex exists") }
  "*.{encloser}"
}

pub type Wanted = address | a | aaaa | mx | txt | srv | ns | ptr

fn Wanted.is_address(self) -> Bool { self is :address | :a | :aaaa }

pub type Outcome = found(Text) | no_records(Text) | no_name | circle | endless | unknown

type Step = go_to(Text) | done(Outcome)

fn World.step(self, name: Str, wanted: Wanted) -> Step {
  zone = @zone_for(name) else return :done(:unknown)
  if zone.diversion(name) is some(row) {
    :dname(target) = row.data else return :done(:unknown)
    return :go_to(name.trim_suffix(row.owner.text) + target.text)
  }

  source = zone.source_of(name)
  if zone.is_partial and not zone.exists(name) { return :done(:unknown) }
  if not zone.exists(source) { return :done(:no_name) }
  if zone.diversion(source) is not none { return :done(:unknown) }

  own = zone.data_at(source)
  if own.first_where(data => data is :cname(_)) is some(:cname(target)) {
    return :go_to(target.text)
  }

  if own.any(data => answers(data, wanted)) { return :done(:found(source)) }
  if own.has(:garbled) { return :done(:unknown) }
  if wanted.is_address() and own.first_where(data => data is :alias(_)) is some(:alias(target)) {
    return :go_to(target.text)
  }

  :done(if zone.is_partial { :unknown } else { :no_records(source) })
}

fn answers(data: Data, wanted: Wanted) -> Bool {
  match wanted {
    :address => data is :ipv4 | :ipv6
    :a => data == :ipv4
    :aaaa => data == :ipv6
    :txt => data is :note | :senders(_)
    :mx => data is :mail(_)
    :ns => data == :delegation
    :srv | :ptr => false
  }
}

// `path` has each name that was asked for, in order.
pub data Lookup { path: List<Text>, outcome: Outcome }

pub fn World.look_up(self, start: Str, wanted: Wanted) -> Lookup {
  var path: List<Text> = [start]
  for _ in 0..=32 {
    match @step(path[path.size - 1], wanted) {
      :done(outcome) => return Lookup { path, outcome }
      :go_to(next) if path.has(next) and path.size <= 32 => return Lookup {
        path: path + [next],
        outcome: :circle,
      }
      :go_to(next) => path.push(next)
    }
  }

  Lookup { path: path[..33], outcome: :endless }
}

// The lookup of an address, unless that of IPv4 or IPv6 alone never ends.
pub fn World.look_up_host(self, start: Str) -> Lookup {
  alone = [Wanted.a, :aaaa].map(family => @look_up(start, family))
  alone.first_where(lookup => lookup.outcome is :circle | :endless) else @look_up(start, :address)
}

// Whether the world sees the records that this row's file has for its name.
pub fn World.serves(self, row: Row) -> Bool {
  zone = @zone_for(row.owner.text) else return false
  zone.apex == @zone_of(row) and zone.diversion(row.owner.text) is none
}

// Whether a supplied zone would have the name, and has nothing at it or below it.
pub fn World.lacks(self, name: Str) -> Bool {
  @zone_for(name) is some(zone) and zone.diversion(name) is none and not zone.exists(name)
}

// The names that a row points to.
pub fn Row.mentions(self) -> List<Host> {
  match @data {
    :cname(host) | :dname(host) | :alias(host) | :mail(host) => [host]
    :senders(terms) => terms.map(term => term.host())
    else => []
  }
}

fn Term.host(self) -> Host {
  match self {
    :include(host) | :a(host) | :mx(host) => host
  }
}

// What a receiver meets when it follows one term of a sender list.
type Reply = list(Size) | no_list | matches | empty | never_ends | unknown

// The rows that have a sender list for this name, in this zone's file.
fn World.lists_at(self, apex: Str, name: Str) -> List<Size> {
  List.filled_by(@rows.size, index => Size(index)).filter(index => {
    row = @rows[index]
    row.data is :senders(_) and row.owner.text == name and @zone_of(row) == apex
  })
}

fn World.reply(self, term: Term) -> Reply {
  lookup = match term {
    :include(host) => @look_up(host.text, :txt)
    :a(host) => @look_up(host.text, :address)
    :mx(host) => @look_up(host.text, :mx)
  }

  if lookup.outcome == :unknown { return :unknown }
  if term is not :include(_) {
    return match lookup.outcome {
      :found(_) => :matches
      :no_name | :no_records(_) => :empty
      else => :never_ends
    }
  }

  :found(source) = lookup.outcome else return :no_list
  zone = @last_zone(lookup)
  if @lists_at(zone.apex, source).first() is some(index) { return :list(index) }
  if zone.is_partial or zone.data_at(source).has(:garbled) { :unknown } else { :no_list }
}

fn World.replies(self, index: Size) -> List<Reply> {
  :senders(terms) = @rows[index].data else return []
  terms.map(term => @reply(term))
}

// The rows whose lists this one leads to, starting with itself.
fn World.reached(self, start: Size) -> List<Size> {
  var reached: List<Size> = [start], done = 0
  while done < reached.size {
    for reply in @replies(reached[done]) {
      if reply is :list(next) { _ = reached.push_unique(next) }
    }

    done += 1
  }

  reached
}

// Whether a receiver gives up at this very list.
fn World.is_faulty(self, index: Size) -> Bool {
  row = @rows[index]
  @lists_at(@zone_of(row), row.owner.text).any(other => @rows[other].data != row.data)
    or @replies(index)
      .any(reply => reply == :no_list or (reply is :list(next) and @reached(next).has(index)))
}

fn World.leads_to_fault(self, index: Size) -> Bool {
  @reached(index).any(other => @is_faulty(other))
}

fn World.lookup_count(self, index: Size) -> Int {
  @replies(index).sum(reply => if reply is :list(next) { 1 + @lookup_count(next) } else { 1 })
}

fn World.empty_count(self, index: Size) -> Int {
  @replies(index).sum(reply => match reply {
    :list(next) => @empty_count(next)
    :empty => 1
    else => 0
  })
}

// The problems on the line of a row that has a sender list.
pub fn World.sender_problems(self, index: Size) -> List<Text> {
  row = @rows[index]
  if not is_at_or_below(row.owner.text, @zone_of(row)) { return ["outside_zone"] }
  if not @serves(row) { return ["hidden_record"] }

  first = @lists_at(@zone_of(row), row.owner.text)[0]
  if first != index {
    return if @rows[first].data == row.data { [] } else { ["rival_sender_lists"] }
  }

  var problems = List<Text>()
  for reply in @replies(index) {
    match reply {
      :matches => {}
      :empty | :never_ends => problems.push("unused_sender_term")
      :unknown => problems.push("unverified_target")
      :no_list => problems.push("missing_sender_list")
      :list(next) if @reached(next).has(index) => problems.push("sender_list_loop")
      :list(next) => if @leads_to_fault(next) { problems.push("includes_broken_list") }
    }
  }

  for at, reply in @replies(index) {
    if reply is :matches | :list(_) and @lacks(row.mentions()[at].text) {
      problems.push("wildcard_target")
    }
  }

  if @leads_to_fault(index) { return problems }

  if @lookup_count(index) > 10 {
    problems.push("too_many_lookups")
  } else if @empty_count(index) > 2 {
    problems.push("too_many_empty_lookups")
  }

  problems
}

// The errors and the unverified findings about a row's target, if it's one that gets followed.
pub fn World.target_problems(self, row: Row) -> List<Text> {
  (:cname(target) | :dname(target) | :alias(target) | :mail(target)) = row.data else return []
  if not @serves(row) { return [] }

  lookup = @look_up_host(target.text)
  var outcome = lookup.outcome
  if row.data is :dname(_) and outcome != :unknown and @stands_by_itself(lookup) {
    outcome = :found(target.text)
  }

  if row.data is :dname(_) and outcome is not (:circle | :endless) {
    below = @look_up_host("*.{target.text}").outcome
    if below is :circle | :endless { outcome = below }
  }

  match outcome {
    :found(_) => []
    :no_records(_) if row.data is :dname(_) => []
    :no_records(source) if row.data is :cname(_) and @has_records(target.text, source) => []
    :no_records(_) => ["missing_address"]
    :no_name => ["missing_target"]
    :circle => ["alias_loop"]
    :endless => ["endless_aliases"]
    :unknown => ["unverified_target"]
  }
}

// Whether the name exists, once any DNAME records above it have renamed it.
fn World.stands_by_itself(self, lookup: Lookup) -> Bool {
  for name in lookup.path {
    zone = @zone_for(name) else return false
    if zone.diversion(name) is none { return zone.exists(name) }
  }

  false
}

fn World.has_records(self, start: Str, source: Str) -> Bool {
  not @last_zone(@look_up(start, :address)).data_at(source).is_empty()
}

fn World.last_zone(self, lookup: Lookup) -> Zone {
  @zone_for(lookup.path[lookup.path.size - 1]) else panic("a zone answered")
}

// Every delegation has the same server, so a lookup that leaves is known by its last name.
type Answer = values(Set<Data>) | nothing | leaves(Text) | unread

fn World.answer(self, name: Str, wanted: Wanted) -> Answer {
  lookup = @look_up(name, wanted)
  last = lookup.path[lookup.path.size - 1]
  match lookup.outcome {
    :found(source) =>
      :values(Set.of(@last_zone(lookup).data_at(source).filter(data => answers(data, wanted))))
    :unknown => if @hands_on(last) { :leaves(last) } else { :unread }
    else => :nothing
  }
}

fn World.hands_on(self, name: Str) -> Bool {
  zone = @zone_for(name) else return true
  zone.diversion(name) is not none
    or (not zone.is_partial and zone.diversion(zone.source_of(name)) is not none)
}

// Every name that can exist is a host.
fn World.has_name(self, name: Str) -> Bool {
  @files().any(file => file.0 == name) or @rows.any(row => {
    is_at_or_below(row.owner.text, name) and is_at_or_below(name, @zone_of(row))
  })
}

fn World.is_hashed(self, name: Str) -> Bool {
  own = @rows.filter(row => row.owner.text == name and is_at_or_below(name, @zone_of(row)))
  own.any(row => row.data == :nsec3) and own.all(row => row.data is :nsec3 | :rrsig)
}

fn World.own_data(self, name: Str) -> List<Data> {
  zone = @zone_for(name) else return []
  zone.data_at(name)
}

fn World.points_at_top(self, name: Str) -> Bool {
  @own_data(name).first_where(data => data is :cname(_)) is some(:cname(target))
    and @files().any(file => file.0 == target.text)
}

// Whether the name's address lookup ends where an ALIAS sits beside just one of A and AAAA.
fn World.ends_at_alias_for_one_family(self, name: Str) -> Bool {
  lookup = @look_up(name, :address)
  :found(source) = lookup.outcome else return false
  own = @last_zone(lookup).data_at(source)
  own.any(data => data is :alias(_)) and own.has(:ipv4) != own.has(:ipv6)
}

// What `compare` says of each name and question, in order.
pub fn changes_between(before: World, after: World) -> List<Text> {
  var found = List<Text>()
  for name in Host.all.map(host => host.text).sorted() {
    sides = [before, after].filter(side => side.has_name(name))
    if sides.all(side => side.is_hashed(name)) { continue }

    is_alias_of_top = before.points_at_top(name) or after.points_at_top(name)
    own = before.own_data(name) + after.own_data(name)
    asks_each_family = [before, after].any(side => side.ends_at_alias_for_one_family(name))
    var unverified = 0
    for wanted in Wanted.all {
      if wanted.is_address() and asks_each_family == (wanted == :address) { continue }
      if is_alias_of_top
          and not wanted.is_address()
          and not own.any(data => answers(data, wanted)) {
        continue
      }

      (had, has) = (before.answer(name, wanted), after.answer(name, wanted))
      if had == has { continue }

      verdict = match (had, has) {
        (:values(_), :nothing) => "lost"
        (:nothing, :values(_)) => "gained"
        (:values(_), :values(_)) => "changed"
        else => {
          unverified += 1
          if unverified > 1 { continue }

          is_lost = had is :leaves(_) and after.answer(name, :address) == :nothing
          if is_lost { "lost" } else { "unverified" }
        }
      }

      found.push("{name} {wanted.name} {verdict}")
    }
  }

  found
}
