// Domain names, and how they're written in a zone file.

// These limits come from RFC 1035.
const max_label_bytes = 63
const max_name_bytes = 255

// Any two letters count too. A miss here only costs a hint about a dot, or a request for --origin.
const common_top_level_domains: List<Text> = """
  com net org edu gov mil int arpa info biz name pro app dev cloud online site shop store tech xyz
  email host hosting page blog network systems services microsoft google aws goog test example
  """.words()
  .map(word => "{word}")

pub type Label = List<u8>

// The labels run from the root down, so www.example.com is com, example, www. They're put in lower
// case when the name is made, so no comparison has to remember to ignore case.
pub type Name { pub readonly labels: List<Label> }
  claim every label in @labels { has_no_capitals(label) }

spec fn has_no_capitals(label: [u8]) -> Bool {
  every byte in label { not ('A' <= byte <= 'Z') }
}

pub table BadName | reason: Str {
  empty_label     | "it has two dots in a row, or begins with one"
  long_label      | "one of its parts is longer than 63 characters"
  long_name       | "it's longer than 253 characters"
  bad_escape      | "it has a backslash that isn't followed by a character or a number up to 255"
}

// A name as a zone file mentions it. If it has no final dot, the first `appended` of its labels
// come from the origin.
pub data Mention { name: Name, appended: Size = 0 } where appended <= name.labels.size

pub fn root() -> Name { Name { labels: [] } }

pub fn Name.depth(self) -> Size { @labels.size }

// Whether this is `other` or a name below it.
pub fn Name.is_within(self, other: Name) -> Bool {
  claim result
    == (other.depth() <= @depth()
      and every at in 0..other.depth() { @labels[at] == other.labels[at] })

  other.depth() <= @depth() and @labels[..other.depth()] == other.labels[..]
}

pub fn Name.ancestor(self, depth: Size) -> Name {
  require depth <= @depth()

  Name { labels: @labels[..depth] }
}

pub fn Name.child(self, label: [u8]) -> Name { Name { labels: @labels + [label.lower_ascii()] } }

// Whether the leftmost label is `label`, which is in lower case.
pub fn Name.begins_with(self, label: [u8]) -> Bool {
  @labels.last() is some(own) and own[..] == label
}

// Names such as _dmarc and _sip._tcp hold settings, and nobody visits them.
pub fn Name.is_for_a_service(self) -> Bool { @labels.any(label => label.starts_with("_")) }

// Names in in-addr.arpa and ip6.arpa stand for addresses, and are asked for their PTR records.
pub fn Name.is_reverse(self) -> Bool {
  [top, family, ..] = @labels else return false
  top[..] == "arpa" and (family[..] == "in-addr" or family[..] == "ip6")
}

// Whether it has two parts or more, and ends in a common or two-letter top-level domain.
pub fn Name.looks_complete(self) -> Bool {
  [top, _, ..] = @labels else return false
  (top.size == 2 and top.all(byte => byte.is_letter()))
    or common_top_level_domains.any(known => known.bytes == top[..])
}

// Puts `origin` in place of the top `depth` labels, or returns none if the name would be too long.
pub fn Name.moved(self, depth: Size, origin: Name) -> Name? {
  require depth <= @depth()

  spec labels = origin.labels + @labels[depth..]
  claim (result is none) == (1 + labels.sum(label => label.size + 1) > 255)
  claim if result is some(moved) { moved.labels == labels }

  name = Name { labels: origin.labels + @labels[depth..] }
  if name.fits() { name } else { none }
}

fn Name.fits(self) -> Bool { 1 + @labels.sum(label => label.size + 1) <= max_name_bytes }

pub Name is Shown {
  fn text(self) -> Text {
    if @labels.is_empty() { return "." }

    @labels.reversed().map(label => escaped(label, `.\ `)).join(".")
  }
}

// Writes bytes as printable ASCII, with \DDD for the rest and for those in `special`.
pub fn escaped(bytes: [u8], special: [u8] = "") -> Text {
  var text = ""
  for byte in bytes {
    if ' ' <= byte <= '~' and not special.has(byte) {
      text.push(byte)
    } else {
      text.add("\\{Int(byte).zero_pad(3)}")
    }
  }

  text
}

// Reads the byte at `at`, which may be written as \X or \DDD, and moves past it.
pub fn read_byte(written: [u8], edit at: Int) -> u8? {
  first = try written.get(at)
  at += 1
  if first != '\\' { return first }

  second = try written.get(at)
  if not second.is_digit() {
    at += 1
    return second
  }

  digits = try written.slice(at, at + 3)
  at += 3
  u8.of(try digits.parse_digits(10))
}

// Returns the name that's spelled out, and whether it ends with a dot.
fn read_labels(written: [u8]) -> (Name, Bool) {
  if written == "." { return (root(), true) }

  var labels: List<Label> = [[]], at = 0
  while at < written.size {
    if written[at] == '.' {
      labels.push([])
      at += 1
    } else {
      byte = read_byte(written, edit at) else fail BadName.bad_escape
      labels[labels.size - 1].push(byte)
    }
  }

  has_final_dot = labels.size > 1 and labels[labels.size - 1].is_empty()
  if has_final_dot { labels.truncate(labels.size - 1) }
  if labels.any(label => label.is_empty()) { fail BadName.empty_label }
  if labels.any(label => label.size > max_label_bytes) { fail BadName.long_label }

  name = Name { labels: labels.reversed().map(label => label.lower_ascii()) }
  if not name.fits() { fail BadName.long_name }

  (name, has_final_dot)
}

// Reads a name that's complete with or without its final dot, as people type it.
pub fn parse(written: [u8]) -> Name { read_labels(written).0 }

// Reads a name in a zone file, where `@` is the origin and a name with no final dot is below it.
pub fn parse_mention(written: [u8], origin: Name) -> Mention {
  if written == "@" { return Mention { name: origin } }

  (name, has_final_dot) = read_labels(written)
  if has_final_dot { return Mention { name } }

  Mention { name: name.moved(0, origin) else fail BadName.long_name, appended: origin.depth() }
}

// The name that this would be with a final dot, or none if a dot would change nothing.
pub fn Mention.with_final_dot(self) -> Name? {
  if @appended == 0 { none } else { Name { labels: @name.labels[@appended..] } }
}

// A dot was surely forgotten if the name spells out the zone's, which is then added again.
pub fn Mention.has_forgotten_dot(self, apex: Name) -> Bool {
  written = @name.labels[@appended..]
  @appended > 0 and 0 < apex.depth() <= written.size and written[..apex.depth()] == apex.labels[..]
}
