// The types of record, and how each one's value is read.
import addr
import ./entries { Line, Token }
import ./names { Mention, Name }

const max_string_bytes = 255  // This limit comes from RFC 1035.

// ALIAS and ANAME aren't standard, but many hosting companies offer them. They copy the addresses
// of their target, and may sit beside other records.
pub type Kind =
  | a
  | aaaa
  | cname
  | dname
  | alias
  | aname
  | ns
  | mx
  | srv
  | ptr
  | soa
  | txt
  | spf
  | afsdb
  | apl
  | caa
  | cdnskey
  | cds
  | cert
  | csync
  | dhcid
  | dlv
  | dnskey
  | ds
  | eui48
  | eui64
  | hinfo
  | hip
  | https
  | ipseckey
  | key
  | kx
  | loc
  | naptr
  | nsec
  | nsec3
  | nsec3param
  | openpgpkey
  | rp
  | rrsig
  | sig
  | smimea
  | sshfp
  | svcb
  | tlsa
  | uri
  | zonemd
  | unknown

pub Kind is Shown {
  fn text(self) -> Text { @name.upper_ascii() }
}

pub fn parse_kind(word: [u8]) -> Kind {
  Kind.from_name(word.lower_ascii().utf8_lossy()) else :unknown
}

// An SOA record's value. Its four times are in seconds.
pub data Authority { server: Mention, contact: Mention, serial: u32, times: List<u32> }

// Whether a server would take the two as one record, however each was spelled.
pub fn Authority.is_same_as(self, other: Authority) -> Bool {
  @server.name == other.server.name
    and @contact.name == other.contact.name
    and @serial == other.serial
    and @times == other.times
}

pub type Value =
  | address(addr.Addr)
  | target(Mention)
  | authority(Frozen<Authority>)
  // Readers join a TXT record's strings, but DNS tells two records apart by where they're split.
  | text(joined: List<u8>, string_sizes: List<Int>)
  | other   // The checker has no use for the value.
  | unread  // The line couldn't be read, so nothing can be concluded from it.

// `file` is the file's position on the command line.
pub data Place { file: Size, line: Line }

// The numbers before an SRV record's target. An MX record has just a priority, and others have
// none.
pub data Numbers { priority: u16 = 0, weight: u16 = 0, port: u16 = 0 }

pub data Record {
  place: Place,
  owner: Mention,
  is_indented: Bool,  // Then its name is the one that a line above it gives.
  kind: Kind,
  value: Value,
  numbers: Numbers,
  written_value: Text,
}

pub fn Record.target(self) -> read Name? {
  if @value is :target(mention) { mention.name } else { none }
}

// An MX or SRV record whose target is "." says that there's no such service (RFC 7505, RFC 2782).
pub fn Record.means_no_service(self) -> Bool { @kind is :mx | :srv and @target()?.depth() == 0 }

// The target, unless it's the "." that means "no service".
pub fn Record.real_target(self) -> read Name? {
  if @means_no_service() { none } else { @target() }
}

pub fn Record.authority(self) -> read Authority? {
  if @value is :authority(authority) { authority } else { none }
}

pub type BadValue = malformed(Text) | address_as_name(Text) | url_as_name(Text) | long_string(Int)

// Shows tokens much as they were written, in printable ASCII.
pub fn show(tokens: [Token]) -> Text {
  tokens
    .map(token => {
      text = names.escaped(token.text)
      if token.is_quoted { "\"{text}\"" } else { text }
    })
    .join(" ")
}

pub fn parse_value(kind: Kind, tokens: [Token], origin: Name) -> Value {
  if tokens.is_empty() { fail BadValue.malformed("the {kind} record has no value") }

  match kind {
    :a => {
      [token] = tokens else fail expected(kind, "one IPv4 address")
      some(:v4(number)) = addr.parse(token.text) else fail expected(kind, "one IPv4 address")
      :address(:v4(number))
    }
    :aaaa => {
      [token] = tokens else fail expected(kind, "one IPv6 address")
      some(:v6(high, low)) = addr.parse(token.text) else fail expected(kind, "one IPv6 address")
      :address(:v6(high, low))
    }
    :cname | :dname | :alias | :aname | :ns | :ptr => {
      [name] = tokens else fail expected(kind, "one name")
      :target(parse_target(name, origin))
    }
    :mx => {
      if parse_numbers(kind, tokens) is none { fail expected(kind, "a priority and a name") }
      :target(parse_target(tokens[1], origin))
    }
    :srv => {
      if parse_numbers(kind, tokens) is none {
        fail expected(kind, "a priority, a weight, a port and a name")
      }

      :target(parse_target(tokens[3], origin))
    }
    :soa => {
      fields = "a server, a contact, a serial number and four times"
      if tokens.size != 7 { fail expected(kind, fields) }

      serial = parse_u32(tokens[2]) else fail expected(kind, fields)
      times = tokens[3..].map(token => parse_duration(token) else fail expected(kind, fields))
      (server, contact) = (parse_name(tokens[0], origin), parse_name(tokens[1], origin))
      :authority(Frozen.of(Authority { server, contact, serial, times }))
    }
    :txt | :spf => {
      strings = tokens.map(parse_string)
      :text(strings.flat_map(string => string), strings.map(string => Int(string.size)))
    }
    else => :other
  }
}

// Returns none unless these are the fields of an MX or SRV record.
pub fn parse_numbers(kind: Kind, tokens: [Token]) -> Numbers? {
  match tokens {
    [priority, _] if kind == :mx => Numbers { priority: try parse_u16(priority) }
    [priority, weight, port, _] if kind == :srv => Numbers {
      priority: try parse_u16(priority),
      weight: try parse_u16(weight),
      port: try parse_u16(port),
    }
    else => none
  }
}

fn expected(kind: Kind, what: Str) -> BadValue { :malformed("the {kind} record needs {what}") }

pub fn parse_name(token: Token, origin: Name) -> Mention {
  names.parse_mention(token.text, origin) catch e {
    fail BadValue.malformed("{show([token])} isn't a valid name: {e.reason}")
  }
}

fn parse_target(token: Token, origin: Name) -> Mention {
  if addr.parse(token.text.strip_suffix(".") else token.text) is some(address) {
    fail BadValue.address_as_name("{address}")
  }

  if token.text.contains("://") { fail BadValue.url_as_name(show([token])) }

  parse_name(token, origin)
}

fn parse_string(token: Token) -> List<u8> {
  var bytes = List<u8>(), at = 0
  while at < token.text.size {
    byte = names.read_byte(token.text, edit at)
      else fail BadValue.malformed("the text has a backslash that doesn't begin a valid escape")
    bytes.push(byte)
  }

  if bytes.size > max_string_bytes { fail BadValue.long_string(bytes.size) }

  bytes
}

fn parse_u16(token: Token) -> u16? { u16.of(try token.text.to_u64()) }
fn parse_u32(token: Token) -> u32? { u32.of(try token.text.to_u64()) }

pub fn is_duration(token: Token) -> Bool { parse_duration(token) is not none }

// Accepts seconds, such as 3600, or numbers with units, such as 1h30m, that fit in 32 bits.
fn parse_duration(token: Token) -> u32? {
  var seconds: i128 = 0, rest = token.text
  loop {
    digits = rest.find_where(byte => not byte.is_digit()) else rest.size
    count = try rest[..digits].to_u64()
    unit = try unit_seconds((rest.get(digits) else 's').lower_ascii())
    seconds += i128(count) * unit
    total = try u32.of(seconds)
    if digits + 1 >= rest.size { return total }

    rest = rest[digits + 1..]
  }
}

table unit_seconds(unit: u8) -> Int? {
  's'  => 1
  'm'  => 60
  'h'  => 3600
  'd'  => 86_400
  'w'  => 604_800
  else => none
}
