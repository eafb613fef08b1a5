// Reads a sender list: the SPF record that says which servers may send a domain's mail (RFC 7208).
import addr
import ./names { Name }

pub type Mechanism = include | redirect | a | mx | ptr | exists

pub type Domain =
  | own
  | named(Name)
  | computed  // It has a macro, so it depends on the message.

// A term for which the receiver has to query DNS.
pub data Lookup { mechanism: Mechanism, domain: Domain, written: Text }

pub data SenderList {
  lookups: List<Lookup> = [],  // Those that a receiver can reach, in its order.
  allows_everyone: Bool = false,
  open_networks: List<Text> = [],   // Terms such as ip4:0.0.0.0/0, which allow everyone too.
  first_unreachable: Text? = none,  // A term that `all` keeps from ever being used.
  ignored: List<Text> = [],         // Mechanisms with = in place of :, which receivers skip.
}

pub data BadTerm { written: Text }

type Term = lookup(Lookup) | all(is_pass: Bool) | network(is_open: Bool) | modifier | mistyped

pub fn is_sender_list(text: [u8]) -> Bool { text.cut(' ').0.equals_no_case_ascii("v=spf1") }

pub fn parse(text: [u8]) -> SenderList {
  require is_sender_list(text)

  var list = SenderList {}, has_all = false
  var redirect: Lookup? = none
  for word in text["v=spf1".size..].split(' ') {
    if word.is_empty() { continue }

    written = names.escaped(word)
    term = parse_term(word.lower_ascii(), written) else fail BadTerm { written }
    match term {
      :modifier => {}
      :mistyped => list.ignored.push(written)
      :lookup(lookup) if lookup.mechanism == :redirect => {
        if redirect is not none { fail BadTerm { written } }
        redirect = lookup
      }
      _ if has_all => if list.first_unreachable is none { list.first_unreachable = written }
      :lookup(lookup) => list.lookups.push(lookup)
      :all(is_pass) => {
        has_all = true
        list.allows_everyone = is_pass
      }
      :network(is_open) => if is_open { list.open_networks.push(written) }
    }
  }

  // Wherever it's written, a redirect applies only after everything else has failed to match.
  if redirect is some(lookup) {
    if not has_all {
      list.lookups.push(lookup)
    } else if list.first_unreachable is none {
      list.first_unreachable = lookup.written
    }
  }

  list
}

const name_bytes = ascii_set_where(byte => byte is 'a'..='z' | '0'..='9' | '-' | '_' | '.')

fn parse_term(word: [u8], written: Str) -> Term? {
  if not word.all(byte => '!' <= byte <= '~') { return none }

  has_qualifier = word[0] is '+' | '-' | '~' | '?'
  body = if has_qualifier { word[1..] } else { word }
  keyword = body[..body.skip(0, name_bytes)].utf8_lossy()
  rest = body[keyword.size..]
  if rest.strip_prefix("=") is some(value) {
    if has_qualifier or not word[0].is_letter() { return none }
    if keyword[..] is "include" | "a" | "mx" | "ptr" | "exists" | "ip4" | "ip6" { return :mistyped }
    if keyword != "redirect" { return :modifier }

    return :lookup(Lookup { mechanism: :redirect, domain: try parse_domain(value), written })
  }

  is_pass = not has_qualifier or word[0] == '+'
  match keyword[..] {
    "all" if rest.is_empty() => :all(is_pass)
    "ip4" | "ip6" => if is_network(try rest.strip_prefix(":"), keyword == "ip4") {
      :network(is_pass and rest.ends_with("/0"))
    } else {
      none
    }
    else => {
      mechanism = try Mechanism.from_name(keyword)
      :lookup(Lookup { mechanism, domain: try parse_argument(mechanism, rest), written })
    }
  }
}

fn parse_argument(mechanism: Mechanism, rest: [u8]) -> Domain? {
  argument = match mechanism {
    :redirect => return none
    :include | :exists => return parse_domain(try rest.strip_prefix(":"))
    :a | :mx => try without_prefix_lengths(rest)
    :ptr => rest
  }

  if argument.is_empty() { :own } else { parse_domain(try argument.strip_prefix(":")) }
}

// Removes /24, //64 or /24//64.
fn without_prefix_lengths(rest: [u8]) -> [u8]? {
  if rest.has('%') { return rest }  // A macro may have slashes of its own.

  (before_v6, v6) = rest.cut_bytes("//")
  (domain, v4) = before_v6.cut('/')
  if is_prefix_length(v4, 32) and is_prefix_length(v6, 128) { domain } else { none }
}

fn is_prefix_length(digits: [u8]?, limit: u64) -> Bool {
  written = digits else return true
  written.to_u64() is some(length) and length <= limit
}

fn is_network(text: [u8], is_v4: Bool) -> Bool {
  (host, length) = text.cut('/')
  address = addr.parse(host) else return false
  (address is :v4(_)) == is_v4 and is_prefix_length(length, if is_v4 { 32 } else { 128 })
}

// A name here is always complete, so it needs no final dot.
fn parse_domain(text: [u8]) -> Domain? {
  if text.has('%') { return :computed }

  name = names.parse(text) catch _ { return none }
  [top, _, ..] = name.labels else return none
  is_top_level_domain =
    top.all(byte => byte is 'a'..='z' | '0'..='9' | '-') and not top.all(byte => byte.is_digit())
  if is_top_level_domain { :named(name) } else { none }
}
