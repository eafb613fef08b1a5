// Reads a zone file's records, and reports each line that it can't read.
import ./entries { Entry, Token }
import ./findings { Finding, Problem }
import ./names { Mention, Name }
import ./records { BadValue, Kind, Place, Record }

pub data ZoneFile {
  apex: Name,
  records: List<Record> = [],
  findings: List<Finding> = [],
  is_complete: Bool = true,  // False if lines that weren't read may define any name at all.
}

pub table NotAZone | reason: Str {
  not_text         | "it isn't plain text (if it was saved as UTF-16, save it as UTF-8)"
  empty            | "it has no records"
  no_name          | "it has no $ORIGIN line or SOA record that names its zone, so pass --origin"
}

type Reader {
  file: ZoneFile,
  is_apex_settled: Bool,
  origin: Name,
  owner: Mention? = none,  // The name that an indented record belongs to.
}

// The zone's name is `given`, or else what the file says, or else what its file name suggests.
pub fn read(contents: [u8], position: Size, file_name: Str, given: Name?) -> ZoneFile {
  claim terminates

  // No entry is passed over in silence.
  claim if succeeds {
    every entry in entries.split(contents) {
      result.accounts_for(entry, Place { file: position, line: entry.line })
    }
  }

  // Each record and each finding is on the line where an entry begins.
  claim if succeeds { result.is_placed_at(position, entries.split(contents)) }

  // No target is outside the root zone, so a file is only taken for it if it says so.
  claim if succeeds and given is none and result.apex.depth() == 0 { result.has_own_soa() }

  if contents.has(0) { fail NotAZone.not_text }

  all = entries.split(contents)
  if all.is_empty() { fail NotAZone.empty }

  origin = given else stated_origin(all) else suggested_origin(file_name) else fail NotAZone.no_name
  var reader = Reader {
    file: ZoneFile { apex: origin },
    is_apex_settled: given is not none,
    origin,
  }

  for at, entry in all {
    invariant every done in all[..at] {
      reader.file.accounts_for(done, Place { file: position, line: done.line })
    }

    invariant if given is none and reader.is_apex_settled { reader.file.has_own_soa() }

    place = Place { file: position, line: entry.line }
    reader.read_entry(entry, place) catch e { reader.file.findings.push(unreadable(place, e)) }
  }

  // "$ORIGIN ." leaves it to the SOA record to name the zone, and its name may be unreadable.
  if not reader.is_apex_settled and reader.file.apex.depth() == 0 {
    reader.file.apex = suggested_origin(file_name) else fail NotAZone.no_name
  }

  reader.file
}

// Whether the entry gave a record that was read in full, or is a directive that's followed, or is
// reported as unread. One with an unbalanced quote or bracket has to be reported.
spec fn ZoneFile.accounts_for(self, entry: Entry, place: Place) -> Bool {
  is_read = is_followed_directive(entry)
    or any record in @records { record.place == place and record.value is not :unread }
  (is_read and entry.fault is none)
    or any finding in @findings { finding.place == place and is_about_reading(finding.problem) }
}

spec fn ZoneFile.has_own_soa(self) -> Bool {
  any record in @records { record.kind == :soa and record.owner.name == @apex }
}

spec fn is_followed_directive(entry: Entry) -> Bool {
  entry.tokens.size == 2 and directive(entry) is some("$ORIGIN" | "$TTL")
}

spec fn is_about_reading(problem: Problem) -> Bool {
  problem is :unreadable_line | :address_as_name | :url_as_name | :skipped_line
}

spec fn ZoneFile.is_placed_at(self, position: Int, all: [Entry]) -> Bool {
  (every record in @records { begins_entry(record.place, position, all) })
    and every finding in @findings { begins_entry(finding.place, position, all) }
}

spec fn begins_entry(place: Place, position: Int, all: [Entry]) -> Bool {
  place.file == position and any entry in all { entry.line == place.line }
}

// Whether this has all that `before` had, and anything new is at this place.
spec fn ZoneFile.adds_to(self, before: ZoneFile, place: Place) -> Bool {
  before.records.is_prefix_of(@records)
    and before.findings.is_prefix_of(@findings)
    and (every at in before.records.size..@records.size { @records[at].place == place })
    and every at in before.findings.size..@findings.size { @findings[at].place == place }
}

// The name in an $ORIGIN line that comes before every record, or else the first SOA record's.
fn stated_origin(all: [Entry]) -> Name? {
  for entry in all {
    if directive(entry) is none { break }
    if directive(entry) != "$ORIGIN" { continue }

    // Servers begin their files with "$ORIGIN .", and name the zone in the SOA record. If that was
    // left out, the file would pass for the root zone, and no target would be outside it.
    origin = try full_name((try entry.tokens.get(1)).text)
    if origin.depth() > 0 or all.any(is_soa) { return origin }
  }

  soa = try all.first_where(entry => not entry.is_indented and is_soa(entry))
  full_name(soa.tokens[0].text)
}

fn is_soa(entry: Entry) -> Bool {
  fields_of(entry).first() is some(word) and records.parse_kind(word.text) == :soa
}

// A record's type and value.
fn fields_of(entry: Entry) -> [Token] {
  has_owner = not entry.is_indented and not entry.tokens.is_empty()
  skip_ttl_and_class(entry.tokens[if has_owner { 1 } else { 0 }..])
}

const zone_name_bytes = ascii_set_where(byte => byte is 'a'..='z' | '0'..='9' | '-' | '_' | '.')

// Understands the usual names, such as db.example.com and example.com.zone.txt. In the wrong zone
// every target would seem to be outside, so an odd name suggests nothing.
fn suggested_origin(file_name: Str) -> Name? {
  path = file_name.lower_ascii()
  (whole, after_slash) = path.cut_last('/')
  var stem = (after_slash else whole).trim_prefix("db.")
  while stem.cut_last('.') is (rest, some("zone" | "db" | "txt" | "hosts" | "dns" | "bak")) {
    stem = rest
  }

  name = try full_name(stem)
  if stem.bytes.all(byte => zone_name_bytes.has(byte)) and name.looks_complete() {
    name
  } else {
    none
  }
}

// A word with no dot in it, such as @ or "customer", doesn't name a zone.
fn full_name(written: [u8]) -> Name? {
  if not written.has('.') { return none }

  names.parse(written) catch _ { return none }
}

fn directive(entry: Entry) -> Text? {
  first = try entry.tokens.first()
  if first.text.starts_with("$") { names.escaped(first.text).upper_ascii() } else { none }
}

fn skip_ttl_and_class(tokens: [Token]) -> [Token] {
  is_class_first = tokens.first() is some(first) and first.text.equals_no_case_ascii("IN")
  var at = if is_class_first { 1 } else { 0 }
  if tokens.get(at) is some(ttl) and records.is_duration(ttl) { at += 1 }
  if not is_class_first
      and tokens.get(at) is some(class)
      and class.text.equals_no_case_ascii("IN") {
    at += 1
  }

  tokens[at..]
}

fn Reader.read_entry(edit self, entry: Entry, place: Place) {
  proved require not entry.tokens.is_empty() or entry.fault is not none

  claim @file.adds_to(old @file, place)
  claim if succeeds { @file.accounts_for(entry, place) }
  claim if old @is_apex_settled {
    @is_apex_settled and @file.apex == (old @file).apex
  } else {
    not @is_apex_settled or @file.has_own_soa()
  }

  if entry.fault == :open_bracket { @file.is_complete = false }

  if directive(entry) is some(word) {
    @read_directive(word, entry, place) catch e {
      // It may have been meant to add or move names.
      if word != "$TTL" { @file.is_complete = false }
      fail e
    }
  } else if entry.tokens.is_empty() {
    check_balance(entry)
  } else {
    @read_record(entry, place) catch e {
      check_balance(entry)  // This matters more than an invalid name, since it can swallow lines.
      fail e
    }
  }
}

fn check_balance(entry: Entry) {
  if entry.fault is some(fault) { fail BadValue.malformed(fault.reason) }
}

fn Reader.read_directive(edit self, word: Str, entry: Entry, place: Place) {
  check_balance(entry)
  arguments = entry.tokens[1..]
  match word {
    "$ORIGIN" => {
      [name] = arguments else fail BadValue.malformed("$ORIGIN needs one name")
      @origin = @repair_dot(records.parse_name(name, @origin), "$ORIGIN line", place).name
    }
    "$TTL" => if arguments.size != 1 or not records.is_duration(arguments[0]) {
      fail BadValue.malformed("$TTL needs one time, such as 3600 or 1h")
    }
    // A customer's file mustn't choose what else is read on this machine.
    "$INCLUDE" | "$GENERATE" => {
      @file.is_complete = false
      @file.findings.push(skipped(place, "{word} lines"))
    }
    else => fail BadValue.malformed("{word} isn't a known directive")
  }
}

fn Reader.read_record(edit self, entry: Entry, place: Place) {
  var owner = @read_owner(entry)
  fields = fields_of(entry)
  kind = if fields.first() is some(word) and not has_indented_name(entry, @origin) {
    records.parse_kind(word.text)
  } else {
    Kind.unknown
  }

  if kind == :soa {
    if not entry.is_indented { owner = @repair_dot(owner, "SOA record", place) }
    @owner = owner
    if not @is_apex_settled { @file.apex = owner.name }
    @is_apex_settled = true
  }

  // A record whose value can't be read is kept, since its name still exists.
  value = @read_value(entry, kind, fields, place) catch e {
    @file.findings.push(unreadable(place, e))
    records.Value.unread
  }

  written = fields.last_items(max(fields.size - 1, 0))
  numbers = records.parse_numbers(kind, written) else records.Numbers {}
  written_value = records.show(written)
  is_indented = entry.is_indented
  @file.records.push(Record { place, owner, is_indented, kind, value, numbers, written_value })
}

// Whether a line such as " cert IN A 192.0.2.2" only passes for a record because its name is
// spelled like a type whose values aren't read.
fn has_indented_name(entry: Entry, origin: Name) -> Bool {
  if not entry.is_indented { return false }

  rest = entry.tokens[1..]
  [type_word, value] = skip_ttl_and_class(rest) else return false
  (seeming, meant) = (records.parse_kind(entry.tokens[0].text), records.parse_kind(type_word.text))
  if seeming == :unknown or meant is not (:a | :aaaa | :cname) { return false }

  _ = records.parse_value(meant, [value], origin) catch _ { return false }
  seeming_value = records.parse_value(seeming, rest, origin) catch _ { return false }
  seeming_value == :other
}

fn Reader.read_owner(edit self, entry: Entry) -> Mention {
  if entry.is_indented {
    return @owner else fail BadValue.malformed("it's indented, and has no valid name above it")
  }

  @owner = none  // If this name is invalid, the lines below it mustn't go to the one before.
  mention = records.parse_name(entry.tokens[0], @origin)
  @owner = mention
  mention
}

fn Reader.read_value(
  edit self,
  entry: Entry,
  kind: Kind,
  fields: [Token],
  place: Place,
) -> records.Value {
  check_balance(entry)
  if fields.is_empty() { fail BadValue.malformed("the record has no type") }

  if fields.get(1) is some(first) and first.text == `\#` and not first.is_quoted {
    @file.findings.push(skipped(place, "records in hexadecimal form"))
    return :unread
  }

  if kind == :unknown {
    hint = if entry.is_indented { " (a name has to begin its line, with no indent)" } else { "" }
    trouble = if has_indented_name(entry, @origin) {
      "looks like a name"
    } else {
      "isn't a record type or a TTL"
    }

    fail BadValue.malformed("{records.show(fields[..1])} {trouble}{hint}")
  }

  records.parse_value(kind, fields[1..], @origin)
}

// A dot that's forgotten here would misplace every record after it. So it's reported once, and the
// rest of the file is read as it was meant.
fn Reader.repair_dot(edit self, mention: Mention, what: Str, place: Place) -> Mention {
  meant = mention.with_final_dot() else return mention
  if not mention.has_forgotten_dot(@file.apex) { return mention }

  @file.findings.push(Finding {
    place,
    problem: :missing_dot,
    cause: "the name in this {what} has no final dot, so it means {mention.name}",
    symptom: "The zone doesn't load, or the names in it aren't found.",
    advice: "Write \"{meant}.\" with its final dot. The rest was checked as if it had one.",
  })

  Mention { name: meant }
}

fn unreadable(place: Place, failure: BadValue) -> Finding {
  claim result.place == place and is_about_reading(result.problem)

  refused = "The server rejects this record or the whole zone, so changes don't take effect."
  match failure {
    :malformed(reason) => Finding {
      place,
      problem: :unreadable_line,
      cause: reason,
      symptom: refused,
      advice: "Correct the line, and check the zone again.",
    }
    :long_string(size) => Finding {
      place,
      problem: :unreadable_line,
      cause: "a string is {size} bytes long, and the limit is 255",
      symptom: refused,
      advice: "Split it into several quoted strings in the same record.",
    }
    :url_as_name(url) => Finding {
      place,
      problem: :url_as_name,
      cause: "{url} is a web address, and this record needs a name",
      symptom: "Visitors get \"server not found\" or the wrong site, and aren't redirected.",
      advice: "Use just the server's name. Only a web server can redirect to a page.",
    }
    :address_as_name(address) => Finding {
      place,
      problem: :address_as_name,
      cause: "{address} is an address, and this record needs a name",
      symptom: "The address is looked up as if it were a name, so the server is never found.",
      advice: "Put the address in an A or AAAA record, and use that record's name here.",
    }
  }
}

fn skipped(place: Place, what: Str) -> Finding {
  Finding {
    place,
    problem: :skipped_line,
    cause: "the checker doesn't read {what}",
    symptom: "Unknown. A name that this line might define is never called missing.",
    advice: "To have its records checked, write them out in this file.",
  }
}
