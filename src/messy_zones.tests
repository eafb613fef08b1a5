// Tests the rules that hold of any file, on drawn files with every kind of line and of mistake.
import random { Rng }
import ./drawing { coin_flips, one_of, with_capitals }
import ./findings { Finding, Problem }
import ./report { Source }
import ./resolver { Question }
import ./samples { every_finding, name_of, versions_of, zones_of }
import ./regressions
import ./comparison

// Relative names, complete ones, and those with a forgotten dot.
const spellings: List<Text> = """
  @ a b ns www * *.a a.b _dmarc a.example.com. b.example.com. ns.example.com. a.example.com
  example.com example.net. a.example.net. mail.example.org. mail.example.org a..b
  """.words()
  .map(word => "{word}")

const domains: List<Text> = [
  "example.com", "a.example.com", "b.example.com", "x.a.example.com", "example.net", "example.org",
]

// Each N is a name, and each D is a domain.
const patterns: List<Text> = [
  "N a 192.0.2.1",
  "N 1h in a 10.0.0.1",
  "  aaaa 2001:db8::1",
  "N cname N",
  "N dname N",
  "N alias N",
  "N aname N",
  "N ns N",
  "N mx 10 N",
  "N srv 0 0 1 N",
  "N ptr N",
  "@ soa ns admin 1 2h 15m 2w 5m",
  "N soa N N 1 2h 15m 2w 5m",
  "N txt \"v=spf1 include:D -all\"",
  "N txt \"v=spf1 a:D mx:D exists:D redirect=D\"",
  "N txt \"v=spf1 ip6:::/0 +all include:D\"",
  "N txt \"v=spf1 include=D a:D a:D mx:D -all\"",
  "N spf \"v=spf1 include:D\"",
  "N cnmae N",
  "  cert in cname N",
  "$origin N",
  "$include more",
]

fn draw_line(edit rng: Rng) -> Text { fill_in(edit rng, one_of(edit rng, patterns)) }

fn fill_in(edit rng: Rng, pattern: Str) -> Text {
  var line = ""
  for letter in pattern.char_list() {
    match letter {
      'N' => line.add(one_of(edit rng, spellings))
      'D' => line.add(one_of(edit rng, domains))
      else => line.push_char(letter)
    }
  }

  line
}

// Returns each file's lines, in lower case. Some are repeated, since copies get compared.
fn draw_files(edit rng: Rng) -> List<List<Text>> {
  ["example.com.", "a.example.com.", "example.net."].first_items(1 + rng.below(3)).map(apex => {
    var lines: List<Text> = ["$origin {apex}", "@ soa ns admin 1 2h 15m 2w 5m"]
    for _ in 0..rng.below(12) {
      line = if rng.chance(0.2) { one_of(edit rng, lines) } else { draw_line(edit rng) }
      lines.push(line)
    }

    lines
  })
}

// To DNS, texts that differ in case are different records (see NOTES.md). So each copy of a text
// gets the same capitals, which depend on `salt`.
fn recased(edit rng: Rng, salt: u64, line: Str) -> Text {
  capitals = coin_flips(edit rng, line.size)
  (start, some(text)) = line.cut('"') else return with_capitals(line, capitals)
  var same_each_time = random.new(salt)
  salted = coin_flips(edit same_each_time, text.size)
  "{with_capitals(start, capitals)}\"{with_capitals(text, salted)}"
}

// A cause may quote the file, as it was written.
fn with_plain_quotes(found: [Finding]) -> List<Finding> {
  found.map(finding => Finding { ..finding, cause: finding.cause.lower_ascii() })
}

test "letter case changes no finding and no lookup, on any kind of line" (seed: u64) {
  var rng = random.new(seed)
  files = draw_files(edit rng)
  plain = files.map(lines => lines.join("\n"))
  mixed = files.map(lines => lines.map(line => recased(edit rng, seed, line)).join("\n"))
  expect with_plain_quotes(every_finding(mixed)) == with_plain_quotes(every_finding(plain))

  (plain_zones, mixed_zones) = (zones_of(plain), zones_of(mixed))
  for domain in domains {
    question = one_of(edit rng, Question.all)
    expected = resolver.resolve(plain_zones, name_of("{domain}."), question)
    typed = with_capitals("{domain}.", coin_flips(edit rng, domain.size))
    trace = resolver.resolve(mixed_zones, name_of(typed), question)
    expect trace.name == expected.name and trace.end == expected.end
  }
}

// Returns the same lines among comments and blank lines, and where each of them now begins.
fn spread_out(edit rng: Rng, lines: [Text]) -> (Text, List<Int>) {
  var text = "", starts = List<Int>()
  for line in lines {
    text.add(one_of(edit rng, ["", "", "\n", " \t\r\n", "; a \"note (\n\n"]))
    starts.push(text.count("\n") + 1)
    text.add(line + one_of(edit rng, ["\n", "\r\n", " ; note\n", " (\n; note )\n)\n"]))
  }

  (text, starts)
}

test "a finding moves with its line" (seed: u64) {
  var rng = random.new(seed)
  files = draw_files(edit rng)
  spread = files.map(lines => spread_out(edit rng, lines))
  before = every_finding(files.map(lines => lines.join("\n")))
  after = every_finding(spread.map(file => file.0))
  expect after.map(finding => (finding.place.file, finding.problem, finding.symptom))
    == before.map(finding => (finding.place.file, finding.problem, finding.symptom))

  for at, finding in before {
    is_about_zone = finding.problem is :incomplete_zone | :not_delegated and finding.place.line == 1
    starts = spread[finding.place.file].1
    expect after[at].place.line == if is_about_zone { 1 } else { starts[finding.place.line - 1] }
  }
}

// A file that was converted twice has CR CR LF, and one that was pasted together has a mixture.
const line_ends: List<Text> = ["\n", "\r\n", "\r", "\r\r\n"]

test "how the lines end changes no finding" (seed: u64) {
  var rng = random.new(seed)
  files = draw_files(edit rng)
  mixed = files.map(lines => {
    lines
      .map(line => line + one_of(edit rng, ["", " ; note"]) + one_of(edit rng, line_ends))
      .join("")
  })

  expect every_finding(mixed) == every_finding(files.map(lines => lines.join("\n")))
}

test "what's wrong with a record's name is reported whatever its value is" (seed: u64) {
  var rng = random.new(seed)
  for (owner, problem) in [("*x", Problem.false_wildcard), ("x.example.com", Problem.missing_dot)] {
    pattern = one_of(edit rng, patterns.filter(each => each.starts_with("N ")))
    found = every_finding(["@ soa ns admin 1 2 3 4 5\n{fill_in(edit rng, owner + pattern[1..])}"])
    expect found.any(finding => finding.place.line == 2 and finding.problem == problem)
  }
}

// What a signer adds at the top of the zone, and for one of its names.
const signatures = """
  @ dnskey 257 3 13 a2V5
    nsec3param 1 0 0 -
    rrsig dnskey 13
  0p9mhaveqvm6t7vbl5lop2u3t2rp3tom nsec3 1 0 0 - 2t7b4g4vsa5smi47k61mv5bv1a22bojr a rrsig
    rrsig nsec3 13
  """

test "signing a zone changes no finding" (seed: u64, has_dname_at_top: Bool) {
  var rng = random.new(seed)
  lines = draw_files(edit rng)[0]
  top = if has_dname_at_top { "@ dname example.net." } else { "" }
  plain = "{lines.join("\n")}\n$origin example.com.\n{top}\n"
  expect every_finding([plain + signatures]) == every_finding([plain])
}

test "each finding is printed once, with its file, its line and its symptom" (seed: u64) {
  var rng = random.new(seed)
  found = every_finding(draw_files(edit rng).map(lines => lines.join("\n")))
  sources =
    List.filled_by(3, at => Source { file_name: "f{at}", apex: name_of("@"), record_count: 0 })
  paragraphs = report.of_findings(found, sources).split_text("\n\n").list()
  printed = paragraphs[..paragraphs.size - 1].map(text => "{text.cut(' ').0}{text.lines()[1]}")
  expect printed.sorted()
    == found.map(each => "f{each.place.file}:{each.place.line}:  Symptom: {each.symptom}").sorted()
}

test "hiding takes out the unverified paragraphs, counts them, and changes nothing else" (
  seed: u64,
) {
  var rng = random.new(seed)
  found = every_finding(draw_files(edit rng).map(lines => lines.join("\n")))
  sources =
    List.filled_by(3, at => Source { file_name: "f{at}", apex: name_of("@"), record_count: 0 })
  full = report.of_findings(found, sources).split_text("\n\n").map(text => "{text}")
  kept = full.filter(text => text.words().get(1) != "unverified:")
  var expected = kept.join("\n\n").lines().map(line => "{line}\n")
  match full.size - kept.size {
    0 => {}
    1 => expected.insert(expected.size - 1, "1 unverified finding not shown.\n")
    count => expected.insert(expected.size - 1, "{count} unverified findings not shown.\n")
  }

  expect report.of_findings(found, sources, hides_unverified: true) == expected.join("")
}

// What `compare` reports. The first two files are the versions of one zone.
fn compared(files: [List<Text>]) -> List<Finding> {
  (sides, unread) = versions_of(files.map(lines => lines.join("\n")))
  regressions.find(sides.before, sides.after, unread)
    + comparison.changed_answers(sides.before, sides.after)
}

test "compare finds nothing in a zone that's only written differently" (seed: u64) {
  var rng = random.new(seed)
  files = draw_files(edit rng)
  respelled = files[0].map(line => {
    split = line.replace("v=spf1 ", "v=sp\" \"f1 ").replace(" mx 10 ", " 300 in mx 010 ")
    recased(edit rng, seed, split.replace("2001:db8::1", "2001:0db8:0::01"))
  })

  expect compared([[spread_out(edit rng, respelled).0]] + files) == []
}

test "the order of the records, and copies of them, change no answer" (seed: u64) {
  var rng = random.new(seed)
  files = draw_files(edit rng)

  // A directive or an indented line depends on its place, and a name uses its first alias.
  (top, rest) = (files[0][..2], files[0][2..].filter(line => line[0] is not ('$' | ' ')))
  aliases = rest.filter(line => line.words().get(1) is some("cname" | "dname" | "alias" | "aname"))
  var others = rest.filter(line => not aliases.has(line)).flat_map(line => [line, line])
  rng.shuffle(edit others)
  found = compared([top + rest, top + others + aliases] + files[1..])
  expect found.filter(finding => finding.contrast is not none) == []
}

test "letter case changes nothing that compare reports" (seed: u64) {
  var rng = random.new(seed)
  files = draw_files(edit rng)
  plain = [draw_files(edit rng)[0]] + files
  mixed = plain.map(lines => lines.map(line => recased(edit rng, seed, line)))
  expect with_plain_quotes(compared(mixed)) == with_plain_quotes(compared(plain))
}
