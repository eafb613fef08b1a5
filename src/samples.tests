// Helpers for tests that start from the text of zone files.
import ./checks
import ./findings { Finding }
import ./names
import ./versions { Versions }
import ./zone_files
import ./zones { Zone, Zones }

// `unread` is what reading the files finds.
data Files { zones: List<Zone> = [], unread: List<Finding> = [] }

// Each text is example.com's zone, unless it begins with an $ORIGIN line.
fn read_all(texts: [Text]) -> Files {
  var files = Files {}
  for position, text in texts {
    file = zone_files.read(text, position, "example.com", none)
    files.zones.push(Zone(file.apex, position, file.records, file.is_complete))
    files.unread.extend(file.findings)
  }

  files
}

fn together(all: [Zone]) -> Zones {
  var supplied = Zones()
  for zone in all { supplied.add(zone) }
  supplied
}

pub fn zones_of(texts: [Text]) -> Zones { together(read_all(texts).zones) }

// What reading the files finds, and then what the checks do.
pub fn every_finding(texts: [Text]) -> List<Finding> {
  files = read_all(texts)
  files.unread + checks.run_all(together(files.zones))
}

// The first two texts are the versions of one zone, and the rest apply on both sides. This also
// returns what reading them finds.
pub fn versions_of(texts: [Text]) -> (Versions, List<Finding>) {
  files = read_all(texts)
  var sides = Versions {}
  for zone in files.zones { sides.add(zone) }
  (sides, files.unread)
}

// A name with no final dot is in example.com.
pub fn name_of(written: Str) -> names.Name {
  names.parse_mention(written, names.parse("example.com")).name
}

// Adds what a zone needs if it's to have no findings. It goes last, so a test's lines count from 1.
fn with_basics(lines: Str) -> Text {
  authority = if lines.contains(" SOA ") { "" } else { "@ SOA ns admin 1 2 3 4 5" }
  "{lines}\n{authority}\n@ NS ns\nns A 192.0.2.53\n@ A 192.0.2.1"
}

// Checks these lines of example.com's zone, and perhaps another zone `beside` it.
pub fn findings_of(lines: Str, beside: Str? = none) -> List<Finding> {
  var texts: List<Text> = [with_basics(lines)]
  if beside is some(other) { texts.push(with_basics(other)) }
  checks.run_all(zones_of(texts)).sorted_by(each => (each.place.file, each.place.line))
}

// Lists each finding's line and problem, with a + before a line of the other zone.
pub fn problems_in(lines: Str, beside: Str? = none) -> List<Text> {
  findings_of(lines, beside).map(finding => {
    "{"+".repeat(finding.place.file)}{finding.place.line} {finding.problem.name}"
  })
}
