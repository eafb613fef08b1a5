// whydns: finds out why a domain misbehaves, from its zone files alone.
import cli
import io
import printf
import system
import ./checks
import ./comparison
import ./explain
import ./findings { Finding }
import ./names { Name }
import ./regressions
import ./report { Source }
import ./resolver { Question }
import ./versions { Versions, new_file, old_file }
import ./zone_files
import ./zones { RepeatedZone, Zone, Zones }

// Finds out why a domain misbehaves, from its zone files alone.
data Options {
  origins: List<Text>,  // the zone's name, if the file doesn't say (one for each FILE, in order)
  command: Command,
}

type Command =
  | check(files: Files, CheckOptions)              // report every problem in the zones
  | trace(name: Text, files: Files, TraceOptions)  // show how one name resolves
  // show what a change to a zone does
  | compare(old: cli.File, new: cli.File, files: List<cli.File>)

data CheckOptions {
  hides_unverified: Bool,  // leave the unverified findings out of the report, but still count them
}

data TraceOptions {
  question: Text = "address",  // address, A, AAAA, MX, TXT, NS, SRV, PTR or CAA
}

type Files = List<cli.File> where it.size > 0

Options is cli.Cli { origins as "--origin ZONE", command as "COMMAND" }
CheckOptions is cli.Cli { hides_unverified as "--hide-unverified" }
TraceOptions is cli.Cli { question as "--type TYPE" }

// A reason why nothing could be checked.
type Refusal { message: Text }

// The files that were read, and what was found in reading them.
data Input { sources: List<Source> = [], found: List<Finding> = [] }

data Answer {
  text: Text,
  is_broken: Bool,
  notices: List<Text> = [],  // These go to standard error.
}

fn parse_argument(written: Str) -> Name {
  names.parse(written) catch e {
    fail Refusal { message: "\"{written}\" isn't a valid name: {e.reason}" }
  }
}

// Reads the file at this position, and notes its name and the lines that weren't read.
fn Input.read_zone(edit self, files: [cli.File], origins: [Text], position: Size) -> Zone {
  file = files[position]
  given: Name? = if origins.is_empty() { none } else { parse_argument(origins[position]) }
  file_name = printf.replace_control_chars(file.text())
  contents = io.read(file.path()) catch e { fail Refusal { message: "{e.unquoted()}" } }
  zone_file = zone_files.read(contents, position, file_name, given) catch e {
    fail Refusal { message: "{file_name}: {e.reason}" }
  }

  apex = zone_file.apex
  @sources.push(Source { file_name, apex, record_count: zone_file.records.size })
  @found.extend(zone_file.findings)
  Zone(apex, position, zone_file.records, zone_file.is_complete)
}

// Hands each zone to `keep` with the sources so far, before the next file is read. So it's the
// first file that can't be used that gets refused.
fn read_zone_files(
  files: [cli.File],
  origins: [Text],
  keep: fn(take Zone, [Source]) fails RepeatedZone | Refusal,
) -> Input {
  if not origins.is_empty() and origins.size != files.size {
    fail Refusal { message: "give --origin once for each file, or not at all" }
  }

  var input = Input {}
  for position in 0..files.size {
    zone = input.read_zone(files, origins, position)
    keep(zone, input.sources) catch RepeatedZone(repeated) {
      file_name = input.sources[position].file_name
      fail Refusal { message: "{file_name}: an earlier file is also the zone {repeated.apex}" }
    }
  }

  input
}

fn read_supplied(files: [cli.File], origins: [Text]) -> (Zones, Input) {
  var supplied = Zones()
  input = read_zone_files(files, origins, (zone, _) => supplied.add(zone))
  (supplied, input)
}

fn read_versions(files: [cli.File], origins: [Text]) -> (Versions, Input) {
  var sides = Versions {}
  input = read_zone_files(files, origins, (zone, sources) => {
    if zone.file == new_file { check_same_zone(sources[old_file], sources[new_file]) }
    sides.add(zone)
  })

  (sides, input)
}

fn check_same_zone(before: Source, after: Source) {
  if before.apex == after.apex { return }

  fail Refusal {
    message: "{before.file_name} is the zone {before.apex}, but {after.file_name} is {after.apex}",
  }
}

fn has_error(found: [Finding]) -> Bool { found.any(finding => finding.problem.severity == :error) }

fn check(supplied: Zones, input: Input, hides_unverified: Bool) -> Answer {
  // The exit code goes by all the findings, whether or not some are hidden.
  claim result.is_broken
    == any finding in input.found + checks.run_all(supplied) { finding.problem.severity == :error }

  found = input.found + checks.run_all(supplied)
  Answer {
    text: report.of_findings(found, input.sources, hides_unverified),
    is_broken: has_error(found),
    // A line that wasn't read is never passed over in silence, even if its finding is hidden.
    notices: input.found
      .filter(finding => report.is_hidden(finding, hides_unverified))
      .map(finding => notice_of(finding, input.sources)),
  }
}

fn trace_name(supplied: Zones, input: Input, name: Name, question: Question) -> Answer {
  // Each line that wasn't taken as it's written gets a notice.
  claim result.notices.size == input.found.size

  resolved = resolver.resolve(supplied, name, question)
  Answer {
    text: explain.in_full(supplied, resolved, question, input.sources),
    is_broken: resolved.end.is_broken(),
    notices: input.found.map(finding => notice_of(finding, input.sources)),
  }
}

fn compare(sides: Versions, input: Input) -> Answer {
  (before, after) = (sides.before, sides.after)

  // The report keeps this order among the findings on one line.
  found = regressions.find(before, after, input.found) + comparison.changed_answers(before, after)
  Answer {
    text: report.of_comparison(found, input.sources),
    is_broken: has_error(found),
    notices: input.found.map(finding => notice_of(finding, input.sources)),
  }
}

// A forgotten dot is the only thing that's found in a line that could be read.
fn notice_of(finding: Finding, sources: [Source]) -> Text {
  treatment = if finding.problem == :missing_dot {
    "was read as if it had a final dot, so a server may answer otherwise"
  } else {
    "wasn't read"
  }

  "{report.location(finding.place, sources)} {treatment}: {finding.cause}"
}

fn run(options: Options) -> Answer {
  match options.command {
    :check(files, asked) => {
      (supplied, input) = read_supplied(files, options.origins)
      check(supplied, input, asked.hides_unverified)
    }
    :trace(name, files, asked) => {
      question = Question.from_name(asked.question.lower_ascii())
        else fail Refusal { message: "--type can't be \"{asked.question}\" (see trace --help)" }
      (supplied, input) = read_supplied(files, options.origins)
      trace_name(supplied, input, parse_argument(name), question)
    }
    :compare(before, after, others) => {
      (sides, input) = read_versions([before, after] + others, options.origins)
      compare(sides, input)
    }
  }
}

fn main() -> u8 {
  options = cli.read<Options>("whydns") catch e { return cli.report(e) }
  answer = run(options) catch e {
    return io.report(2, "whydns: {system.unquoted_line(e.message)}")
  }

  for notice in answer.notices { io.print_error("whydns: {notice}") }
  io.with_stdout(add => add(answer.text)) catch e {
    return io.report(3, "whydns: output was lost: {e}")
  }

  if answer.is_broken { 1 } else { 0 }
}
