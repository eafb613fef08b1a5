// whydns: finds out why a domain misbehaves, from its zone files alone.
import cli
import io
import printf
import system
import ./checks
import ./comparison { new_file, old_file }
import ./explain
import ./findings { Finding }
import ./names { Name }
import ./regressions
import ./report { Source }
import ./resolver { Question }
import ./zone_files
import ./zones { Zone, Zones }

// Finds out why a domain misbehaves, from its zone files alone.
data Options {
  origins: List<Text>,  // the zone's name, if the file doesn't say (one for each FILE, in order)
  command: Command,
}

type Command =
  | check(files: Files, CheckOptions)              // report every problem in the zones
  | trace(name: Text, files: Files, TraceOptions)  // show how one name resolves
  // show what a change to a zone does
  | compare(old: cli.File, new: cli.File, files: List<cli.File>)

data CheckOptions {
  hides_unverified: Bool,  // leave the unverified findings out of the report, but still count them
}

data TraceOptions {
  question: Text = "address",  // address, A, AAAA, MX, TXT, NS, SRV, PTR or CAA
}

type Files = List<cli.File> where it.size > 0

Options is cli.Cli { origins as "--origin ZONE", command as "COMMAND" }
CheckOptions is cli.Cli { hides_unverified as "--hide-unverified" }
TraceOptions is cli.Cli { question as "--type TYPE" }

// A reason why nothing could be checked.
type Refusal { message: Text }

data Input { supplied: Zones = Zones(), sources: List<Source> = [], found: List<Finding> = [] }

data Answer {
  text: Text,
  is_broken: Bool,
  notices: List<Text> = [],  // These go to standard error.
}

fn parse_argument(written: Str) -> Name {
  names.parse(written) catch e {
    fail Refusal { message: "\"{written}\" isn't a valid name: {e.reason}" }
  }
}

// Reads the file at this position, and notes its name and the lines that weren't read.
fn Input.read_zone(edit self, files: [cli.File], origins: [Text], position: Size) -> Zone {
  if not origins.is_empty() and origins.size != files.size {
    fail Refusal { message: "give --origin once for each file, or not at all" }
  }

  file = files[position]
  given: Name? = if origins.is_empty() { none } else { parse_argument(origins[position]) }
  file_name = printf.replace_control_chars(file.text())
  contents = io.read(file.path()) catch e { fail Refusal { message: "{e.unquoted()}" } }
  zone_file = zone_files.read(contents, position, file_name, given) catch e {
    fail Refusal { message: "{file_name}: {e.reason}" }
  }

  apex = zone_file.apex
  @sources.push(Source { file_name, apex, record_count: zone_file.records.size })
  @found.extend(zone_file.findings)
  Zone(apex, position, zone_file.records, zone_file.is_complete)
}

fn add_zone(edit supplied: Zones, take zone: Zone, source: Source) {
  supplied.add(zone) catch _ {
    fail Refusal { message: "{source.file_name}: an earlier file is also the zone {source.apex}" }
  }
}

fn read_zone_files(files: [cli.File], origins: [Text]) -> Input {
  var input = Input {}
  for position in 0..files.size {
    zone = input.read_zone(files, origins, position)
    add_zone(edit input.supplied, zone, input.sources[position])
  }

  input
}

fn has_error(found: [Finding]) -> Bool { found.any(finding => finding.problem.severity == :error) }

fn check(input: Input, hides_unverified: Bool) -> Answer {
  // The exit code goes by all the findings, whether or not some are hidden.
  claim result.is_broken == any finding in input.found + checks.run_all(input.supplied) {
    finding.problem.severity == :error
  }

  found = input.found + checks.run_all(input.supplied)
  Answer {
    text: report.of_findings(found, input.sources, hides_unverified),
    is_broken: has_error(found),
    // A line that wasn't read is never passed over in silence, even if its finding is hidden.
    notices: input.found
      .filter(finding => report.is_hidden(finding, hides_unverified))
      .map(finding => notice_of(finding, input.sources)),
  }
}

fn trace_name(input: Input, name: Name, question: Question) -> Answer {
  // Each line that wasn't taken as it's written gets a notice.
  claim result.notices.size == input.found.size

  resolved = resolver.resolve(input.supplied, name, question)
  Answer {
    text: explain.in_full(input.supplied, resolved, question, input.sources),
    is_broken: resolved.end.is_broken(),
    notices: input.found.map(finding => notice_of(finding, input.sources)),
  }
}

// The first two files are the versions of one zone, and the rest apply on both sides.
fn compare(files: [cli.File], origins: [Text]) -> Answer {
  var input = Input {}, before = Zones(), after = Zones()
  for position in 0..files.size {
    zone = input.read_zone(files, origins, position)
    if position == new_file {
      check_same_zone(input.sources[old_file], input.sources[new_file])
    }

    if position != new_file { add_zone(edit before, zone, input.sources[position]) }
    if position != old_file { add_zone(edit after, zone, input.sources[position]) }
  }

  // The report keeps this order among the findings on one line.
  found = regressions.find(before, after, input.found) + comparison.changed_answers(before, after)
  Answer {
    text: report.of_comparison(found, input.sources),
    is_broken: has_error(found),
    notices: input.found.map(finding => notice_of(finding, input.sources)),
  }
}

fn check_same_zone(before: Source, after: Source) {
  if before.apex == after.apex { return }

  fail Refusal {
    message: "{before.file_name} is the zone {before.apex}, but {after.file_name} is {after.apex}",
  }
}

// A forgotten dot is the only thing that's found in a line that could be read.
fn notice_of(finding: Finding, sources: [Source]) -> Text {
  treatment = if finding.problem == :missing_dot {
    "was read as if it had a final dot, so a server may answer otherwise"
  } else {
    "wasn't read"
  }

  "{report.location(finding.place, sources)} {treatment}: {finding.cause}"
}

fn run(options: Options) -> Answer {
  match options.command {
    :check(files, asked) => check(read_zone_files(files, options.origins), asked.hides_unverified)
    :trace(name, files, asked) => {
      question = Question.from_name(asked.question.lower_ascii())
        else fail Refusal { message: "--type can't be \"{asked.question}\" (see trace --help)" }
      trace_name(read_zone_files(files, options.origins), parse_argument(name), question)
    }
    :compare(before, after, others) => compare([before, after] + others, options.origins)
  }
}

fn main() -> u8 {
  options = cli.read<Options>("whydns") catch e { return cli.report(e) }
  answer = run(options) catch e {
    return io.report(2, "whydns: {system.unquoted_line(e.message)}")
  }

  for notice in answer.notices { io.print_error("whydns: {notice}") }
  io.with_stdout(add => add(answer.text)) catch e {
    return io.report(3, "whydns: output was lost: {e}")
  }

  if answer.is_broken { 1 } else { 0 }
}
