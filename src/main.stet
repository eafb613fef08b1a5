// whydns: finds out why a domain misbehaves, from its zone files alone.
import cli
import io
import printf
import system
import ./names { Name }
import ./report { Source }
import ./zone_files { ZoneFile }

// Finds out why a domain misbehaves, from its zone files alone.
data Options {
  origins: List<Text>,  // the zone's name, if the file doesn't say (one for each FILE, in order)
  command: Command,
}

type Command =
  | check(files: Files)  // report every problem in the zones

type Files = List<cli.File> where it.size > 0

Options is cli.Cli { origins as "--origin ZONE", command as "COMMAND" }

// A reason why nothing could be checked.
type Refusal { message: Text }

data Answer { text: Text, is_broken: Bool }

fn parse_argument(written: Str) -> Name {
  names.parse(written) catch e {
    fail Refusal { message: "\"{written}\" isn't a valid name: {e.reason}" }
  }
}

fn read_zone_files(files: [cli.File], origins: [Text]) -> (List<ZoneFile>, List<Source>) {
  if not origins.is_empty() and origins.size != files.size {
    fail Refusal { message: "give --origin once for each file, or not at all" }
  }

  var loaded = List<ZoneFile>(), sources = List<Source>()
  for position, file in files {
    given: Name? = if origins.is_empty() { none } else { parse_argument(origins[position]) }
    file_name = printf.replace_control_chars(file.text())
    contents = io.read(file.path()) catch e { fail Refusal { message: "{e.unquoted()}" } }
    zone_file = zone_files.read(contents, position, file_name, given) catch e {
      fail Refusal { message: "{file_name}: {e.reason}" }
    }

    sources.push(Source { file_name, apex: zone_file.apex, record_count: zone_file.records.size })
    loaded.push(zone_file)
  }

  (loaded, sources)
}

fn check(files: [cli.File], origins: [Text]) -> Answer {
  (loaded, sources) = read_zone_files(files, origins)
  found = loaded.flat_map(file => file.findings)
  Answer {
    text: report.of_findings(found, sources),
    is_broken: found.any(finding => finding.problem.severity == :error),
  }
}

fn run(options: Options) -> Answer {
  match options.command {
    :check(files) => check(files, options.origins)
  }
}

fn main() -> u8 {
  options = cli.read<Options>("whydns") catch e { return cli.report(e) }
  answer = run(options) catch e {
    return io.report(2, "whydns: {system.unquoted_line(e.message)}")
  }

  io.write_stdout(answer.text) catch e { return io.report(3, "whydns: output was lost: {e}") }

  if answer.is_broken { 1 } else { 0 }
}
