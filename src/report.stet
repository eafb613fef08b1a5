// Lays out the findings for a terminal.
import ./findings { Finding, Severity }
import ./names { Name }
import ./records { Place }
import ./versions { new_file, old_file }

// One of the supplied files.
pub data Source { file_name: Text, apex: Name, record_count: Size }

pub fn of_findings(all: [Finding], sources: [Source], hides_unverified: Bool = false) -> Text {
  lay_out(all, sources, sources.map(checked), hides_unverified)
}

pub fn of_comparison(all: [Finding], sources: [Source]) -> Text {
  (before, after) = (sources[old_file], sources[new_file])
  counts = "{records_in(before)}, {after.record_count.with_commas()} in {after.file_name}"
  others = sources[new_file + 1..].map(checked)
  lay_out(all, sources, ["Compared {after.apex} ({counts})."] + others)
}

fn checked(source: Source) -> Text { "Checked {source.apex} ({records_in(source)})." }

fn records_in(source: Source) -> Text {
  "{source.record_count.with_noun("record", "records")} in {source.file_name}"
}

pub fn is_hidden(finding: Finding, hides_unverified: Bool) -> Bool {
  hides_unverified and finding.problem.severity == :unverified
}

fn lay_out(
  all: [Finding],
  sources: [Source],
  summary: [Text],
  hides_unverified: Bool = false,
) -> Text {
  // Each finding that's shown is printed, and the totals count them all.
  claim result.bytes.starts_with(paragraphs(shown_findings(all, hides_unverified), sources))
  claim result.ends_with(totals(all))

  var text = ""
  shown = shown_findings(all, hides_unverified)
  for at, finding in shown {
    invariant text.bytes == paragraphs(shown[..at], sources)

    text.add(paragraph(finding, sources))
  }

  for line in summary { text.add("{line}\n") }

  hidden = all.size - shown.size
  if hidden > 0 {
    text.add("{hidden.with_noun("unverified finding", "unverified findings")} not shown.\n")
  }

  text + totals(all)
}

spec fn paragraphs(shown: [Finding], sources: [Source]) -> [u8] {
  shown.flat_map(finding => paragraph(finding, sources).bytes)
}

// The worst findings come first, and those of one severity are in the order of their lines.
fn shown_findings(all: [Finding], hides_unverified: Bool) -> List<Finding> {
  // Hiding takes out the unverified findings, and never an error or a warning.
  claim every finding: Finding {
    result.has(finding)
      == (all.has(finding) and not (hides_unverified and finding.problem.severity == :unverified))
  }

  var shown = all.sorted_by(each => (Int(each.problem.severity), each.place.file, each.place.line))
  shown.retain(finding => not is_hidden(finding, hides_unverified))
  shown
}

pub proof fn hiding_keeps_the_order(all: [Finding]) {
  claim shown_findings(all, true)
    == shown_findings(all, false).filter(finding => finding.problem.severity != :unverified)
}

fn totals(all: [Finding]) -> Text {
  errors = count_of(all, :error).with_noun("error", "errors")
  warnings = count_of(all, :warning).with_noun("warning", "warnings")
  "{errors}, {warnings}, {count_of(all, :unverified).with_commas()} unverified.\n"
}

fn paragraph(finding: Finding, sources: [Source]) -> Text {
  code = finding.problem.name.replace("_", "-")
  sides = if finding.contrast is some(contrast) {
    "\n  Before:  {contrast.before}\n  After:   {contrast.after}"
  } else {
    ""
  }

  """
    {location(finding.place, sources)}: {finding.problem.severity.name}: {finding.cause} [{code}]{sides}
      Symptom: {finding.symptom}
      To do:   {finding.advice}


    """
}

pub fn location(place: Place, sources: [Source]) -> Text {
  "{sources[place.file].file_name}:{place.line}"
}

fn count_of(all: [Finding], severity: Severity) -> Int {
  all.count(finding => finding.problem.severity == severity)
}
