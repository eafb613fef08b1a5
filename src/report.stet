// Lays out the findings for a terminal.
import ./findings { Finding, Severity }
import ./names { Name }
import ./records { Place }

// One of the supplied files.
pub data Source { file_name: Text, apex: Name, record_count: Size }

// The worst findings come first, and those of one severity are in the order of their lines.
pub fn of_findings(all: [Finding], sources: [Source]) -> Text {
  var text = ""
  for finding in all.sorted_by(
    each => (Int(each.problem.severity), each.place.file, each.place.line)
  ) {
    text.add(paragraph(finding, sources))
  }

  for source in sources {
    count = source.record_count.with_noun("record", "records")
    text.add("Checked {source.apex} ({count} in {source.file_name}).\n")
  }

  errors = count_of(all, :error).with_noun("error", "errors")
  warnings = count_of(all, :warning).with_noun("warning", "warnings")
  text + "{errors}, {warnings}, {count_of(all, :unverified).with_commas()} unverified.\n"
}

fn paragraph(finding: Finding, sources: [Source]) -> Text {
  code = finding.problem.name.replace("_", "-")
  """
    {location(finding.place, sources)}: {finding.problem.severity.name}: {finding.cause} [{code}]
      Symptom: {finding.symptom}
      To do:   {finding.advice}


    """
}

pub fn location(place: Place, sources: [Source]) -> Text {
  "{sources[place.file].file_name}:{place.line}"
}

fn count_of(all: [Finding], severity: Severity) -> Int {
  all.count(finding => finding.problem.severity == severity)
}
