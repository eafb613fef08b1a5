// Helpers for tests that start from the text of zone files.
import ./names
import ./zone_files
import ./zones { Zone, Zones }

// Each text is example.com's zone, unless it begins with an $ORIGIN line.
pub fn zones_of(texts: [Str]) -> Zones {
  var supplied = Zones()
  for position, text in texts {
    file = zone_files.read(text, position, "example.com", none)
    supplied.add(Zone(file.apex, file.records, file.is_complete))
  }

  supplied
}

// A name with no final dot is in example.com.
pub fn name_of(written: Str) -> names.Name {
  names.parse_mention(written, names.parse("example.com")).name
}
