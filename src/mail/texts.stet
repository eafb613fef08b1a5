// Reads the text of the TXT records that hold mail settings.
import ../records { Record }

pub fn text_of(record: Record) -> [u8]? {
  if record.value is :text(text, _) { text } else { none }
}

// Whether the text begins with this lower-case version tag, give or take case, spaces and quotes.
pub fn seems_to_begin(text: [u8], tag: Str) -> Bool {
  text.filter(byte => byte is '!'..='~' and byte is not ('"' | '\'')).lower_ascii().starts_with(tag)
}

// The value of a tag in a list such as "v=DMARC1; p=none".
pub fn tag_value(text: [u8], tag: Str) -> [u8]? {
  from text

  for part in text.split(';') {
    (key, some(value)) = part.cut('=') else continue
    if key.trim().equals_no_case_ascii(tag) { return value.trim() }
  }

  none
}

pub const quoting_advice = "Put the whole text in quotes, since a ; outside them begins a comment."
