// Splits a zone file into entries (RFC 1035, section 5.1). An entry is one line, or several that
// parentheses join, without its comments.

pub type Line = Int where it >= 1

// The text keeps its backslashes, and doesn't include the quotes.
pub data Token { text: [u8], is_quoted: Bool = false }

pub table Fault | reason: Str {
  open_quote    | "a quote is opened and not closed on the same line"
  open_bracket  | "a ( is never closed, so the rest of the file can't be read"
  stray_bracket | "a ) has no ( before it"
}

pub data Entry {
  line: Line,
  is_indented: Bool,  // An indented record belongs to the name of the record above it.
  tokens: List<Token> = [],
  fault: Fault? = none,
}

const word_ends = ascii_set(" \t;()\"")
const quote = ascii_set("\"")
const byte_order_mark: [u8; 3] = [0xEF, 0xBB, 0xBF]

pub fn split(file: [u8]) -> List<Entry> {
  claim every entry in result { not entry.tokens.is_empty() or entry.fault is not none }

  var entries = List<Entry>(), open_brackets = 0, line_number = 0
  for line in lines_of(file.strip_prefix(byte_order_mark) else file) {
    line_number += 1
    if open_brackets == 0 {
      entries.push(Entry { line: line_number, is_indented: line.first() is some(' ' | '\t') })
    }

    entries[entries.size - 1].add_line(line, edit open_brackets)
  }

  if open_brackets > 0 { entries[entries.size - 1].fault = :open_bracket }
  entries.retain(entry => not entry.tokens.is_empty() or entry.fault is not none)

  entries
}

// A line ends with LF and any CRs just before it, or else with a CR.
fn lines_of(file: [u8]) -> List<[u8]> {
  var lines = List<[u8]>()
  for piece in file.split('\n') {
    for line in piece.trim_end_chars("\r").split('\r') { lines.push(line) }
  }

  lines
}

fn Entry.add_line(edit self, line: [u8], edit open_brackets: Int) {
  from line

  var at = 0
  while at < line.size {
    match line[at] {
      ';' => return
      ' ' | '\t' => at += 1
      '(' => {
        open_brackets += 1
        at += 1
      }
      ')' => {
        if open_brackets == 0 { @fault = :stray_bracket } else { open_brackets -= 1 }
        at += 1
      }
      '"' => {
        end = find_unescaped(line, at + 1, quote)
        if end == line.size { @fault = :open_quote }
        @tokens.push(Token { text: line[at + 1..end], is_quoted: true })
        at = end + 1
      }
      else => {
        end = find_unescaped(line, at, word_ends)
        @tokens.push(Token { text: line[at..end] })
        at = end
      }
    }
  }
}

// Returns the line's size if there's no such byte.
fn find_unescaped(line: [u8], start: Int, ends: AsciiSet) -> Int {
  var at = start
  while at < line.size {
    if ends.has(line[at]) { return at }
    at += if line[at] == '\\' { 2 } else { 1 }
  }

  line.size
}
