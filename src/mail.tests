import random { Rng }
import ./samples { problems_in }

// Returns the places where the text is split, and its strings with some bytes written as escapes.
fn draw_strings(edit rng: Rng, text: Str) -> (List<Int>, Text) {
  var splits = List<Int>(), written = "\""
  for at, byte in text.bytes {
    if rng.chance(0.03) {
      splits.push(at)
      written.add("\" \"")
    }

    written.add(if rng.chance(0.2) { "\\{Int(byte).zero_pad(3)}" } else { "{Char(byte)}" })
  }

  (splits, written + "\"")
}

test "two lists or policies are one record just if they have the same strings" (seed: u64) {
  var rng = random.new(seed)
  for (owner, text, problem) in [
    ("@", "v=spf1 a -all", "rival_sender_lists"),
    ("_dmarc", "v=DMARC1; p=none", "bad_mail_policy"),
  ] {
    (first_splits, first) = draw_strings(edit rng, text)
    (second_splits, second) = draw_strings(edit rng, text)
    expected: List<Text> = if first_splits == second_splits { [] } else { ["2 {problem}"] }
    expect problems_in("{owner} TXT {first}\n TXT {second}") == expected
  }
}
