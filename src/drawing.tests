// Helpers for tests that draw their inputs.
import random { Rng }

pub fn one_of<T: Copy>(edit rng: Rng, choices: [T]) -> T {
  rng.choice(choices) else panic("there are choices")
}

pub fn coin_flips(edit rng: Rng, count: Size) -> List<Bool> {
  List.filled_by(count, _ => rng.chance(0.5))
}

// `capitals` says which bytes are in upper case, and is repeated as needed. If it's empty, all are.
pub fn with_capitals(text: Str, capitals: [Bool]) -> Text {
  var mixed = ""
  for at in 0..text.size {
    is_capital = capitals.is_empty() or capitals[at % capitals.size]
    letter = text[at..at + 1]
    mixed.add(if is_capital { letter.upper_ascii() } else { letter.lower_ascii() })
  }

  mixed
}
