// Numbers as a Roman would carve them, and as a player would read them.

const letters: List<(Int, Text)> = [
  (1_000, "M"), (900, "CM"), (500, "D"), (400, "CD"), (100, "C"), (90, "XC"), (50, "L"), (40, "XL"),
  (10, "X"), (9, "IX"), (5, "V"), (4, "IV"), (1, "I"),
]

// The Romans had no zero, so they wrote a word for it.
pub fn roman(number: Int) -> Text {
  if number == 0 { return "NIHIL" }

  var left = number, written = ""
  for (value, letter) in letters {
    while left >= value {
      written.add(letter)
      left -= value
    }
  }

  written
}

expect [0, 4, 9, 12, 49, 73, 1_994].map(roman)
  == ["NIHIL", "IV", "IX", "XII", "XLIX", "LXXIII", "MCMXCIV"]

pub fn clock(seconds: Int) -> Text { "{seconds / 60}:{(seconds % 60).zero_pad(2)}" }

expect [0, 9, 60, 754].map(clock) == ["0:00", "0:09", "1:00", "12:34"]
