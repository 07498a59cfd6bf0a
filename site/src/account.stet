// A mishap in words.
import ./numerals { clock, roman }
import ./rules/mishaps { Mishap }
import ./rules/units { ticks_a_second }

pub fn heading_of(mishap: Mishap) -> Text {
  "{mishap.first().cause.label} at {clock(mishap.first().tick / ticks_a_second)}"
}

// What each wagon lost, from the engine back. Those that lost alike are named together.
pub fn account_of(mishap: Mishap) -> Text {
  var wagons_by_loss = Map<Text, List<Text>>()
  for wagon in Set.of(mishap.harms.map(harm => harm.wagon).sorted()) {
    wagons_by_loss.get_or_insert(loss_of(mishap, wagon), []).push(roman(wagon))
  }

  clauses = wagons_by_loss.map((loss, wagons) => {
    "{listed(wagons)} {if wagons.size > 1 { "each " } else { "" }}{loss}"
  })

  begins_with_one = wagons_by_loss.values().first()?.size == 1
  "{if begins_with_one { "Wagon" } else { "Wagons" }} {clauses.join("; ")}."
}

fn loss_of(mishap: Mishap, wagon: Int) -> Text {
  (jars, senators, chains) =
    (mishap.count(wagon, :jar), mishap.count(wagon, :senator), mishap.count(wagon, :chain))
  var lost = List<Text>(), parts = List<Text>()
  if jars > 0 { lost.push(some_of(jars, "jar")) }
  if chains > 0 {
    lost.push(if chains == 1 { "its chain" } else { "its chain {chains} times" })
  }

  if senators > 0 { parts.push("had {some_of(senators, "senator")} toppled") }
  if not lost.is_empty() { parts.push("lost {listed(lost)}") }

  listed(parts)
}

fn some_of(count: Int, noun: Str) -> Text {
  if count == 1 { "a {noun}" } else { "{count} {noun}s" }
}

fn listed(words: [Text]) -> Text {
  if words.size < 2 { return words.join("") }
  "{words[..words.size - 1].join(", ")} and {words[words.size - 1]}"
}
