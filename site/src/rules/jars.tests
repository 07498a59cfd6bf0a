fn counts(jars: Jars) -> (Int, Int, Int) { (jars.delivered, jars.broken, jars.aboard) }

test "small excesses add up to a broken jar" {
  var jars = Jars(12)
  for _ in 0..99 { jars = jars.shaken(safe_jolt + 1_000) }
  expect counts(jars) == (0, 0, 12)
  expect counts(jars.shaken(safe_jolt + 1_000)) == (0, 1, 11)
}

test "a crash breaks only the jars that are there" {
  expect counts(Jars(12).shaken(9_000_000)) == (0, 12, 0)
  expect counts(Jars(12).unloaded().shaken(9_000_000)) == (12, 0, 0)
}

test "broken jars aren't delivered, and whole ones are delivered once" {
  jars = Jars(12).shaken(safe_jolt + 2 * wear_per_jar)
  expect counts(jars.unloaded().unloaded()) == (10, 2, 0)
}
