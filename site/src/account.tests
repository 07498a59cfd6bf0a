import ./rules/helpers { logged, wild }
import ./rules/mishaps { Harm, Loss }

test "an account gives the cause, the time, and what each wagon lost" {
  mishaps = logged(:augusta, wild).mishaps
  expect mishaps.map(heading_of) == ["Run-in at 0:02", "Run-in at 0:05", "Snatch at 0:08"]
  expect mishaps.map(account_of) == [
    "Wagons IX, X, XI and XII each lost a jar.",
    "Wagon III lost 6 jars; V and VI each lost 12 jars; VII had a senator toppled; "
      + "VIII, IX, X, XI and XII each lost 7 jars.",
    "Wagon III lost 2 jars; VII had a senator toppled; VIII and IX each lost 3 jars; "
      + "X lost a jar and its chain.",
  ]
}

test "a wagon can lose several senators, and its chain more than once" {
  harms = [Loss.senator, :chain, :senator, :chain].map(loss => {
    Harm { loss, cause: :snatch, wagon: 3, tick: 0, at: 0 }
  })

  expect account_of(Mishap { harms })
    == "Wagon III had 2 senators toppled and lost its chain 2 times."
}
