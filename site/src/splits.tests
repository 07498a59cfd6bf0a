import ./rules/helpers { hasty, logged, smooth, times }
import ./rules/journey { served_at }
import ./rules/lines { line_of }
import ./rules/rival { Rival }

test "a lead is rounded down to a tenth, and is level under one" {
  expect [0, 980, 981, 1_000, 1_019, 1_020, 1_039, 1_040, 25_000].map(tick => {
    Lead.of(Counter(tick), 1_000).words()
  })
    == [
      "5.0 s ahead", "0.1 s ahead", "level", "level", "level", "0.1 s behind", "0.1 s behind",
      "0.2 s behind", "120.0 s behind",
    ]
}

test "each station's time is that of the tick in which it's served" {
  expect times(logged(:appia, hasty).journey) == [19_815, 49_700]
  expect times(logged(:appia, smooth).journey) == [21_555, 50_705]
  expect times(Rival.of_computer(line_of(:appia)).finish()) == [35_365, 73_015]
}

test "a split is against the same station, whatever the order, and lasts just 4 s" {
  start = Journey(line_of(:appia))
  finish = served_at(start, [4_000, 10_000], 10_000)
  aricia = Split { station: "Aricia", lead: :ahead(200) }
  expect fresh_splits(served_at(start, [none, none], 5_999), finish) == []
  expect fresh_splits(served_at(start, [none, 6_000], 6_000), finish) == [aricia]
  expect fresh_splits(served_at(start, [none, 6_000], 6_799), finish) == [aricia]
  expect fresh_splits(served_at(start, [none, 6_000], 6_800), finish) == []

  // A lost wagon can be unloaded at one station just as another wagon is at the next.
  expect fresh_splits(served_at(start, [6_100, 6_000], 6_100), finish)
    == [Split { station: "Bovillae", lead: :behind(105) }, aricia]
}
