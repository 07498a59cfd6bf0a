// How the player's times compare with the ghost's.
import ./rules/journey { Journey }
import ./rules/units { Counter, tick_ms, ticks_a_second }

// These count whole tenths of a second.
pub type Lead = ahead(Size) | level | behind(Size)

pub fn Lead.of(player: Counter, ghost: Counter) -> Lead {
  spec gained = (ghost - player) * 5
  claim match result {
    :ahead(tenths) => 100 <= tenths * 100 <= gained < (tenths + 1) * 100
    :level => -100 < gained < 100
    :behind(tenths) => 100 <= tenths * 100 <= -gained < (tenths + 1) * 100
  }

  apart = (ghost - player).abs() * tick_ms / 100
  if apart == 0 { :level } else if player < ghost { :ahead(apart) } else { :behind(apart) }
}

pub fn Lead.words(self) -> Text {
  match self {
    :ahead(tenths) => "{tenths / 10}.{tenths % 10} s ahead"
    :level => "level"
    :behind(tenths) => "{tenths / 10}.{tenths % 10} s behind"
  }
}

pub data Split { key station: Text, lead: Lead }

const shown_for = 4 * ticks_a_second

// The splits of the stations that have just been served. `finish` is the ghost's journey at its
// end.
pub fn fresh_splits(journey: Journey, finish: Journey) -> List<Split> {
  var splits = List<Split>()
  for i, stop in journey.stops {
    (some(mine), some(theirs)) = (stop.served_at, finish.stops.get(i)?.served_at) else continue
    if journey.ticks - mine < shown_for {
      splits.push(Split { station: stop.station.name, lead: Lead.of(mine, theirs) })
    }
  }

  splits
}
