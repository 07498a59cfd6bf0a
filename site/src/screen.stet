// Which screen is up.
import ./game
import ./replay

pub type Screen =
  | menu
  // The cab, with its levers ready to be worked.
  | levers
  | pause
  // The cab, while the porters cheer at the last station.
  | cheer
  | tablet
  | replay

pub live current: Screen = match game.phase {
  _ if replay.is_on => :replay
  :choosing => :menu
  :ready | :driving => if game.is_paused { :pause } else { :levers }
  :arrived => :cheer
  :carved => :tablet
}
