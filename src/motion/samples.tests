// Moves for the tests of every layer.
pub module

import profiles/cue { Cue }
import profiles/profile { Profile }
import ./move { Deck, Move }

pub const deck: Deck = Deck { length: 2.0, width: 1.0 }

// On so large a deck, a limit's last decimal is finer than a speed's fifth figure.
pub const huge_deck: Deck = Deck { length: 24_000.0, width: 18_000.0 }

// Each ramp is its milliseconds, and the speed that it reaches in thousandths.
pub fn cue_of(start_ms: Int, origin: Int, ramps: [(Int, Int)]) -> Cue {
  var profile = Profile.new()
  for (duration, speed) in ramps { profile.ramp(duration, speed) }
  Cue.new(start_ms, origin, profile)
}

pub fn standing_at(origin: Int) -> Cue { cue_of(0, origin, [(1000, 0)]) }

// Small cues of the size that a stage has, for generated tests.
type Tenths = Int where 1 <= it <= 40
type Percent = Int where -100 <= it <= 100
pub data Sketch { start: Tenths, origin: Percent, ramps: [(Tenths, Percent); 3], stop: Tenths }

// `full` is the speed that 100 percent stands for.
fn Sketch.cue(self, full: Int) -> Cue {
  ramps = @ramps.map(((tenths, percent)) => (tenths * 100, percent * full / 100))
  cue_of(@start * 100, @origin * full / 25, ramps + [(@stop * 100, 0)])
}

pub fn move_of(revolve: Sketch, wagon: Sketch) -> Move {
  Move {
    revolve: revolve.cue(20_000),
    wagon: wagon.cue(1000),
    deck: Deck { length: 2.4, width: 1.8 },
  }
}
