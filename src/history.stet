// Tells a screen that keeps alternating from one that has changed.
import json { Json }
import ./digest { Digest }

// A B A is a change that was undone. A B A B is alternation.
const unstable_flips = 3

// An unstable screen goes back into review when this many screenshots in a row look the same.
const settling_arrivals = 5

pub type History {
  pub readonly latest: Digest,
  // The appearance before the latest one.
  pub readonly other: Digest? = none,
  // How many times in a row it has gone from one of these two to the other.
  pub readonly flips: Size = 0,
  // How many screenshots in a row have had the latest appearance.
  pub readonly repeats: Size = 1,
  // Identifies the latest file, so that reading it again isn't taken for another arrival.
  stamp: Text,
}

pub History is Json

pub fn History.new(appearance: Str, stamp: Str) -> History { History { latest: appearance, stamp } }

pub fn History.after(self, appearance: Str, stamp: Str) -> History {
  claim result.latest == appearance

  // A third appearance is a real change, so it's never held back from review as unstable.
  claim if appearance != @latest and @other != appearance { not result.is_unstable() }

  // Nor does a screen become unstable by staying the same.
  claim if appearance == @latest and result.is_unstable() { @is_unstable() }

  // One that goes on alternating stays unstable.
  claim if @is_unstable() and @other == appearance and appearance != @latest {
    result.is_unstable()
  }

  if appearance == @latest {
    return if stamp == @stamp { self } else { History { ..self, repeats: @repeats + 1, stamp } }
  }

  flips = if @other == appearance { @flips + 1 } else { 1 }
  History { latest: appearance, other: @latest, flips, stamp }
}

pub fn History.is_unstable(self) -> Bool {
  @flips >= unstable_flips and @repeats < settling_arrivals
}
