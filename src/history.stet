// Tells a screen that keeps alternating from one that has changed.
import json { Json }
import ./digest { Digest }
import ./stamp { Stamp }

// A B A is a change that was undone. A B A B is alternation.
const unstable_flips = 3

// An unstable screen goes back into review when this many screenshots in a row look the same.
const settling_arrivals = 5

pub type History {
  pub readonly latest: Digest,
  // The appearance before the latest one.
  pub readonly other: Digest? = none,
  // How many times in a row it has gone from one of these two to the other.
  pub readonly flips: Size = 0,
  // How many screenshots in a row have had the latest appearance.
  pub readonly repeats: Size = 1,
  // Identifies the latest file, so that reading it again isn't taken for another arrival.
  arrival: Text,
}

pub History is Json { arrival as "stamp" }

// Tells one arrival from the next. It leaves out `changed`, which Linux also sets at a change of
// mode, owner, links or name, since none of those is a new screenshot. This text is saved, so a new
// spelling would count every screenshot again.
pub fn arrival_of(file: Stamp) -> Text { "{file.inode} {file.modified}" }

pub fn History.new(appearance: Str, arrival: Str) -> History {
  History { latest: appearance, arrival }
}

pub fn History.after(self, appearance: Str, arrival: Str) -> History {
  claim result.latest == appearance

  // A third appearance is a real change, so it's never held back from review as unstable.
  claim if appearance != @latest and @other != appearance { not result.is_unstable() }

  // Nor does a screen become unstable by staying the same.
  claim if appearance == @latest and result.is_unstable() { @is_unstable() }

  // One that goes on alternating stays unstable.
  claim if @is_unstable() and @other == appearance and appearance != @latest {
    result.is_unstable()
  }

  // Reading the same file again isn't an arrival.
  claim if appearance == @latest and arrival == @arrival { result == self }

  if appearance == @latest {
    return if arrival == @arrival {
      self
    } else {
      History { ..self, repeats: @repeats + 1, arrival }
    }
  }

  flips = if @other == appearance { @flips + 1 } else { 1 }
  History { latest: appearance, other: @latest, flips, arrival }
}

pub fn History.has_counted(self, arrival: Str) -> Bool { arrival == @arrival }

pub fn History.is_unstable(self) -> Bool {
  @flips >= unstable_flips and @repeats < settling_arrivals
}

// Its counts are far from overflowing, as they are until a screen has had 2^55 screenshots.
pub spec fn History.has_room(self) -> Bool { @flips < 1 << 55 and @repeats < 1 << 55 }

// Whatever came before, A B A B is unstable.
pub proof fn alternating_is_unstable(past: History, a: Str, b: Str, arrivals: [Text; 4]) {
  require past.has_room(), a != b

  spec halfway = past.after(a, arrivals[0]).after(b, arrivals[1])
  claim halfway.after(a, arrivals[2]).after(b, arrivals[3]).is_unstable()
}

// A switch leaves no trace of the repeats before it, so A A B B B A B is unstable too.
pub proof fn a_switch_forgets_repeats(past: History, next: Str, arrivals: [Text; 2]) {
  require past.has_room(), next != past.latest
  claim past.after(past.latest, arrivals[0]).after(next, arrivals[1])
    == past.after(next, arrivals[1])
}

// A screen's first appearance goes to review.
pub proof fn a_new_screen_is_stable(appearance: Str, arrival: Str) {
  claim not History.new(appearance, arrival).is_unstable()
  claim History.new(appearance, arrival).latest == appearance
    and History.new(appearance, arrival).other is none
}

// A change to a third appearance that's undone once, as in A B A, isn't unstable.
pub proof fn changing_back_is_stable(past: History, third: Str, arrivals: [Text; 2]) {
  require third != past.latest and past.other != third
  claim not past.after(third, arrivals[0]).after(past.latest, arrivals[1]).is_unstable()
}

// After a switch, an unstable screen stays so through four screenshots alike, and the fifth ends
// it.
pub proof fn five_alike_settle_it(past: History, next: Str, arrivals: [Text; 5]) {
  require past.has_room(), next != past.latest
  require every at in 1..5 { arrivals[at] != arrivals[at - 1] }

  spec first = past.after(next, arrivals[0])
  spec fourth = first.after(next, arrivals[1]).after(next, arrivals[2]).after(next, arrivals[3])
  claim fourth.is_unstable() == first.is_unstable()
  claim not fourth.after(next, arrivals[4]).is_unstable()
}
