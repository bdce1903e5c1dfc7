// The failures that some work has carried on past, so that one bad file doesn't hold up the others.
import io

// How soon the watcher tries such work again.
pub const retry_interval = 5s

pub type Setbacks { pub readonly failures: List<io.Error> }

pub fn Setbacks.new() -> Setbacks { Setbacks { failures: [] } }

// A cancel is passed on, since nothing works after one.
pub fn Setbacks.add(edit self, take failure: io.Error) {
  if failure.reason is :canceled { fail failure }
  @failures.push(failure)
}

pub fn Setbacks.fail_if_any(self) {
  if @failures.first() is some(failure) { fail failure }
}
