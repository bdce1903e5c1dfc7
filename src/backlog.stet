// The screens that are waiting to be compared.
//
// They're taken in batches, and a report waits for a whole batch. It doesn't wait for screens that
// are added meanwhile, or a long test run would put it off for ever.
pub type Backlog {
  pub readonly pending: Set<Text> = Set(),
  // The screens that the next report waits for, last first. One may be here twice, and is then only
  // pending at its first turn.
  pub readonly batch: List<Text> = [],
}

pub fn Backlog.new() -> Backlog { Backlog {} }

pub fn Backlog.is_empty(self) -> Bool { @pending.is_empty() }

pub fn Backlog.add(edit self, screen: Str) { @pending.add(screen) }

// A screen that an acceptance has got further with joins the batch, or the report would offer its
// summary again. One that's stuck doesn't, since it's tried every few seconds and the batch might
// never end.
pub fn Backlog.add_accepted(edit self, screen: Str, has_progressed: Bool) {
  @pending.add(screen)
  if has_progressed { @batch.push(screen) }
}

pub fn Backlog.begin_batch(edit self) { @batch = @pending.keys().sorted().reversed() }

// The batch's next screen has had its turn.
pub fn Backlog.end_turn(edit self) {
  screen = @batch.pop() else panic("a turn needs a batch")
  @pending.swap_remove(screen)
}
