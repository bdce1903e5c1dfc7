// Compares the running watcher with a plain model of the spec, after each of a series of steps.
import io
import server/scenarios { HostProcess, remove_file, start_command, wait, write_file }
import ./digest
import ./sketches { ppm_of }
import ./team { arrive, ignore, with_tool }

type Screen = a | b | c

table Shape | width: Int | height: Int {
  wide      | 3          | 2
  tall      | 2          | 3
  large     | 4          | 3
  line      | 3          | 1
}

// What's drawn on a blank screen, from its first corner or its last. A slope's first pixel isn't
// its leftmost one.
type Mark = blank | first_dot | last_dot | both_dots | other_color | first_slope | last_slope

data Picture { shape: Shape, mark: Mark }

fn Picture.pixel(self, x: Int, y: Int) -> Char {
  from_first = x + y
  from_last = @shape.width + @shape.height - 2 - from_first
  is_marked = match @mark {
    :blank => false
    :first_dot | :other_color => from_first == 0
    :last_dot => from_last == 0
    :both_dots => from_first == 0 or from_last == 0
    :first_slope => from_first == 1
    :last_slope => from_last == 1
  }

  if not is_marked { '.' } else if @mark == :other_color { 'o' } else { 'x' }
}

// A screen's regions. The top row is all of a line, but stops short on a large screen.
table Ignored  | rectangles: Str {
  nothing      | ""
  first_corner | "0 0 1 1"
  both_corners | "-1 -1 5 5,0 0 1 1"
  top_row      | "0 0 3 1"
}

fn Ignored.covers(self, shape: Shape, x: Int, y: Int) -> Bool {
  match self {
    :nothing => false
    :first_corner => x + y == 0
    :both_corners => x + y == 0 or x + y == shape.width + shape.height - 2
    :top_row => x < 3 and y == 0
  }
}

fn Picture.appearance(self, ignored: Ignored) -> Text {
  rows = List.filled_by(@shape.height, y => {
    List
      .filled_by(
        @shape.width,
        x => "{if ignored.covers(@shape, x, y) { '#' } else { @pixel(x, y) }}",
      )
      .join("")
  })

  rows.join("/")
}

fn Picture.file(self) -> Text { ppm_of(@appearance(:nothing)) }

// A new screen has no `before`.
data Pair { before: Picture?, after: Picture, ignored: Ignored }

fn Pair.is_wholly_ignored(self) -> Bool {
  @ignored == :top_row and @before?.shape == :line and @after.shape == :line
}

fn Pair.goes_by(self, before: Picture?, ignored: Ignored) -> Bool {
  @before?.file() == before?.file() and @ignored == ignored
}

// The changed pixels in words, measured from the first. It's empty if there are none.
fn Pair.change(self) -> Text {
  before = @before else return "new {@after.file()}"
  if before.shape != @after.shape { return "{before.file()} resized to {@after.file()}" }

  var changed = List<(Int, Int)>()
  for y in 0..before.shape.height {
    for x in 0..before.shape.width {
      if @ignored.covers(before.shape, x, y) { continue }
      if before.pixel(x, y) != @after.pixel(x, y) { changed.push((x, y)) }
    }
  }

  changed
    .map(((x, y)) => {
      "{x - changed[0].0},{y - changed[0].1}: {before.pixel(x, y)} to {@after.pixel(x, y)}"
    })
    .join(", ")
}

type Stop = terminate | kill | power_cut

type Step =
  | arrive(Screen, Mark)
  | arrive_everywhere(Mark)
  | alternate(Screen, Mark, Mark)
  | resize(Screen, Shape, Mark)
  | remove_screenshot(Screen)
  | write_half(Screen, Mark)  // The file stays open until one of the next two steps.
  | finish_writing
  | abandon_writing
  | replace_approved(Screen, Mark)
  | remove_approved(Screen)
  | read_summary(Screen)  // A reviewer reads it now, and accepts it some steps later.
  | accept_oldest
  | ignore(Screen, Ignored)
  | empty_ignore_file  // It stays open until the next edit, or a power cut.
  | restart(Stop)
  | miss_next_step(Stop)

type Screenshot = finished(Picture) | open(Picture) | cut_short

data Review { text: Text, screens: List<(Screen, Pair)> }

type Model {
  clears: Bool,
  process: HostProcess? = none,
  writers: Map<Screen, io.File> = Map(),
  shapes: Map<Screen, Shape> = Map.of_pairs([(:a, :wide), (:b, :wide), (:c, :large)]),
  incoming: Map<Screen, Screenshot> = Map(),
  approved: Map<Screen, Picture> = Map(),
  // The screenshots that the watcher has had a chance to see, and the screens that have a newer
  // one.
  arrivals: Map<Screen, List<Text>> = Map(),
  unseen: Set<Screen> = Set(),
  compared: Map<Screen, Pair> = Map(),
  reviews: List<Review> = [],
  // What has been approved since the watcher last had a chance to clear it.
  accepted: List<(Screen, Picture)> = [],
  // What ignore.txt says, and what it said when the watcher last had a chance to read it.
  written: Map<Screen, Ignored> = Map(),
  ignored: Map<Screen, Ignored> = Map.of(Screen.all, screen => (screen, Ignored.nothing)),
  editor: io.File? = none,
}

fn Model.close_editor(edit self) { team.end_writing(@editor.take() else return, "") }

fn Model.ignore(edit self, screen: Screen, ignored: Ignored) {
  @written[screen] = ignored
  var lines = ""
  for one, regions in @written {
    if regions == :nothing { continue }
    for rectangle in regions.rectangles.split(',') { lines.add("{rectangle} {one.name}*\n") }
  }

  if take @editor.take() is some(file) { return team.end_writing(file, lines) }
  if lines == "" { team.remove("ignore.txt") } else { team.ignore(lines) }
}

fn Model.read_regions(edit self, screen: Screen) {
  written = @written.get(screen) else :nothing
  if @editor is not none or written == @ignored[screen] { return }
  @ignored[screen] = written
  @arrivals.swap_remove(screen)
  @unseen.add(screen)
}

fn Model.is_unstable(self, screen: Screen) -> Bool {
  if not @incoming.has(screen) { return false }
  arrivals = @arrivals.get(screen) else return false
  var turns = copy arrivals
  turns.dedup()
  turns.last_items(4) is [p, q, r, s]
    and p == r
    and q == s
    and arrivals.last_items(5).any(one => one != s)
}

// It's empty if there's nothing to review.
fn Model.change(self, screen: Screen) -> Text {
  if @is_unstable(screen) { "" } else { @compared.get(screen)?.change() else "" }
}

fn Model.groups(self) -> List<List<Screen>> {
  Screen.all.filter(screen => @change(screen) != "").group_by(screen => @change(screen)).values()
}

// Lets time pass, in which the watcher sees the files if it's running.
fn Model.pass(edit self, time: Duration) {
  wait(time)
  if @process is none { return }
  for screen in Screen.all {
    @read_regions(screen)
    ignored = @ignored[screen]
    before = copy @approved.get(screen)
    match copy @incoming.get(screen) {
      some(:finished(after)) => {
        keeps_summary = ignored != :nothing
          and @change(screen) != ""
          and @compared[screen].goes_by(before, ignored)
          and @compared[screen].after.appearance(ignored) == after.appearance(ignored)
        if not keeps_summary { @compared[screen] = Pair { before, after, ignored } }
        if @unseen.has(screen) {
          @arrivals.get_or_insert(screen, []).push(after.appearance(ignored))
        }
      }
      some(:open(_)) if @compared.get(screen) is some(pair) and pair.goes_by(before, ignored) => {}
      else => @compared.swap_remove(screen)
    }
  }

  @unseen.clear()
  for (screen, picture) in replace(edit @accepted, []) { @clear(screen, picture.file()) }
}

fn Model.clear(edit self, screen: Screen, accepted: Str) {
  if @clears
      and @incoming.get(screen) is some(:finished(picture))
      and picture.file() == accepted
      and @approved.get(screen)?.file() == accepted {
    @incoming.swap_remove(screen)
    @compared.swap_remove(screen)
  }
}

fn Model.start(edit self) {
  if @process is none {
    @process = start_command(if @clears { "w --clear" } else { "w" })
  }
}

fn Model.stop(edit self, how: Stop) {
  process = @process.take() else return
  match how {
    :terminate => process.signal(:term)
    :kill => process.signal(:kill)
    :power_cut => {
      for screen in Screen.all { @abandon(screen) }
      @close_editor()
      scenarios.power_loss()
    }
  }

  expect process.wait_for_exit(5s) == if how == :terminate { 143 } else { 137 }
}

// Closes the screen's file, if it's open, with what has been written so far.
fn Model.abandon(edit self, screen: Screen) {
  team.end_writing(@writers.swap_remove(screen) else return, "")
  @incoming[screen] = :cut_short
}

fn Model.remove_screenshot(edit self, screen: Screen) {
  @abandon(screen)
  remove_file("w/incoming/{screen.name}.ppm")
  @incoming.swap_remove(screen)
}

fn Model.write_half(edit self, screen: Screen, mark: Mark) {
  if @writers.has(screen) { return }
  picture = Picture { shape: @shapes[screen], mark }
  file = picture.file()
  @writers[screen] = team.start_writing("incoming/{screen.name}.ppm", file[..file.size - 4])
  @incoming[screen] = :open(picture)
}

fn Model.finish_writing(edit self, screen: Screen) {
  some(:open(picture)) = copy @incoming.get(screen) else return
  team.end_writing(
    @writers.swap_remove(screen) else panic("it's open"),
    picture.file().last_bytes(4),
  )
  @incoming[screen] = :finished(picture)
  @unseen.add(screen)
}

fn Model.arrive(edit self, screen: Screen, mark: Mark) {
  if @writers.has(screen) { @remove_screenshot(screen) }
  picture = Picture { shape: @shapes[screen], mark }
  write_file("w/incoming/{screen.name}.ppm", picture.file())
  @incoming[screen] = :finished(picture)
  @unseen.add(screen)

  // With regions, which screenshot is described goes by the last report, so this waits for one.
  @pass(if @ignored[screen] == :nothing { 100ms } else { 1s })
}

fn Model.take_step(edit self, step: Step) {
  match step {
    :arrive(screen, mark) => @arrive(screen, mark)
    :arrive_everywhere(mark) => for screen in Screen.all { @arrive(screen, mark) }
    :alternate(screen, one, other) => for mark in [one, other, one] { @arrive(screen, mark) }
    :resize(screen, shape, mark) => {
      @shapes[screen] = shape
      @arrive(screen, mark)
    }
    :remove_screenshot(screen) => @remove_screenshot(screen)
    :write_half(screen, mark) => @write_half(screen, mark)
    :finish_writing => for screen in Screen.all { @finish_writing(screen) }
    :abandon_writing => for screen in Screen.all { @abandon(screen) }
    :replace_approved(screen, mark) => {
      @approved[screen] = Picture { shape: @shapes[screen], mark }
      write_file("w/approved/{screen.name}.ppm", @approved[screen].file())
    }
    :remove_approved(screen) => {
      remove_file("w/approved/{screen.name}.ppm")
      @approved.swap_remove(screen)
    }
    :read_summary(screen) => {
      groups = @groups()
      group = groups.first_where(members => members.has(screen)) else return
      review = Review {
        text: team.text_of("review/{team.summary_with(screen.name)}"),
        screens: group.map(one => (one, @compared[one])),
      }

      @reviews.push(review)
    }
    :accept_oldest => {
      if @reviews.is_empty() { return }
      review = @reviews.remove(0)
      write_file("w/accepted/mine", review.text)
      for (screen, pair) in review.screens {
        if @approved.get(screen)?.file() == pair.before?.file() { @approved[screen] = pair.after }
        if @approved.get(screen)?.file() == pair.after.file() {
          @accepted.push((screen, pair.after))
        }
      }
    }
    :ignore(screen, ignored) => @ignore(screen, ignored)
    :empty_ignore_file => if @editor is none {
      @editor = team.start_writing("ignore.txt", "")
      @written.clear()
    }
    :restart(how) | :miss_next_step(how) => @stop(how)
  }
}

fn Model.check(self) {
  expect team.groups()
    == @groups().map(group => group.map(screen => screen.name).join(" ")).join(", ")

  for screen in Screen.all {
    expect team.text_of("unstable.txt").contains("{screen.name}.ppm") == @is_unstable(screen)
    expect team.text_of("approved/{screen.name}.ppm") == (@approved.get(screen)?.file() else "")
    screenshot = scenarios.read_file("w/incoming/{screen.name}.ppm")
    expect (screenshot is not none) == @incoming.has(screen)
    if @incoming.get(screen) is some(:finished(picture)) { expect screenshot == picture.file() }
    if @change(screen) != "" {
      entry = team.text_of("review/{team.summary_with(screen.name)}")
        .split_text("\n{screen.name}.ppm\n")[1]
      expect entry.split_text("images/")[1].starts_with(digest.of(@compared[screen].after.file()))
    }
  }

  // A file that's open keeps its old status until the watcher's next look, which may be at its
  // close.
  if @writers.is_empty() { @check_status(team.text_of("status.txt")) }
}

fn Model.check_status(self, status: Str) {
  same_count = @compared.count(
    (screen, pair) => pair.change() == ""
      and not pair.is_wholly_ignored()
      and not @is_unstable(screen)
  )
  expect status.contains(", {same_count} as approved") and not status.contains("being written")
  for screen in Screen.all {
    expect status.contains("{screen.name}.ppm: the screenshot can't be used")
      == (@incoming.get(screen) is some(:cut_short))
    expect status.contains("{screen.name}.ppm: all of it is ignored")
      == (@compared.get(screen) is some(pair) and pair.is_wholly_ignored())
  }
}

fn play(steps: [Step], clears: Bool = false) {
  with_tool(() => {
    var model = Model { clears }
    model.start()
    wait(1s)
    for screen in Screen.all { model.take_step(:replace_approved(screen, :blank)) }
    for step in steps {
      // A power cut is more than a restart, since it ends the writers too.
      is_only_a_restart = step is :restart(how)
        and model.process is not none
        and (how != :power_cut or (model.writers.is_empty() and model.editor is none))
      in_review = team.names_in("review")

      model.take_step(step)
      if step is :miss_next_step(_) { continue }
      model.start()
      model.pass(2s)
      model.check()
      if is_only_a_restart { expect team.names_in("review") == in_review }
    }

    model.take_step(:abandon_writing)
    model.close_editor()
  })
}

test "the watcher agrees with a plain model" (steps: [Step; 32]) with scenarios {
  set_time_limit(120s)
  play(steps)
}

test "the watcher agrees with the model if every screen has regions from the start" (
  ignored: Ignored,
  steps: [Step; 24],
) with scenarios {
  set_time_limit(120s)
  play(Screen.all.map(screen => Step.ignore(screen, ignored)) + steps)
}

test "the watcher agrees with the model if it's stopped with every screenshot open" (
  mark: Mark,
  before: [Step; 4],
  how: Stop,
  after: [Step; 4],
) with scenarios {
  set_time_limit(120s)
  var steps: List<Step> = [:arrive_everywhere(mark)]
  steps.extend(before)
  steps.append(Screen.all.map(screen => Step.write_half(screen, mark)))
  steps.extend([:restart(how), :miss_next_step(how)])
  steps.extend(after)
  play(steps)
}

// A reviewer reads a screen's summary and accepts it, with other steps between those and after.
data Round { screen: Screen, mark: Mark, between: [Step; 2], after: Step }

test "the watcher agrees with the model under --clear" (rounds: [Round; 6]) with scenarios {
  set_time_limit(120s)
  var steps = List<Step>()
  for round in rounds {
    steps.extend([:arrive_everywhere(round.mark), :read_summary(round.screen)])
    steps.extend(round.between)
    steps.extend([:accept_oldest, round.after])
  }

  play(steps, clears: true)
}

// Generated steps seldom line up like these.
test "a review, an alternation and a half-written file each outlast a restart" with scenarios {
  how = each(Stop.all)
  play([
    :arrive_everywhere(:first_slope),
    :arrive(:c, :last_slope),
    :read_summary(:a),
    :alternate(:b, :blank, :first_dot),
    :write_half(:a, :both_dots),
    :restart(how),
    :arrive(:b, :first_dot),
    :miss_next_step(how),
    :accept_oldest,
    :finish_writing,
    :remove_screenshot(:b),
    :restart(how),
    :arrive(:b, :blank),
  ])
}

test "screens that are resized alike are accepted together, even once one is gone" with scenarios {
  play([
    :resize(:a, :tall, :blank),
    :resize(:b, :tall, :blank),
    :resize(:c, :tall, :blank),
    :read_summary(:a),
    :remove_screenshot(:a),
    :write_half(:b, :first_dot),
    :accept_oldest,
    :abandon_writing,
    :arrive_everywhere(:last_dot),
  ])
}

test "an unstable screen stays listed when a screenshot of it is cut short" with scenarios {
  play([
    :alternate(:a, :first_dot, :blank),
    :arrive(:a, :blank),
    :write_half(:a, :first_dot),
    :abandon_writing,
    :write_half(:a, :first_dot),
  ])
}
