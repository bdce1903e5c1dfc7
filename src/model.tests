// Compares the running watcher with a plain model of the spec, after each of a series of steps.
import server/scenarios { remove_file, start_command, wait, write_file }
import ./main as program
import ./sketches { ppm_of }
import ./team

type Screen = a | b | c

table Picture | pixels: Str {
  blank       | "..."
  left        | "x.."
  right       | "..x"
  both        | "x.x"
}

// A reviewer reads the summary that has a screen, and accepts it some steps later.
type Step =
  | arrive(Screen, Picture)
  | arrive_everywhere(Picture)
  | alternate(Screen, Picture, Picture)
  | replace_approved(Screen, Picture)
  | remove_approved(Screen)
  | read_summary(Screen)
  | accept_oldest

data Review { text: Text, screens: List<(Screen, Picture?, Picture)> }

type Model {
  approved: Map<Screen, Picture> = Map(),
  arrivals: Map<Screen, List<Picture>> = Map(),
  reviews: List<Review> = [],
}

fn Model.latest(self, screen: Screen) -> Picture? { @arrivals.get(screen)?.last() }

fn Model.is_unstable(self, screen: Screen) -> Bool {
  arrivals = @arrivals.get(screen) else return false
  var turns = copy arrivals
  turns.dedup()
  turns.last_items(4) is [p, q, r, s]
    and p == r
    and q == s
    and arrivals.last_items(5).any(one => one != s)
}

// The changed pixels in words, measured from the first. It's empty if there's nothing to review.
fn Model.change(self, screen: Screen) -> Text {
  after = (@latest(screen) else return "").pixels
  if @is_unstable(screen) { return "" }
  before = (@approved.get(screen) else return "new {after}").pixels
  changed = [0, 1, 2].filter(at => before[at] != after[at])
  changed.map(at => "{at - changed[0]}: {before[at]} to {after[at]}").join(", ")
}

fn Model.groups(self) -> List<List<Screen>> {
  Screen.all.filter(screen => @change(screen) != "").group_by(screen => @change(screen)).values()
}

fn Model.arrive(edit self, screen: Screen, picture: Picture) {
  team.arrive(screen.name, picture.pixels)
  @arrivals.get_or_insert(screen, []).push(picture)
  wait(100ms)
}

fn Model.take_step(edit self, step: Step) {
  match step {
    :arrive(screen, picture) => @arrive(screen, picture)
    :arrive_everywhere(picture) => for screen in Screen.all { @arrive(screen, picture) }
    :alternate(screen, one, other) => for picture in [one, other, one] { @arrive(screen, picture) }
    :replace_approved(screen, picture) => {
      team.set_approved(screen.name, picture.pixels)
      @approved[screen] = picture
    }
    :remove_approved(screen) => {
      remove_file("w/approved/{screen.name}.ppm")
      @approved.swap_remove(screen)
    }
    :read_summary(screen) => {
      groups = @groups()
      group = groups.first_where(members => members.has(screen)) else return
      review = Review {
        text: team.text_of("review/{team.summary_with(screen.name)}"),
        screens: group.map(
          one => (one, copy @approved.get(one), @latest(one) else panic("it arrived"))
        ),
      }

      @reviews.push(review)
    }
    :accept_oldest => {
      if @reviews.is_empty() { return }
      review = @reviews.remove(0)
      write_file("w/accepted/mine", review.text)
      for (screen, before, after) in review.screens {
        if @approved.get(screen) == before { @approved[screen] = after }
      }
    }
  }
}

fn Model.check(self) {
  expect team.groups()
    == @groups().map(group => group.map(screen => screen.name).join(" ")).join(", ")
  for screen in Screen.all {
    expect team.text_of("unstable.txt").contains("{screen.name}.ppm") == @is_unstable(screen)
    expect team.text_of("approved/{screen.name}.ppm")
      == (@approved.get(screen).map(picture => ppm_of(picture.pixels)) else "")
  }
}

test "the watcher agrees with a plain model" (steps: [Step; 16]) with scenarios {
  set_time_limit(120s)
  scenarios.run(program.main, autostart: false, () => {
    _ = start_command("w")
    wait(1s)
    var model = Model {}
    for screen in Screen.all { model.take_step(:replace_approved(screen, :blank)) }
    for step in steps {
      model.take_step(step)
      wait(2s)
      model.check()
    }
  })
}
