// These tests start the real main again while a screenshot that's in review is being rewritten.
import io
import server/scenarios { remove_file, run_command, start_command, wait, write_file }
import ./sketches { ppm_of }
import ./team {
  accept, change, groups, is_approved, names_in, run_once, set_user, summary_with, text_of,
  with_tool,
}

fn with_two_in_review(scene: fn()) {
  with_tool(() => {
    for screen in ["g", "h"] { change(screen, "..", "x.") }
    run_once()
    scene()
  })
}

fn write_half_of_h() -> io.File { team.start_writing("incoming/h.ppm", ppm_of("x.")[..8]) }

const h_is_waiting = "\nStill being written\n  h.ppm\n"

test "a screen whose screenshot is open stays in its group across restarts" with scenarios {
  with_two_in_review(() => {
    (name, status) = (summary_with("h"), text_of("status.txt"))
    writer = write_half_of_h()
    is_once = each(true, false)
    for _ in 0..2 {
      if is_once {
        run_once()
      } else {
        process = start_command("w")
        wait(2s)
        process.signal(:kill)
        expect process.wait_for_exit(5s) == 137
      }

      expect names_in("review") == [name] and names_in("outdated").is_empty()
      expect text_of("status.txt") == status
    }

    accept(name)
    run_once()
    expect is_approved("g", "x.") and is_approved("h", "x.")
    expect text_of("status.txt").ends_with(h_is_waiting)
    team.end_writing(writer, "")
  })
}

test "an open screenshot leaves its group if its approved image changes while nothing runs"
    with scenarios {
  with_two_in_review(() => {
    name = summary_with("h")
    writer = write_half_of_h()
    run_once()
    expect groups() == "g h"
    if each(true, false) { team.set_approved("h", "o.") } else { remove_file("w/approved/h.ppm") }
    run_once()
    expect names_in("outdated") == [name] and groups() == "g"
    expect text_of("status.txt").ends_with(h_is_waiting)
    team.end_writing(writer, "")
  })
}

test "wherever a run is killed, a screen that has reached review/ stays in its group"
    with scenarios {
  set_time_limit(120s)
  with_two_in_review(() => {
    team.arrive("h", "y.")
    _ = simulate(only: [:crash], () => run_command("w --once"))
    if each(true, false) { scenarios.power_loss() }  // A later one would end the writer too.
    offered = names_in("review").first_where(
      name => text_of("review/{name}").contains("\nh.ppm\n") and name.starts_with("group-of-1-")
    )
    writer = write_half_of_h()
    run_once()
    if offered is some(name) { expect summary_with("h") == name }
    expect groups() == "g, h" or (offered is none and groups() == "g h")
    team.end_writing(writer, "")
  })
}

// Linux won't say whether this file is open, and no watch has seen it written.
fn write_half_as_another_user() -> io.File {
  set_user(1001)
  remove_file("w/incoming/h.ppm")
  writer = write_half_of_h()
  set_user(1000)
  writer
}

test "another user's half-written screenshot keeps its group for five minutes" with scenarios {
  with_two_in_review(() => {
    writer = write_half_as_another_user()
    for pause in [0s, 290s] {
      wait(pause)
      run_once()
      expect groups() == "g h"
    }

    wait(20s)
    run_once()
    expect groups() == "g" and text_of("status.txt").contains("h.ppm: the screenshot can't be used")
    team.end_writing(writer, "")
  })
}

test "a new watcher gives another user's half-written screenshot until its close, or five minutes"
    with scenarios {
  with_two_in_review(() => {
    var writer: io.File? = write_half_as_another_user()
    _process = start_command("w")
    wait(290s)
    expect groups() == "g h"
    if each(true, false) {
      team.end_writing(writer.take() else panic("it's open"), "")
      wait(2s)
    } else {
      wait(13s)
    }

    expect groups() == "g"
  })
}

test "another user's whole screenshot is compared at once" with scenarios {
  with_two_in_review(() => {
    team.end_writing(write_half_as_another_user(), ppm_of("y.")[8..])
    run_once()
    expect groups() == "g, h"
  })
}

test "a folder from before comparisons were remembered still opens" with scenarios {
  with_two_in_review(() => {
    name = summary_with("h")
    write_file(
      "w/.shotwatch/memory.json",
      `{"histories":{"h.ppm":{"latest":"cb1f","other":"6704","flips":1,"repeats":1,`
        + `"stamp":"9978014 1799363748252049438"}},`
        + `"unused_since":{"previews/2aa5474cd996ec19.png":"2027-01-07T23:15:48.264361Z"}}`,
    )
    run_once()
    expect names_in("review") == [name]
    expect text_of(".shotwatch/memory.json").contains(`"other":"cb1f"`)
  })
}
