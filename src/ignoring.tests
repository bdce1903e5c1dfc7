// These tests run the real main with an ignore.txt.
import sim
import tasks
import server/scenarios { remove_file, run_command, start_command, wait, write_file }
import ./digest
import ./sketches { ppm_of }
import ./team {
  accept, arrive, change, counts, groups, ignore, is_approved, names_in, run_once, set_approved,
  set_mode, summary_with, test_runs, text_of, with_tool,
}

fn with_ignored(lines: Str, scene: fn()) {
  with_tool(() => {
    ignore(lines)
    scene()
  })
}

// The scene is given the name of the one summary.
fn with_two_clocks(scene: fn(Str)) {
  with_ignored("0 0 1 1 en/*\n-1 0 5 5 ur/*\n", () => {
    change("en/b", "0000", "3000")
    change("en/s/a", "0000", "1900")
    change("top", "0000", "9000")
    change("ur/a", "0000", "0092")
    run_once()
    scene(summary_with("top"))
  })
}

test "screens are grouped by what changed outside their own regions" with scenarios {
  with_two_clocks(name => {
    expect counts() == "3 changed in 1 group, 1 as approved, 0 unstable"
    text = text_of("review/{name}")
    expect text.starts_with("3 screens: 1 pixel changed in a 1x1 patch\n")
    expect text.contains("en/s/a.ppm\n  at       x=1 y=0\n  ignored  1 changed pixel\n  replaces")
    expect text.contains("top.ppm\n  at       x=0 y=0\n  replaces")
    expect text.contains("ur/a.ppm\n  at       x=2 y=0\n  ignored  1 changed pixel\n  replaces")
    expect not text_of("status.txt").contains("Check ignore.txt")
  })
}

test "while ignore.txt is open, its last reading stands" with scenarios {
  with_two_clocks(name => {
    if each(true, false) {
      ignore(text_of("ignore.txt") + "a mistake\n")
      run_once()
    }

    status = text_of("status.txt")
    writer = team.start_writing("ignore.txt", "")
    for _ in 0..2 {
      run_once()
      expect names_in("review") == [name] and text_of("status.txt") == status
    }

    team.end_writing(writer, "")
    run_once()
    expect counts() == "4 changed in 4 groups, 0 as approved, 0 unstable"
  })
}

test "an open screenshot keeps its comparison only while its regions stay" with scenarios {
  with_two_clocks(_ => {
    english = team.start_writing("incoming/en/s/a.ppm", "")
    urdu = team.start_writing("incoming/ur/a.ppm", "")
    ignore("0 0 1 1 en/*\n-1 0 1 1 ur/*\n")
    run_once()
    expect groups() == "en/s/a top"
    expect text_of("status.txt").ends_with("\nStill being written\n  ur/a.ppm\n")
    team.end_writing(english, "")
    team.end_writing(urdu, "")
  })
}

const h_is_unstable = "h.ppm: has switched between two appearances 3 times\n"

fn with_h_unstable(scene: fn()) {
  with_ignored("0 0 1 1 *\n", () => {
    set_approved("h", "0000")
    test_runs("h", ["1000", "2900", "3000", "4900"])
    expect text_of("unstable.txt") == h_is_unstable
    scene()
  })
}

test "alternation is counted anew just if the screen's regions change" with scenarios {
  with_h_unstable(() => {
    ignore("# clock\n0 0 2 1 g.ppm\n0 0 1 1 h*\n" + text_of("ignore.txt"))
    run_once()
    expect text_of("unstable.txt") == h_is_unstable
    ignore(text_of("ignore.txt") + "3 0 1 1 h.ppm\n")
    run_once()
    expect counts() == "1 changed in 1 group, 0 as approved, 0 unstable"

    test_runs("h", ["5000", "6900", "7000"])
    expect text_of("unstable.txt") == h_is_unstable
  })
}

test "so it is if they change and change back while it has no screenshot" with scenarios {
  with_h_unstable(() => {
    remove_file("w/incoming/h.ppm")
    for lines in ["0 0 1 1 *", "0 0 1 2 *", "0 0 1 1 *"] {
      ignore(lines)
      run_once()
    }

    test_runs("h", ["5000"])
    expect counts() == "0 changed in 0 groups, 1 as approved, 0 unstable"
  })
}

test "a screen that only alternates in a region isn't unstable" with scenarios {
  with_ignored("0 0 1 1 *", () => {
    test_runs("h", ["1000", "2000", "1000", "2000"])
    expect groups() == "h"
  })
}

test "new and resized screens are grouped by all their pixels" with scenarios {
  with_ignored("0 -1 9 1 *", () => {
    change("a", "00/00", "00/55")
    change("b", "00/00", "00/00/55")
    arrive("c", "00/11")
    arrive("d", "00/22")
    run_once()
    expect counts() == "3 changed in 3 groups, 1 as approved, 0 unstable"
    expect names_in("review").all(name => not text_of("review/{name}").contains("ignored"))
  })
}

test "status.txt lists a screen that's wholly ignored, and the lines to check" with scenarios {
  with_ignored(
    "# clock\n0 0 0 1 *\n0 0 1 1 fr/*\n0 0 2 1 my trip.ppm\n1 0 9 9 my*\n0 0 1 1\n",
    () => {
      change("h", "0000", "0000")
      change("my trip", "0000", "1009")
      run_once()
      expect text_of("status.txt") == """
        0 changed in 0 groups, 1 as approved, 0 unstable

        Can't be compared
          my trip.ppm: all of it is ignored

        Check ignore.txt
          line 2: it isn't a region
          line 3: it matches no screenshot
          line 6: it isn't a region

        """
    },
  )
}

test "nothing is ignored if ignore.txt is a link or a folder, or is private" with scenarios {
  with_two_clocks(_ => {
    team.rename("ignore.txt", "clocks.txt")
    match each(0..3) {
      0 => {
        team.make_link("other/link", "clocks.txt")
        team.rename("other/link", "ignore.txt")
      }
      1 => team.make_folder("ignore.txt")
      else => {
        ignore(text_of("clocks.txt"))
        set_mode("ignore.txt", 0)
      }
    }

    write_file("w/accepted/e.txt", "")
    run_once()
    expect counts() == "4 changed in 4 groups, 0 as approved, 0 unstable"
    expect text_of("status.txt")
      .contains("\n\nCheck ignore.txt\n  it can't be read, so nothing is ignored\n\nNot accepted\n")
  })
}

fn copy_of(picture: Str) -> Text { "images/{digest.of(ppm_of(picture))}.ppm" }

fn is_described(screen: Str, picture: Str) -> Bool {
  text_of("review/{summary_with(screen)}").contains(copy_of(picture))
    and text_of(copy_of(picture)) == ppm_of(picture)
}

test "a screenshot of the same appearance leaves the summary, which approves the earlier one"
    with scenarios {
  with_two_clocks(name => {
    images = names_in("images")
    test_runs("en/s/a", ["4900"])
    run_once()
    expect names_in("review") == [name] and names_in("images") == images
    expect names_in("outdated").is_empty()

    accept(name)
    run_once()
    expect is_approved("en/s/a", "1900") and is_approved("en/b", "0000")
    expect text_of("status.txt") == "0 changed in 0 groups, 4 as approved, 0 unstable\n"
  })
}

test "the newer one is described once the approved image is replaced" with scenarios {
  with_two_clocks(name => {
    test_runs("en/s/a", ["4900"])
    set_approved("en/s/a", "7000")
    run_once()
    expect groups() == "en/s/a top ur/a" and is_described("en/s/a", "4900")

    accept(name, from: "outdated")
    run_once()
    expect is_approved("top", "9000") and is_approved("ur/a", "0092")
    expect is_approved("en/s/a", "7000") and text_of("approvals.log").contains("skipped en/s/a.ppm")
  })
}

test "so it is once the copy is lost or damaged, or the regions change" with scenarios {
  with_two_clocks(_ => {
    test_runs("en/s/a", ["4900"])
    match each(0..3) {
      0 => team.remove(copy_of("1900"))
      1 => write_file("w/{copy_of("1900")}", each(ppm_of("5900"), "junk"))
      else => ignore(text_of("ignore.txt") + "9 9 1 1 en/*")
    }

    run_once()
    expect groups() == "en/s/a top ur/a" and is_described("en/s/a", "4900")
  })
}

test "a screen with no regions always has its newest file described" with scenarios {
  with_two_clocks(name => {
    write_file("w/incoming/top.ppm", ppm_of("9000").replace("\n", " "))
    run_once()
    expect groups() == "en/s/a top ur/a" and names_in("outdated") == [name]
  })
}

test "a new or resized screen keeps its summary too, and a lost preview is drawn from the copy"
    with scenarios {
  with_ignored("0 0 1 1 *", () => {
    before = each("", "0", "00")
    if before != "" { set_approved("h", before) }
    test_runs("h", ["19"])
    (name, preview) = (summary_with("h"), "w/previews/{names_in("previews")[0]}")
    drawn = scenarios.read_file_bytes(preview)
    remove_file(preview)
    test_runs("h", ["29"])
    expect names_in("review") == [name] and names_in("images").size == 1
    expect scenarios.read_file_bytes(preview) == drawn
  })
}

test "a screen that settles goes back to review with its latest screenshot" with scenarios {
  with_h_unstable(() => {
    test_runs("h", ["5900", "6900", "7900", "8900"])
    expect is_described("h", "8900")
  })
}

test "under the watcher a summary stays, however the newer screenshot is written" with scenarios {
  with_ignored("0 0 1 1 *", () => {
    change("h", "00", "19")
    _process = start_command("w")
    wait(2s)
    if each(true, false) { remove_file("w/incoming/h.ppm") }
    wait(100ms)
    writer = team.start_writing("incoming/h.ppm", "")
    wait(100ms)
    team.end_writing(writer, ppm_of("29"))
    wait(2m)
    expect is_described("h", "19") and names_in("images").size == 1
    expect names_in("outdated").is_empty()

    team.remove(copy_of("19"))
    wait(62s)
    expect is_described("h", "29")
  })
}

test "wherever a run is killed after an edit, a reading that has reached review/ stands"
    with scenarios {
  set_time_limit(120s)
  with_ignored("0 0 1 1 *", () => {
    change("h", "000", "199")
    run_once()
    first = summary_with("h")
    ignore("0 0 2 1 *")
    _ = simulate(only: [:crash], () => run_command("w --once"))
    if each(true, false) { scenarios.power_loss() }
    offered = names_in("review").filter(name => name != first)
    writer = team.start_writing("ignore.txt", "")
    test_runs("h", ["299"])
    expect groups() == "h" and is_described("h", "199")
    expect offered.is_empty() or names_in("review") == offered
    team.end_writing(writer, "")
  })
}

test "an editor, a reviewer and a test run act at the same time" with scenarios {
  with_two_clocks(name => {
    text = text_of("review/{name}")
    _process = start_command("w")
    wait(2s)
    simulate(only: [], () => {
      sim.set_max_delay(3ms)  // Otherwise one call can be held up for longer than this waits.
      _ = tasks.all(
        () => ignore("0 0 1 1 *"),
        () => write_file("w/accepted/mine", text),
        () => arrive("top", "5000"),
      )
      wait(2s)
    })

    wait(2s)
    expect is_approved("top", "9000") and is_approved("ur/a", "0092")
    expect counts() == "0 changed in 0 groups, 4 as approved, 0 unstable"
  })
}
