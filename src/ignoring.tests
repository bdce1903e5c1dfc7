// These tests run the real main with regions that stay the same. ignore_file.tests changes them.
import server/scenarios { remove_file, start_command, wait, write_file }
import ./clocks { copy_of, is_described, with_h_unstable, with_ignored, with_two_clocks }
import ./sketches { ppm_of }
import ./team {
  accept, arrive, change, counts, end_writing, groups, is_approved, names_in, remove, run_once,
  set_approved, start_writing, summary_with, test_runs, text_of,
}

test "screens are grouped by what changed outside their own regions" with scenarios {
  with_two_clocks(name => {
    expect counts() == "3 changed in 1 group, 1 as approved, 0 unstable"
    text = text_of("review/{name}")
    expect text.starts_with("3 screens: 1 pixel changed in a 1x1 patch\n")
    expect text.contains("en/s/a.ppm\n  at       x=1 y=0\n  ignored  1 changed pixel\n  replaces")
    expect text.contains("top.ppm\n  at       x=0 y=0\n  replaces")
    expect text.contains("ur/a.ppm\n  at       x=2 y=0\n  ignored  1 changed pixel\n  replaces")
    expect not text_of("status.txt").contains("Check ignore.txt")
  })
}

test "a screen that only alternates in a region isn't unstable" with scenarios {
  with_ignored("0 0 1 1 *", () => {
    test_runs("h", ["1000", "2000", "1000", "2000"])
    expect groups() == "h"
  })
}

test "new and resized screens are grouped by all their pixels" with scenarios {
  with_ignored("0 -1 9 1 *", () => {
    change("a", "00/00", "00/55")
    change("b", "00/00", "00/00/55")
    arrive("c", "00/11")
    arrive("d", "00/22")
    run_once()
    expect counts() == "3 changed in 3 groups, 1 as approved, 0 unstable"
    expect names_in("review").all(name => not text_of("review/{name}").contains("ignored"))
  })
}

test "status.txt lists a screen that's wholly ignored, and the lines to check" with scenarios {
  with_ignored(
    "# clock\n0 0 0 1 *\n0 0 1 1 fr/*\n0 0 2 1 my trip.ppm\n1 0 9 9 my*\n0 0 1 1\n",
    () => {
      change("h", "0000", "0000")
      change("my trip", "0000", "1009")
      run_once()
      expect text_of("status.txt") == """
        0 changed in 0 groups, 1 as approved, 0 unstable

        Can't be compared
          my trip.ppm: all of it is ignored

        Check ignore.txt
          line 2: it isn't a region
          line 3: it matches no screenshot
          line 6: it isn't a region

        """
    },
  )
}

test "a screenshot of the same appearance leaves the summary, which approves the earlier one"
    with scenarios {
  with_two_clocks(name => {
    images = names_in("images")
    test_runs("en/s/a", ["4900"])
    run_once()
    expect names_in("review") == [name] and names_in("images") == images
    expect names_in("outdated").is_empty()

    accept(name)
    run_once()
    expect is_approved("en/s/a", "1900") and is_approved("en/b", "0000")
    expect text_of("status.txt") == "0 changed in 0 groups, 4 as approved, 0 unstable\n"
  })
}

test "a screenshot with a newer clock is described once the approved image is replaced"
    with scenarios {
  with_two_clocks(name => {
    test_runs("en/s/a", ["4900"])
    set_approved("en/s/a", "7000")
    run_once()
    expect groups() == "en/s/a top ur/a" and is_described("en/s/a", "4900")

    accept(name, from: "outdated")
    run_once()
    expect is_approved("top", "9000") and is_approved("ur/a", "0092")
    expect is_approved("en/s/a", "7000") and text_of("approvals.log").contains("skipped en/s/a.ppm")
  })
}

test "a screenshot with a newer clock is described once the earlier copy is lost or damaged"
    with scenarios {
  with_two_clocks(_ => {
    test_runs("en/s/a", ["4900"])
    if each(true, false) {
      remove(copy_of("1900"))
    } else {
      write_file("w/{copy_of("1900")}", each(ppm_of("5900"), "junk"))
    }

    run_once()
    expect groups() == "en/s/a top ur/a" and is_described("en/s/a", "4900")
  })
}

test "a screen with no regions always has its newest file described" with scenarios {
  with_two_clocks(name => {
    write_file("w/incoming/top.ppm", ppm_of("9000").replace("\n", " "))
    run_once()
    expect groups() == "en/s/a top ur/a" and names_in("outdated") == [name]
  })
}

test "a new or resized screen keeps its summary too, and a lost preview is drawn from the copy"
    with scenarios {
  with_ignored("0 0 1 1 *", () => {
    before = each("", "0", "00")
    if before != "" { set_approved("h", before) }
    test_runs("h", ["19"])
    (name, preview) = (summary_with("h"), "w/previews/{names_in("previews")[0]}")
    drawn = scenarios.read_file_bytes(preview)
    remove_file(preview)
    test_runs("h", ["29"])
    expect names_in("review") == [name] and names_in("images").size == 1
    expect scenarios.read_file_bytes(preview) == drawn
  })
}

test "a screen that settles goes back to review with its latest screenshot" with scenarios {
  with_h_unstable(() => {
    test_runs("h", ["5900", "6900", "7900", "8900"])
    expect is_described("h", "8900")
  })
}

test "under the watcher a summary stays, however the newer screenshot is written" with scenarios {
  with_ignored("0 0 1 1 *", () => {
    change("h", "00", "19")
    _process = start_command("w")
    wait(2s)
    if each(true, false) { remove_file("w/incoming/h.ppm") }
    wait(100ms)
    writer = start_writing("incoming/h.ppm", "")
    wait(100ms)
    end_writing(writer, ppm_of("29"))
    wait(2m)
    expect is_described("h", "19") and names_in("images").size == 1
    expect names_in("outdated").is_empty()

    remove(copy_of("19"))
    wait(62s)
    expect is_described("h", "29")
  })
}
