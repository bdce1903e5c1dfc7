// These tests check that status.txt mentions what the real main can't compare or accept.
import file_details
import io
import server/scenarios { main_host, run_command, start_command, wait, write_file }
import ./sketches { ppm_of }
import ./team {
  accept, arrive, change, counts, end_writing, groups, is_approved, make_folder, make_link,
  names_in, put_a_in_review, remove, rename, run_once, set_approved, set_mode, start_writing,
  summary_with, text_of, with_tool, with_watcher,
}

test "files that can't be compared are listed, and hold up no others" with scenarios {
  with_tool(() => {
    change("good", "..", "x.")
    write_file("w/incoming/half.ppm", ppm_of("xx")[..14])
    arrive("no-base", "x")
    write_file("w/approved/no-base.ppm", "junk")
    arrive(".hidden/a", "x")
    write_file("w/incoming/run.log", "")
    run_once()
    expect groups() == "good"
    expect text_of("status.txt").ends_with("""
      Can't be compared
        half.ppm: the screenshot can't be used: it ends before its last pixel
        no-base.ppm: the approved image can't be used: it isn't a PPM image

      """)
  })
}

test "screenshots behind a link don't pass for a clean run" with scenarios {
  with_tool(() => {
    set_approved("ur/home", "..")
    write_file("w/elsewhere/home.ppm", ppm_of("x."))
    make_link("incoming/ur", "../elsewhere")
    run_once()
    expect names_in("review").is_empty()
    expect text_of("status.txt") == """
      0 changed in 0 groups, 0 as approved, 0 unstable

      Can't be compared
        ur: it's a symbolic link, which isn't followed

      """
  })
}

test "what's passed over in accepted/ stays there, and status.txt says why" with scenarios {
  with_tool(() => {
    change("h", "..", "x.")
    run_once()
    name = summary_with("h")
    rename("review", "accepted/review")
    for empty in ["e.txt", ".keep"] { write_file("w/accepted/{empty}", "") }
    make_link("accepted/ok.txt", "review/{name}")
    run_once()
    expect names_in("accepted") == ["e.txt", "ok.txt", "review"]
    expect scenarios.read_file("w/accepted/.keep") == ""
    expect is_approved("h", "..") and names_in("review") == [name]
    expect text_of("status.txt").ends_with("""

      Not accepted
        e.txt: it's empty
        ok.txt: it's a symbolic link
        review: it's a folder

      """)

    write_file("w/accepted/e.txt", text_of("review/{name}"))
    run_once()
    expect is_approved("h", "x.") and names_in("done") == ["e.txt"]
    expect text_of("status.txt") == """
      0 changed in 0 groups, 1 as approved, 0 unstable

      Not accepted
        ok.txt: it's a symbolic link
        review: it's a folder

      """
  })
}

test "a folder that takes a screenshot's name isn't listed as a screenshot" with scenarios {
  with_watcher(_ => {
    if each(true, false) { arrive("a", "x") } else { make_link("incoming/a.ppm") }
    make_folder("folder")
    wait(2s)
    main_host().run_function(() => {
      _ = io.Folder.open_to_edit("w").swap("folder", "incoming/a.ppm") catch e { panic("{e}") }
    })

    wait(2s)
    expect text_of("status.txt") == "0 changed in 0 groups, 0 as approved, 0 unstable\n"
  })
}

test "a folder that can't be listed is reported, and is compared once it can be" with scenarios {
  with_watcher(_ => {
    change("ur/a", "..", "x.")
    change("b", "..", "x.")
    set_mode("incoming/ur", 0)
    wait(2s)
    expect groups() == "b" and text_of("status.txt").contains("ur/: the folder can't be listed")
    set_mode("incoming/ur", 0o755)
    wait(2s)
    expect groups() == "b ur/a" and not text_of("status.txt").contains("can't be listed")
  })
}

test "an empty file in accepted/ is listed, but not while it's being written" with scenarios {
  with_watcher(_ => {
    writer = start_writing("accepted/mine", "")
    wait(2s)
    expect not text_of("status.txt").contains("Not accepted")
    end_writing(writer, "")
    wait(2s)
    expect text_of("status.txt").ends_with("\nNot accepted\n  mine: it's empty\n")

    again = start_writing("accepted/mine", "so far")
    wait(2s)
    expect not text_of("status.txt").contains("Not accepted") and names_in("accepted") == ["mine"]
    end_writing(again, "")
  })
}

test "links are listed as they come and go, apart from hidden ones" with scenarios {
  with_watcher(_ => {
    set_approved("ur/home", "..")
    write_file("w/elsewhere/home.ppm", ppm_of("x."))
    make_link("incoming/ur", "../elsewhere")
    wait(2s)
    for path in ["incoming/en/latest", "incoming/.cache"] { make_link(path) }
    wait(2s)
    expect text_of("status.txt").ends_with("""
      Can't be compared
        en/latest: it's a symbolic link, which isn't followed
        ur: it's a symbolic link, which isn't followed

      """)

    for path in ["en/latest", ".cache", "ur"] { remove("incoming/{path}") }
    arrive("ur/home", "x.")
    wait(2s)
    expect text_of("status.txt").starts_with("1 changed in 1 group, 0 as approved, 0 unstable\n")
    expect not text_of("status.txt").contains("Can't be compared")
  })
}

test "status.txt has all seven of its headings, in order" with scenarios {
  with_tool(() => {
    accept(put_a_in_review())
    set_mode("refused", 0o555)
    for path in ["accepted/a.txt", "incoming/c.ppm", "ignore.txt"] {
      write_file("w/{path}", "junk")
    }

    write_file("w/accepted/e.txt", "")
    arrive("b", "5000")
    writer = start_writing("incoming/d.ppm", "")
    expect run_command("w --once").exit_code == 1
    end_writing(writer, "")

    expect counts() == "2 changed in 2 groups, 0 as approved, 0 unstable"
    status = text_of("status.txt")
    parts = status.split_text("\n\n")
    expect parts[1..].map(section => section.cut('\n').0) == [
      "To review",
      "Waiting to be approved",
      "Still being written",
      "Can't be compared",
      "Check ignore.txt",
      "Acceptances are held up",
      "Not accepted",
    ]
    expect parts[1..].all(section => section.lines().size == 2)
    expect status.contains("Acceptances are held up\n  \"w/refused/\": ")
  })
}

// The rest fill a folder with all kinds of things under the running watcher, and compare status.txt
// with a walk of the folder.
table Spot | path: Str {
  plain    | "ur"
  beside   | "ur-2"
  inside   | "ur/latest"
  deep     | "ur/latest/run"
  image    | "a.ppm"
  in_image | "a.ppm/latest"
  hidden   | ".cache"
  unseen   | ".cache/latest"
}

type Thing = file | empty_file | folder | pipe | link_to_file | link_to_folder | dead_link | nothing

type Step = put(Spot, Thing) | move(Spot, Spot) | miss_next_step

fn put(top: io.Folder, path: Str, thing: Thing) {
  top.make_folders(path.cut_last('/').0)
  top.remove_tree(path)
  up = "../".repeat(path.count("/"))
  match thing {
    :file => top.save(path, ppm_of("x"))
    :empty_file => top.save(path, "")
    :folder => top.make_folders(path)
    :pipe => {
      file_details.make_pipe("w/pipe", 0o644)
      top.rename("pipe", path)
    }
    :link_to_file => file_details.make_symlink_below(top, path, "{up}elsewhere/a.ppm")
    :link_to_folder => file_details.make_symlink_below(top, path, "{up}elsewhere")
    :dead_link => file_details.make_symlink_below(top, path, "nowhere")
    :nothing => {}
  }
}

// A step does nothing if a link or a file is in its way, or there's nothing to move.
fn take_step(folder: Str, step: Step) {
  main_host().run_function(() => {
    {
      top = io.Folder.open_to_edit("w")
      match step {
        :put(spot, thing) => put(top, "{folder}/{spot.path}", thing)
        :move(from, to) => top.rename("{folder}/{from.path}", "{folder}/{to.path}")
        :miss_next_step => {}
      }
    } catch e {
      expect e.reason is :link | :not_folder | :is_folder | :not_empty | :missing | :invalid
        | :exists
    }
  })
}

// All that's below the folder and isn't hidden, in order of name.
fn entries_below(folder: Str) -> List<io.Entry> {
  entries = main_host().run_function(() => {
    io.Folder.open_to_read("w").subfolder(folder).walk(enter: _ => true) catch e { panic("{e}") }
  })

  entries.filter(entry => not "/{entry.name}".contains("/.")).sorted_by(entry => entry.name[..])
}

fn play(folder: Str, steps: [Step], check: fn()) {
  with_tool(() => {
    write_file("w/elsewhere/a.ppm", ppm_of("x"))
    var process = start_command("w")
    wait(1s)
    for step in steps {
      take_step(folder, step)
      if step is :miss_next_step {
        process.signal(:term)
        expect process.wait_for_exit(5s) == 143
        continue
      }

      if process.exit_code() is not none { process = start_command("w") }
      wait(2s)
      check()
    }
  })
}

// The lines of status.txt from this title on.
fn lines_under(title: Str) -> Text? {
  status = text_of("status.txt")
  status.cut_text("\n{title}\n").1.map(lines => "{lines}")
}

fn incoming_line(entry: io.Entry) -> Text? {
  is_screenshot = entry.name.ends_with(".ppm")
  why = match entry.stat.kind {
    :link => "it's a symbolic link, which isn't followed"
    :pipe if is_screenshot => "it's a pipe, a socket or a device that can't be used here"
    :file if is_screenshot and entry.stat.size == 0 => "it ends before its last pixel"
    else => return none
  }

  "  {entry.name}: {if is_screenshot { "the screenshot can't be used: " } else { "" }}{why}\n"
}

fn check_incoming() {
  lines = entries_below("incoming").filter_map(entry => incoming_line(entry)).join("")
  expect lines_under("Can't be compared") == if lines == "" { none } else { some(lines) }
}

fn accepted_line(entry: io.Entry) -> Text {
  why = match entry.stat.kind {
    :folder => "it's a folder"
    :link => "it's a symbolic link"
    :file => if entry.stat.size == 0 { "it's empty" } else { panic("{entry.name} was left") }
    else => "it isn't a regular file"
  }

  "  {entry.name}: {why}\n"
}

fn check_accepted() {
  left = entries_below("accepted").filter(entry => not entry.name.contains("/"))
  lines = left.map(entry => accepted_line(entry)).join("")
  expect lines_under("Not accepted") == if lines == "" { none } else { some(lines) }
  expect text_of("status.txt").starts_with("0 changed in 0 groups, 0 as approved, 0 unstable")
}

test "each link in incoming/ has one line, unless it's hidden" (steps: [Step; 24]) with scenarios {
  set_time_limit(120s)
  play("incoming", steps, check_incoming)
}

test "all that stays in accepted/ has a line, unless it's hidden" (steps: [Step; 24])
    with scenarios {
  set_time_limit(120s)
  play("accepted", steps, check_accepted)
}

// Drawn steps miss some of these.
test "status.txt keeps up when any kind of file takes any other's place" with scenarios {
  set_time_limit(120s)
  spot = each(Spot.plain, Spot.image)
  steps = [Step.put(spot, each(Thing.all)), Step.put(spot, each(Thing.all))]
  if each(true, false) {
    play("incoming", steps, check_incoming)
  } else {
    play("accepted", steps, check_accepted)
  }
}
