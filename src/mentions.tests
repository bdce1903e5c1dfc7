// Fills a folder with all kinds of things under the running watcher, and checks that status.txt
// mentions just those that it should, going by a walk of the folder.
import file_details
import io
import server/scenarios { main_host, run_command, start_command, wait, write_file }
import ./sketches { ppm_of }
import ./team {
  accept, arrive, counts, end_writing, put_a_in_review, set_mode, start_writing, text_of, with_tool,
}

table Spot | path: Str {
  plain    | "ur"
  beside   | "ur-2"
  inside   | "ur/latest"
  deep     | "ur/latest/run"
  image    | "a.ppm"
  in_image | "a.ppm/latest"
  hidden   | ".cache"
  unseen   | ".cache/latest"
}

type Thing = file | empty_file | folder | pipe | link_to_file | link_to_folder | dead_link | nothing

type Step = put(Spot, Thing) | move(Spot, Spot) | miss_next_step

fn put(top: io.Folder, path: Str, thing: Thing) {
  top.make_folders(path.cut_last('/').0)
  top.remove_tree(path)
  up = "../".repeat(path.count("/"))
  match thing {
    :file => top.save(path, ppm_of("x"))
    :empty_file => top.save(path, "")
    :folder => top.make_folders(path)
    :pipe => {
      file_details.make_pipe("w/pipe", 0o644)
      top.rename("pipe", path)
    }
    :link_to_file => file_details.make_symlink_below(top, path, "{up}elsewhere/a.ppm")
    :link_to_folder => file_details.make_symlink_below(top, path, "{up}elsewhere")
    :dead_link => file_details.make_symlink_below(top, path, "nowhere")
    :nothing => {}
  }
}

// A step does nothing if a link or a file is in its way, or there's nothing to move.
fn take_step(folder: Str, step: Step) {
  main_host().run_function(() => {
    {
      top = io.Folder.open_to_edit("w")
      match step {
        :put(spot, thing) => put(top, "{folder}/{spot.path}", thing)
        :move(from, to) => top.rename("{folder}/{from.path}", "{folder}/{to.path}")
        :miss_next_step => {}
      }
    } catch e {
      expect e.reason is :link | :not_folder | :is_folder | :not_empty | :missing | :invalid
        | :exists
    }
  })
}

// All that's below the folder and isn't hidden, in order of name.
fn entries_below(folder: Str) -> List<io.Entry> {
  entries = main_host().run_function(() => {
    io.Folder.open_to_read("w").subfolder(folder).walk(enter: _ => true) catch e { panic("{e}") }
  })

  entries.filter(entry => not "/{entry.name}".contains("/.")).sorted_by(entry => entry.name[..])
}

fn play(folder: Str, steps: [Step], check: fn()) {
  with_tool(() => {
    write_file("w/elsewhere/a.ppm", ppm_of("x"))
    var process = start_command("w")
    wait(1s)
    for step in steps {
      take_step(folder, step)
      if step is :miss_next_step {
        process.signal(:term)
        expect process.wait_for_exit(5s) == 143
        continue
      }

      if process.exit_code() is not none { process = start_command("w") }
      wait(2s)
      check()
    }
  })
}

// The lines of status.txt from this title on.
fn lines_under(title: Str) -> Text? {
  status = text_of("status.txt")
  status.cut_text("\n{title}\n").1.map(lines => "{lines}")
}

fn incoming_line(entry: io.Entry) -> Text? {
  is_screenshot = entry.name.ends_with(".ppm")
  why = match entry.stat.kind {
    :link => "it's a symbolic link, which isn't followed"
    :pipe if is_screenshot => "it's a pipe, a socket or a device that can't be used here"
    :file if is_screenshot and entry.stat.size == 0 => "it ends before its last pixel"
    else => return none
  }

  "  {entry.name}: {if is_screenshot { "the screenshot can't be used: " } else { "" }}{why}\n"
}

fn check_incoming() {
  lines = entries_below("incoming").filter_map(entry => incoming_line(entry)).join("")
  expect lines_under("Can't be compared") == if lines == "" { none } else { some(lines) }
}

fn accepted_line(entry: io.Entry) -> Text {
  why = match entry.stat.kind {
    :folder => "it's a folder"
    :link => "it's a symbolic link"
    :file => if entry.stat.size == 0 { "it's empty" } else { panic("{entry.name} was left") }
    else => "it isn't a regular file"
  }

  "  {entry.name}: {why}\n"
}

fn check_accepted() {
  left = entries_below("accepted").filter(entry => not entry.name.contains("/"))
  lines = left.map(entry => accepted_line(entry)).join("")
  expect lines_under("Not accepted") == if lines == "" { none } else { some(lines) }
  expect text_of("status.txt").starts_with("0 changed in 0 groups, 0 as approved, 0 unstable")
}

test "each link in incoming/ has one line, unless it's hidden" (steps: [Step; 24]) with scenarios {
  set_time_limit(120s)
  play("incoming", steps, check_incoming)
}

test "all that stays in accepted/ has a line, unless it's hidden" (steps: [Step; 24])
    with scenarios {
  set_time_limit(120s)
  play("accepted", steps, check_accepted)
}

// Drawn steps miss some of these.
test "so it is when any thing takes any other's place" with scenarios {
  set_time_limit(120s)
  spot = each(Spot.plain, Spot.image)
  steps = [Step.put(spot, each(Thing.all)), Step.put(spot, each(Thing.all))]
  if each(true, false) {
    play("incoming", steps, check_incoming)
  } else {
    play("accepted", steps, check_accepted)
  }
}

test "status.txt has all seven of its headings, in order" with scenarios {
  with_tool(() => {
    accept(put_a_in_review())
    set_mode("refused", 0o555)
    for path in ["accepted/a.txt", "incoming/c.ppm", "ignore.txt"] {
      write_file("w/{path}", "junk")
    }

    write_file("w/accepted/e.txt", "")
    arrive("b", "5000")
    writer = start_writing("incoming/d.ppm", "")
    expect run_command("w --once").exit_code == 1
    end_writing(writer, "")

    expect counts() == "2 changed in 2 groups, 0 as approved, 0 unstable"
    status = text_of("status.txt")
    parts = status.split_text("\n\n")
    expect parts[1..].map(section => section.cut('\n').0) == [
      "To review",
      "Waiting to be approved",
      "Still being written",
      "Can't be compared",
      "Check ignore.txt",
      "Acceptances are held up",
      "Not accepted",
    ]
    expect parts[1..].all(section => section.lines().size == 2)
    expect status.contains("Acceptances are held up\n  \"w/refused/\": ")
  })
}
