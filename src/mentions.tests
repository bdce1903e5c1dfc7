// Fills a folder with all kinds of things under the running watcher, and checks that status.txt
// mentions just those that it should, going by a walk of the folder.
import file_details
import io
import server/scenarios { main_host, start_command, wait, write_file }
import ./main as program
import ./sketches { ppm_of }
import ./team

table Spot | path: Str {
  plain    | "ur"
  beside   | "ur-2"
  inside   | "ur/latest"
  deep     | "ur/latest/run"
  image    | "a.ppm"
  in_image | "a.ppm/latest"
  hidden   | ".cache"
  unseen   | ".cache/latest"
}

type Thing = file | folder | link_to_file | link_to_folder | dead_link | nothing

type Step = put(Spot, Thing) | move(Spot, Spot) | miss_next_step

fn put(top: io.Folder, path: Str, thing: Thing) {
  top.make_folders(path.cut_last('/').0)
  top.remove_tree(path)
  up = "../".repeat(path.count("/"))
  match thing {
    :file => top.save(path, ppm_of("x"))
    :folder => top.make_folders(path)
    :link_to_file => file_details.make_symlink_below(top, path, "{up}elsewhere/a.ppm")
    :link_to_folder => file_details.make_symlink_below(top, path, "{up}elsewhere")
    :dead_link => file_details.make_symlink_below(top, path, "nowhere")
    :nothing => {}
  }
}

// A step does nothing if a link or a file is in its way, or there's nothing to move.
fn take_step(folder: Str, step: Step) {
  main_host().run_function(() => {
    {
      top = io.Folder.open_to_edit("w")
      match step {
        :put(spot, thing) => put(top, "{folder}/{spot.path}", thing)
        :move(from, to) => top.rename("{folder}/{from.path}", "{folder}/{to.path}")
        :miss_next_step => {}
      }
    } catch e {
      expect e.reason is :link | :not_folder | :is_folder | :not_empty | :missing | :invalid
        | :exists
    }
  })
}

// All that's below the folder and isn't hidden, in order of name.
fn entries_below(folder: Str) -> List<io.Entry> {
  entries = main_host().run_function(() => {
    io.Folder.open_to_read("w").subfolder(folder).walk(enter: _ => true) catch e { panic("{e}") }
  })

  entries.filter(entry => not "/{entry.name}".contains("/.")).sorted_by(entry => entry.name[..])
}

fn play(folder: Str, steps: [Step], check: fn()) {
  scenarios.run(program.main, autostart: false, () => {
    write_file("w/elsewhere/a.ppm", ppm_of("x"))
    var process = start_command("w")
    wait(1s)
    for step in steps {
      take_step(folder, step)
      if step is :miss_next_step {
        process.signal(:term)
        expect process.wait_for_exit(5s) == 143
        continue
      }

      if process.exit_code() is not none { process = start_command("w") }
      wait(2s)
      check()
    }
  })
}

fn link_line(path: Str) -> Text {
  if path.ends_with(".ppm") {
    "  {path}: the screenshot can't be used: it's a symbolic link, which isn't followed\n"
  } else {
    "  {path}: it's a symbolic link, which isn't followed\n"
  }
}

test "each link in incoming/ has one line, unless it's hidden" (steps: [Step; 24]) with scenarios {
  set_time_limit(120s)
  play("incoming", steps, () => {
    links = entries_below("incoming").filter(entry => entry.stat.kind == :link)
    lines = links.map(link => link_line(link.name)).join("")
    expect team.text_of("status.txt").cut_text("\nCan't be compared\n").1
      == if links.is_empty() { none } else { some(lines) }
  })
}
