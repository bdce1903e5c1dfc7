// These tests change images in ways that the real main isn't told of.
import file_details
import io
import system { FileTime }
import server/scenarios { main_host, start_command, wait }
import ./main as program
import ./sketches { ppm_of }
import ./team { text_of }

// Writes in place and puts the date back, as `cp -p` does with a build that has one date.
fn copy_over(path: Path, picture: Str) {
  main_host().run_function(() => {
    {
      file = io.open_to_write(path)
      file.write_at(0, ppm_of(picture))
      file.close()
      file_details.set_times(path, FileTime.from_seconds(0), FileTime.from_seconds(0))
    } catch e {
      panic("{e}")
    }
  })
}

fn link(from: Path, at: Path) {
  main_host().run_function(() => file_details.make_hard_link(from, at) catch e { panic("{e}") })
}

test "a change through a hard link is found, though it keeps the size and the time" with scenarios {
  scenarios.run(program.main, autostart: false, () => {
    (linked, plain) = each(("incoming", "approved"), ("approved", "incoming"))
    scenarios.write_file("w/{plain}/a.ppm", ppm_of("0000"))
    team.make_folder(linked)
    copy_over("x.ppm", "0000")
    link("x.ppm", "w/{linked}/a.ppm")
    wait(5s)
    _process = start_command("w")
    wait(5s)
    expect text_of("status.txt") == "0 changed in 0 groups, 1 as approved, 0 unstable\n"

    copy_over("x.ppm", "9000")
    wait(65s)
    expect text_of("status.txt").starts_with("1 changed in 1 group, 0 as approved, 0 unstable\n")
  })
}
