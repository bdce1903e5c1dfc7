// These tests run the real main on screens that keep alternating between two appearances.
import file_details
import io
import system { FileTime }
import server/scenarios { main_host, write_file }
import ./sketches { ppm_of }
import ./team { counts, run_once, set_mode, text_of, with_tool }

fn touch(path: Str) {
  main_host().run_function(() => {
    file_details.set_metadata(
      io.Folder.open_to_edit("w"),
      path,
      modified: FileTime.of(Clock.now()),
    ) catch e {
      panic("{e}")
    }
  })
}

test "touching a screenshot counts as an arrival, but changing its mode doesn't" with scenarios {
  with_tool(() => {
    write_file("w/approved/A.PPM", ppm_of("0000"))
    for picture in ["0000", "9000", "0000", "9000"] {
      write_file("w/incoming/A.PPM", ppm_of(picture))
      run_once()
    }

    if each(true, false) {
      set_mode("incoming/A.PPM", 0o600)
      run_once()
    }

    for _ in 0..4 {
      expect text_of("status.txt") == "0 changed in 0 groups, 0 as approved, 1 unstable\n"
      touch("incoming/A.PPM")
      run_once()
    }

    expect counts() == "1 changed in 1 group, 0 as approved, 0 unstable"
  })
}
