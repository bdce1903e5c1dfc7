// Scenes with screens whose clocks are ignored, for the tests of regions and of ignore.txt.
import ./digest
import ./sketches { ppm_of }
import ./team {
  change, ignore, run_once, set_approved, summary_with, test_runs, text_of, with_tool,
}

pub fn with_ignored(lines: Str, scene: fn()) {
  with_tool(() => {
    ignore(lines)
    scene()
  })
}

// The scene is given the name of the one summary.
pub fn with_two_clocks(scene: fn(Str)) {
  with_ignored("0 0 1 1 en/*\n-1 0 5 5 ur/*\n", () => {
    change("en/b", "0000", "3000")
    change("en/s/a", "0000", "1900")
    change("top", "0000", "9000")
    change("ur/a", "0000", "0092")
    run_once()
    scene(summary_with("top"))
  })
}

pub const h_is_unstable = "h.ppm: has switched between two appearances 3 times\n"

pub fn with_h_unstable(scene: fn()) {
  with_ignored("0 0 1 1 *\n", () => {
    set_approved("h", "0000")
    test_runs("h", ["1000", "2900", "3000", "4900"])
    expect text_of("unstable.txt") == h_is_unstable
    scene()
  })
}

pub fn copy_of(picture: Str) -> Text { "images/{digest.of(ppm_of(picture))}.ppm" }

pub fn is_described(screen: Str, picture: Str) -> Bool {
  text_of("review/{summary_with(screen)}").contains(copy_of(picture))
    and text_of(copy_of(picture)) == ppm_of(picture)
}
