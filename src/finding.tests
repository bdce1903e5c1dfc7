import ./sketches { first_pixel, seen, shot_of }

test "a screen is compared once both files are finished" {
  expect assess(:absent, seen("a"), seen("a")) == :same
  expect assess(:absent, seen("a"), seen("b")) is :differs(_)
  expect assess(:absent, :missing, seen("b")) is :differs(Comparison { before: none, .. })
  expect assess(:absent, :unfinished, seen("b")) == :being_written
  expect assess(:absent, seen("a"), :unfinished) == :being_written
  expect assess(:same, seen("a"), :missing) == :absent
}

test "an approved image that can't be read isn't taken for a missing one" {
  expect assess(:absent, :unreadable("damaged"), seen("b")) is :problem(_)
}

test "a comparison outlasts the writing of a newer screenshot, but not its approved image" {
  previous = assess(:absent, seen("a"), seen("b"))
  expect assess(previous, seen("a"), :unfinished) == previous
  expect assess(previous, each(seen("c"), :missing, :unfinished), :unfinished) == :being_written
}

fn with_clock(picture: Str) -> Sight { :finished(shot_of(picture, first_pixel())) }

test "a screen that's wholly ignored can't be compared, unless it's new or resized" {
  expect assess(:absent, with_clock("1"), with_clock(each("1", "2")))
    == :problem("all of it is ignored")
  expect assess(:absent, each(with_clock("1."), :missing), with_clock("2")) is :differs(_)
}
