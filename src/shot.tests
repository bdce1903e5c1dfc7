import ./sketches { first_pixel, shot_of }

fn difference(before: Str, after: Str) -> Difference {
  approved = shot_of(before)
  compare(approved, shot_of(after)) else panic("the pictures differ")
}

fn change(before: Str, after: Str) -> Digest { difference(before, after).change }

test "the same pixels are no difference, however the file spells them" {
  plain = Shot.decode("P3 1 1 255 97 97 97\n".bytes)
  expect compare(plain, shot_of("a")) is none
  expect plain.appearance() == shot_of("a").appearance() and plain.id != shot_of("a").id
}

test "a difference says where it is" {
  found = difference("..../..../....", "..../..x./.x..")
  expect found.area == Area { left: 1, top: 1, width: 2, height: 2 } and found.kind == :pixels(2)
}

test "a patch is the same at any position, on any screen and around any other pixels" {
  expect change("...", "x.y") == change("ooooo/o.-.o", "ooooo/ox-yo")
}

test "a patch isn't the same if a color, a gap or its direction differs" {
  (before, after) = each(
    ("...", "x.z"),
    ("..,", "x.y"),
    ("...", "xy."),
    ("...", "y.x"),
    ("...", "xxy"),
    ("././.", "x/./y"),
  )
  expect change("...", "x.y") != change(before, after)
}

test "pixels at the end of one row and the start of the next aren't neighbors" {
  expect change("../..", ".x/y.") != change("../..", "xy/..")
}

test "resized screens match only if both of their images do" {
  expect difference("ab", "a/b").kind == :resized(2, 1)
  expect change("ab", "a/b") != change("ac", "a/b") and change("ab", "a/b") != change("ab", "a/c")
}

test "new screens match only if they look the same" {
  expect compare(none, shot_of("ab"))?.kind == :added
  expect compare(none, shot_of("ab"))?.change != compare(none, shot_of("a/b"))?.change
}

// Its first pixel is a clock, which is ignored.
fn with_clock(picture: Str) -> Shot { shot_of(picture, first_pixel()) }

test "an ignored pixel is no difference, and no part of an appearance" {
  expect compare(with_clock("1."), with_clock("2.")) is none
  expect with_clock("1.").appearance() == with_clock("2.").appearance()
  expect with_clock("1.").appearance() != with_clock(each("1x", "1/.")).appearance()
}

test "a patch and its position come from the pixels that aren't ignored" {
  expect compare(with_clock("1.."), with_clock("1.x")) == difference("...", "..x")
  expect compare(with_clock("1.."), with_clock("2.x"))
    == Difference { ..difference("...", "..x"), ignored: 1 }
}

test "regions make no difference to a new or resized screen's change" {
  expect compare(none, with_clock("1.")) == compare(none, shot_of("1."))
  expect compare(with_clock("1"), with_clock("2.")) == difference("1", "2.")
}

// A small grid has 3 by 2 pixels. Each is a digit of the grid's number in base 3, which picks one
// of these colors before the change and after it.
const old_colors = "..o"
const new_colors = ".xx"

fn digit(grid: Int, at: Int) -> Int { grid / 3.pow(at) % 3 }

fn picture_of(grid: Int, colors: Str) -> Text {
  pixels = List.filled_by(6, at => colors[digit(grid, at)]).utf8_lossy()
  "{pixels[..3]}/{pixels[3..]}"
}

// The model: where each changed pixel is from the first of them, and how it changed.
fn shape_of(grid: Int) -> List<(Int, Int, Int)> {
  changed = List.filled_by(6, at => at).filter(at => digit(grid, at) != 0)
  changed.map(at => (at % 3 - changed[0] % 3, at / 3 - changed[0] / 3, digit(grid, at)))
}

test "small grids share a change just if one's changed pixels are the other's, shifted" {
  grids = List.filled_by(3.pow(6) - 1, index => index + 1)
  by_change =
    grids.group_by(grid => change(picture_of(grid, old_colors), picture_of(grid, new_colors)))
  expect by_change.values() == grids.group_by(shape_of).values()
}
