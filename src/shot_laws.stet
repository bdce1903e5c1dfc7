// An appearance and a patch stand for all the pixels outside a screen's regions, and no others.
part of shot

// The changes that a patch is made from are just those outside the regions.
pub proof fn only_ignored_changes_are_dropped(
  base: Shot,
  arrived: Shot,
  regions: Regions,
  x: Int,
  y: Int,
) {
  require base.ignores(regions), arrived.ignores(regions), base.image.has_size_of(arrived.image)
  require 0 <= x < base.image.width, 0 <= y < base.image.rows.size

  spec whole = patch.Versions { before: base.image, after: arrived.image }
  spec visible = patch.Versions { before: base.visible(), after: arrived.visible() }
  claim if region.is_ignored(base.image, regions, x, y) {
    visible.change_at(x, y) is none
  } else {
    visible.change_at(x, y) == whole.change_at(x, y)
  }

  // Whatever is in the regions, a screen that changed outside them never passes for approved.
  claim if compare(base, arrived) returns found {
    found is not none
      or region.is_ignored(base.image, regions, x, y)
      or base.image.rows[y][x] == arrived.image.rows[y][x]
  }
}

spec fn match_outside(one: Image, other: Image, regions: Regions) -> Bool {
  one.has_size_of(other) and every y in 0..one.rows.size {
    every x in 0..one.width {
      region.is_ignored(one, regions, x, y) or one.rows[y][x] == other.rows[y][x]
    }
  }
}

// Two appearances are hashed from the same image just if the screenshots match outside the regions.
pub proof fn ignored_pixels_never_decide_an_appearance(one: Shot, other: Shot, regions: Regions) {
  require one.ignores(regions), other.ignores(regions)
  claim (one.visible() == other.visible()) == match_outside(one.image, other.image, regions)
}

// Different images are never hashed from the same bytes.
pub proof fn only_equal_images_are_spelled_alike(one: Image, other: Image) {
  require spelled(one) == spelled(other)
  claim one == other

  spec (ours, theirs) = (spelled_rows(one.rows), spelled_rows(other.rows))
  numbers_agree(
    one.width,
    other.width,
    ' ',
    signed_decimal(one.rows.size) + ['\n'] + ours,
    signed_decimal(other.rows.size) + ['\n'] + theirs,
  )

  // That leaves the heights, and then the rows.
  numbers_agree(one.rows.size, other.rows.size, '\n', ours, theirs)
  rows_agree(one.rows, other.rows, one.width)
}

proof fn numbers_agree(one: Int, other: Int, end: u8, rest: [u8], other_rest: [u8]) {
  require one >= 0, other >= 0, end is ' ' | '\n'
  require signed_decimal(one) + [end] + rest == signed_decimal(other) + [end] + other_rest
  claim one == other and rest == other_rest
}

proof fn colors_agree(one: [Color], other: [Color]) {
  require one.size == other.size, spelled_row(one) == spelled_row(other)
  claim one == other

  if one.size > 0 {
    prove spelled_row(one) == spelled_color(one[0]) + spelled_row(one[1..])
    prove spelled_row(other) == spelled_color(other[0]) + spelled_row(other[1..])
    colors_agree(one[1..], other[1..])
  }
}

proof fn row_size(row: [Color]) {
  claim spelled_row(row).size == 4 * row.size

  if row.size > 0 {
    prove spelled_row(row) == spelled_color(row[0]) + spelled_row(row[1..])
    row_size(row[1..])
  }
}

proof fn rows_agree(one: [List<Color>], other: [List<Color>], width: Int) {
  require one.size == other.size, spelled_rows(one) == spelled_rows(other)
  require every y in 0..one.size { one[y].size == width and other[y].size == width }
  claim one == other

  if one.size > 0 {
    prove spelled_rows(one) == spelled_row(one[0]) + spelled_rows(one[1..])
    prove spelled_rows(other) == spelled_row(other[0]) + spelled_rows(other[1..])
    row_size(one[0])
    colors_agree(one[0], other[0])
    rows_agree(one[1..], other[1..], width)
  }
}
