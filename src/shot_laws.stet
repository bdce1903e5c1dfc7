// An appearance stands for the whole of an image.
part of shot

// Different images are never hashed from the same bytes.
pub proof fn only_equal_images_are_spelled_alike(one: Image, other: Image) {
  require spelled(one) == spelled(other)
  claim one == other

  spec (ours, theirs) = (spelled_rows(one.rows), spelled_rows(other.rows))
  numbers_agree(
    one.width,
    other.width,
    ' ',
    signed_decimal(one.rows.size) + ['\n'] + ours,
    signed_decimal(other.rows.size) + ['\n'] + theirs,
  )

  // That leaves the heights, and then the rows.
  numbers_agree(one.rows.size, other.rows.size, '\n', ours, theirs)
  rows_agree(one.rows, other.rows, one.width)
}

proof fn numbers_agree(one: Int, other: Int, end: u8, rest: [u8], other_rest: [u8]) {
  require one >= 0, other >= 0, end is ' ' | '\n'
  require signed_decimal(one) + [end] + rest == signed_decimal(other) + [end] + other_rest
  claim one == other and rest == other_rest
}

proof fn colors_agree(one: [Color], other: [Color]) {
  require one.size == other.size, spelled_row(one) == spelled_row(other)
  claim one == other

  if one.size > 0 {
    prove spelled_row(one) == spelled_color(one[0]) + spelled_row(one[1..])
    prove spelled_row(other) == spelled_color(other[0]) + spelled_row(other[1..])
    colors_agree(one[1..], other[1..])
  }
}

proof fn row_size(row: [Color]) {
  claim spelled_row(row).size == 4 * row.size

  if row.size > 0 {
    prove spelled_row(row) == spelled_color(row[0]) + spelled_row(row[1..])
    row_size(row[1..])
  }
}

proof fn rows_agree(one: [List<Color>], other: [List<Color>], width: Int) {
  require one.size == other.size, spelled_rows(one) == spelled_rows(other)
  require every y in 0..one.size { one[y].size == width and other[y].size == width }
  claim one == other

  if one.size > 0 {
    prove spelled_rows(one) == spelled_row(one[0]) + spelled_rows(one[1..])
    prove spelled_rows(other) == spelled_row(other[0]) + spelled_rows(other[1..])
    row_size(one[0])
    colors_agree(one[0], other[0])
    rows_agree(one[1..], other[1..], width)
  }
}
