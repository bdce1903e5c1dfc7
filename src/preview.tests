import ./region { Regions }
import ./sketches { first_pixel, shot_of }

fn drawn(before: Str, after: Str, regions: Regions = Set()) -> Image {
  approved = shot_of(before, regions)
  incoming = shot_of(after, regions)
  draw(approved, incoming, shot.compare(approved, incoming) else panic("they differ"))
}

test "a patch is shown before, after and picked out, enlarged" {
  picture = drawn("ab", "ac")
  expect picture.width == 3 * 400 + 2 * gap and picture.height() == 200
  expect [0, 399, 400, 408, 807, 816, 1215].map(x => picture.rows[199][x])
    == [0x616161, 0x626262, background, 0x616161, 0x636363, faded(0x616161), highlight]
}

test "an ignored pixel is shown as it is, and isn't picked out" {
  picture = drawn("ab", "xc", first_pixel())
  expect [0, 408, 816, 1215].map(x => picture.rows[0][x])
    == [0x616161, 0x787878, faded(0x787878), highlight]
}

test "a resized screen is shown whole, beside what it was" {
  picture = drawn("a", "b/c")
  expect picture.rows.map(row => (row[0], row[1 + gap]))
    == [(0x616161, 0x626262), (background, 0x636363)]
}

fn plain(width: Size, height: Size, gray: u8) -> Shot {
  Shot.decode(concat(["P6 {width} {height} 255\n", List.filled(3 * width * height, gray)]))
}

fn preview_pixels(before: Shot, after: Shot) -> Int {
  drawn = draw(before, after, shot.compare(before, after) else panic("they differ"))
  drawn.width * drawn.height()
}

test "a tall screen that became a wide one doesn't get a preview of their product" {
  (before, after) = (plain(1, 3000, 'a'), plain(3000, 1, 'b'))
  expect preview_pixels(before, after) < 100_000
}

test "beyond a close-up, a preview's size goes with its images', whatever their shapes" {
  before = plain(each(1, 30, 1000), each(1, 30, 1000), 'a')
  after = plain(each(1, 30, 1000), each(1, 30, 1000), 'b')
  pixels = before.image.width * before.image.height() + after.image.width * after.image.height()
  expect preview_pixels(before, after) <= max(500_000, 10 * pixels)
}
