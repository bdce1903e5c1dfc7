// Small pictures for tests, written as text: a character for each pixel, and / between rows.
import ./finding { Sight }
import ./image { Image }
import ./region { Region, Regions }
import ./shot { Shot }

pub fn sketch(picture: Str) -> Image {
  rows = picture.split('/').list()
  Image.drawn(rows[0].size, rows.size, (x, y) => u32(rows[y][x]) * 0x010101)
}

// The picture as a binary PPM file. Its pixels are gray, so the file is also readable text.
pub fn ppm_of(picture: Str) -> Text {
  rows = picture.split('/').list()
  var file = "P6\n{rows[0].size} {rows.size}\n255\n"
  for row in rows {
    for pixel in row.chars { file.add("{pixel}{pixel}{pixel}") }
  }

  file
}

pub fn shot_of(picture: Str, regions: Regions = Set()) -> Shot {
  Shot.decode(ppm_of(picture).into_bytes(), regions)
}

// What a look at the picture's finished file finds.
pub fn seen(picture: Str) -> Sight { :finished(shot_of(picture)) }

pub fn first_pixel() -> Regions { Set.of([Region { x: 0, y: 0, width: 1, height: 1 }]) }
