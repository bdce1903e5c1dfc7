// The rectangles of a screen whose pixels are ignored.
import ./image { Color, Image }

// As ignore.txt has it. A negative x or y counts back from the right or bottom edge.
pub data Region { x: i32, y: i32, width: i32, height: i32 }

pub type Regions = Set<Region>

// Stands for an ignored pixel. It has 25 bits, so no screenshot has this color.
pub const blank: Color = 1 << 24

spec fn Region.covers(self, picture: Image, x: Int, y: Int) -> Bool {
  left = if @x < 0 { picture.width + @x } else { Int(@x) }
  top = if @y < 0 { picture.rows.size + @y } else { Int(@y) }
  left <= x < left + @width and top <= y < top + @height
}

pub spec fn is_ignored(picture: Image, regions: Regions, x: Int, y: Int) -> Bool {
  any one in regions { one.covers(picture, x, y) }
}

// It's the picture, with the pixels in these regions made blank, and no others.
pub spec fn is_masking(visible: Image, picture: Image, regions: Regions) -> Bool {
  visible.width == picture.width
    and visible.rows.size == picture.rows.size
    and every y in 0..picture.rows.size {
      every x in 0..picture.width {
        visible.rows[y][x]
          == if is_ignored(picture, regions, x, y) { blank } else { picture.rows[y][x] }
      }
    }
}

// The part of a region's side that's on an image's side of this size.
fn span(corner: i32, length: i32, size: Size) -> (Int, Int) {
  start = if corner < 0 { size + corner } else { Int(corner) }
  (max(start, 0), min(start + length, size))
}

pub fn masked(picture: Image, regions: Regions) -> Image {
  claim is_masking(result, picture, regions)

  var visible = copy picture
  for one in regions {
    invariant every y in 0..picture.rows.size {
      every x in 0..picture.width {
        is_painted = any done in regions { not _rest.has(done) and done.covers(picture, x, y) }
        visible.rows[y][x] == if is_painted { blank } else { picture.rows[y][x] }
      }
    }

    (left, right) = span(one.x, one.width, picture.width)
    (top, bottom) = span(one.y, one.height, picture.height())
    if left < right and top < bottom { visible.paint(left, top, right, bottom, blank) }
  }

  visible
}
