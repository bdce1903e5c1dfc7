// The rectangles of a screen whose pixels are ignored.
import ./image { Color, Image }

// As ignore.txt has it. A negative x or y counts back from the right or bottom edge.
pub data Region { x: i32, y: i32, width: i32, height: i32 }

pub type Regions = Set<Region>

// Stands for an ignored pixel. It has 25 bits, so no screenshot has this color.
pub const blank: Color = 1 << 24

// The part of a region's side that's on an image's side of this size.
fn span(corner: i32, length: i32, size: Size) -> (Int, Int) {
  start = if corner < 0 { size + corner } else { Int(corner) }
  (max(start, 0), min(start + length, size))
}

// Returns the picture with its ignored pixels made blank.
pub fn masked(picture: Image, regions: Regions) -> Image {
  var visible = copy picture
  for one in regions {
    (left, right) = span(one.x, one.width, picture.width)
    (top, bottom) = span(one.y, one.height, picture.height())
    if left < right and top < bottom { visible.paint(left, top, right, bottom, blank) }
  }

  visible
}
