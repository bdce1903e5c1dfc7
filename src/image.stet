// A screenshot as a grid of pixels.

// 0xRRGGBB
pub type Color = u32

pub type Image { pub readonly width: Size, pub readonly rows: List<List<Color>> }
  claim every row in @rows { row.size == @width }

// Builds an image from the color at each (x, y).
pub fn Image.drawn(width: Size, height: Size, color_at: fn(Int, Int) -> Color) -> Image {
  var rows = List<List<Color>>()
  for y in 0..height { rows.push(List.filled_by(width, x => color_at(x, y))) }
  Image { width, rows }
}

pub fn Image.height(self) -> Size { @rows.size }

pub fn Image.has_size_of(self, other: Image) -> Bool {
  claim result == (@width == other.width and @rows.size == other.rows.size)

  @width == other.width and @height() == other.height()
}

// Fills a rectangle, which stops short of `right` and `bottom`.
pub fn Image.paint(edit self, left: Int, top: Int, right: Int, bottom: Int, color: Color) {
  require 0 <= left <= right <= @width, 0 <= top <= bottom <= @rows.size
  claim @width == old @width and @rows.size == old @rows.size
  claim every y in 0..@rows.size {
    every x in 0..@width {
      @rows[y][x] == if left <= x < right and top <= y < bottom { color } else { (old @rows)[y][x] }
    }
  }

  for y in top..bottom { @rows[y][left..right].fill(color) }
}
