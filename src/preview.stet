// Draws a change for a reviewer: before, after, and the changed pixels picked out, side by side.
import ./image { Color, Image }
import ./patch { Area }
import ./shot { Difference, Shot }

const margin = 16
const gap = 8
const background: Color = 0x808080
const highlight: Color = 0xff00c8

// A small patch is enlarged toward this many pixels across.
const comfortable_size = 400

fn faded(color: Color) -> Color { ((color >> 2) & 0x3f3f3f) + 0xc0c0c0 }

fn with_margin(area: Area, within: Image) -> Area {
  left = max(area.left - margin, 0)
  top = max(area.top - margin, 0)
  right = min(area.left + area.width + margin, within.width)
  bottom = min(area.top + area.height + margin, within.height())
  Area { left, top, width: right - left, height: bottom - top }
}

fn close_up(area: Area, color_at: fn(Int, Int) -> Color) -> Image {
  zoom = max(comfortable_size / max(area.width, area.height), 1)
  Image.drawn(
    area.width * zoom,
    area.height * zoom,
    (x, y) => color_at(area.left + x / zoom, area.top + y / zoom),
  )
}

fn beside(left: Image, right: Image) -> Image {
  start = left.width + gap
  Image.drawn(start + right.width, max(left.height(), right.height()), (x, y) => {
    if x < left.width and y < left.height() {
      left.rows[y][x]
    } else if x >= start and y < right.height() {
      right.rows[y][x - start]
    } else {
      background
    }
  })
}

// A very tall image beside a very wide one would be nearly all background, and could fill memory.
fn resized(before: Image, after: Image) -> Image {
  used = before.width * before.height() + after.width * after.height()
  needed = (before.width + gap + after.width) * max(before.height(), after.height())
  if needed > 10 * used { after } else { beside(before, after) }
}

pub fn draw(approved: Shot, incoming: Shot, difference: Difference) -> Image {
  before = approved.image
  after = incoming.image
  if difference.kind is not :pixels(_) { return resized(before, after) }

  area = with_margin(difference.area, after)
  was = close_up(area, (x, y) => before.rows[y][x])
  now = close_up(area, (x, y) => after.rows[y][x])
  changes = close_up(area, (x, y) => {
    has_changed = approved.visible().rows[y][x] != incoming.visible().rows[y][x]
    if has_changed { highlight } else { faded(after.rows[y][x]) }
  })

  beside(beside(was, now), changes)
}
