// The pixels that differ between two images of one size.
import bytes { Bytes }
import ./image { Color, Image }

// A changed pixel. Its position is measured from the corner of its patch.
pub data Spot is Bytes { x: Int, y: Int, before: Color, after: Color }

// The smallest rectangle around the spots.
pub data Area { left: Int, top: Int, width: Int, height: Int }

// The same change has the same spots wherever it is on the screen, so only its area differs.
pub data Patch { area: Area, spots: List<Spot> }

// Returns the changed pixels in reading order, measured from the corner of the image.
fn changed_pixels(before: Image, after: Image) -> List<Spot> {
  require before.has_size_of(after)

  var spots = List<Spot>()
  for y in 0..before.height() {
    for x in 0..before.width {
      spot = Spot { x, y, before: before.rows[y][x], after: after.rows[y][x] }
      if spot.before != spot.after { spots.push(spot) }
    }
  }

  spots
}

fn area_around(spots: [Spot]) -> Area? {
  left = (try spots.min_by(spot => spot.x)).x
  right = (try spots.max_by(spot => spot.x)).x
  top = (try spots.first()).y
  bottom = (try spots.last()).y
  Area { left, top, width: right - left + 1, height: bottom - top + 1 }
}

// Returns none if no pixel differs.
pub fn between(before: Image, after: Image) -> Patch? {
  require before.has_size_of(after)

  spots = changed_pixels(before, after)
  area = try area_around(spots)
  Patch {
    area,
    spots: spots.map(spot => Spot { ..spot, x: spot.x - area.left, y: spot.y - area.top }),
  }
}
