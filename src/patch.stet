// The pixels that differ between two images of one size.
part patch_laws

import bytes { Bytes }
import ./image { Color, Image }

// A changed pixel. Its position is measured from the corner of its patch.
pub data Spot is Bytes { x: Int, y: Int, before: Color, after: Color }

// The smallest rectangle around the spots.
pub data Area { left: Int, top: Int, width: Int, height: Int }

// The same change has the same spots wherever it is on the screen, so only its area differs.
pub data Patch { area: Area, spots: List<Spot> }

// The pixel at (x, y) is on both images, and went from the spot's one color to its other.
pub spec fn changed_like(before: Image, after: Image, x: Int, y: Int, spot: Spot) -> Bool {
  0 <= y < before.rows.size
    and y < after.rows.size
    and 0 <= x < before.rows[y].size
    and x < after.rows[y].size
    and before.rows[y][x] == spot.before
    and after.rows[y][x] == spot.after
    and spot.before != spot.after
}

// If the pixel at (x, y) changed, one of the spots is there when their corner is at (left, top).
spec fn is_covered(
  before: Image,
  after: Image,
  x: Int,
  y: Int,
  spots: [Spot],
  left: Int,
  top: Int,
) -> Bool {
  before.rows.get(y)?.get(x) == after.rows.get(y)?.get(x)
    or any spot in spots { left + spot.x == x and top + spot.y == y }
}

pub spec fn comes_before(one: Spot, other: Spot) -> Bool {
  one.y < other.y or (one.y == other.y and one.x < other.x)
}

pub spec fn in_reading_order(spots: [Spot]) -> Bool {
  every later in 0..spots.size {
    every earlier in 0..later { comes_before(spots[earlier], spots[later]) }
  }
}

// The spots are inside a rectangle with this corner and size, and touch each of its edges.
pub spec fn fit_exactly(spots: [Spot], left: Int, top: Int, width: Int, height: Int) -> Bool {
  (every spot in spots {
    left <= spot.x < left + width and top <= spot.y < top + height
  })
    and (any spot in spots { spot.x == left })
    and (any spot in spots { spot.y == top })
    and (any spot in spots { spot.x == left + width - 1 })
    and (any spot in spots { spot.y == top + height - 1 })
}

// Returns the changed pixels in reading order, measured from the corner of the image.
fn changed_pixels(before: Image, after: Image) -> List<Spot> {
  require before.has_size_of(after)
  claim in_reading_order(result)
  claim every spot in result { changed_like(before, after, spot.x, spot.y, spot) }
  claim every y in 0..before.height() {
    every x in 0..before.width { is_covered(before, after, x, y, result, 0, 0) }
  }

  var spots = List<Spot>()
  for y in 0..before.height() {
    for x in 0..before.width {
      spot = Spot { x, y, before: before.rows[y][x], after: after.rows[y][x] }
      if spot.before != spot.after { spots.push(spot) }
    }
  }

  spots
}

fn area_around(spots: [Spot]) -> Area? {
  proved require in_reading_order(spots)
  claim if result is some(area) {
    fit_exactly(spots, area.left, area.top, area.width, area.height)
  } else {
    spots.is_empty()
  }

  left = (try spots.min_by(spot => spot.x)).x
  right = (try spots.max_by(spot => spot.x)).x
  top = (try spots.first()).y
  bottom = (try spots.last()).y
  Area { left, top, width: right - left + 1, height: bottom - top + 1 }
}

// Returns none if no pixel differs.
pub fn between(before: Image, after: Image) -> Patch? {
  require before.has_size_of(after)
  claim (result is none) == every y in 0..before.height() {
    every x in 0..before.width { before.rows[y][x] == after.rows[y][x] }
  }

  // The spots are the changed pixels: no others, and all of them.
  claim if result is some(found) {
    every spot in found.spots {
      changed_like(before, after, found.area.left + spot.x, found.area.top + spot.y, spot)
    }
  }

  claim if result is some(found) {
    every y in 0..before.height() {
      every x in 0..before.width {
        is_covered(before, after, x, y, found.spots, found.area.left, found.area.top)
      }
    }
  }

  // There's only one way to list them: in this order, and from the corner of the smallest area.
  claim if result is some(found) {
    in_reading_order(found.spots)
      and fit_exactly(found.spots, 0, 0, found.area.width, found.area.height)
  }

  spots = changed_pixels(before, after)
  area = try area_around(spots)
  Patch {
    area,
    spots: spots.map(spot => Spot { ..spot, x: spot.x - area.left, y: spot.y - area.top }),
  }
}
