// Two screens have the same spots just if one's changed pixels are the other's, moved.
part of patch

// A screen's two images.
pub data Versions { before: Image, after: Image } where before.has_size_of(after)

// The old and new colors at (x, y), if there's such a pixel and it changed.
pub spec fn Versions.change_at(self, x: Int, y: Int) -> (Color, Color)? {
  was = try @before.rows.get(y)?.get(x)
  now = try @after.rows.get(y)?.get(x)
  if was == now { none } else { (was, now) }
}

// Each pixel that changed here changed in the same way on the other screen, this far from it.
pub spec fn Versions.recurs_in(self, other: Versions, right: Int, down: Int) -> Bool {
  every y in 0..@before.rows.size {
    every x in 0..@before.width {
      @change_at(x, y) is none or @change_at(x, y) == other.change_at(x + right, y + down)
    }
  }
}

pub spec fn Versions.matches(self, other: Versions, right: Int, down: Int) -> Bool {
  @recurs_in(other, right, down) and other.recurs_in(self, -right, -down)
}

pub proof fn matching_pixels_give_equal_spots(
  one: Versions,
  other: Versions,
  right: Int,
  down: Int,
) {
  require one.matches(other, right, down)
  claim if between(one.before, one.after) is some(ours)
      and between(other.before, other.after) is some(theirs) {
    ours.spots == theirs.spots
  }

  if between(one.before, one.after) is some(ours)
      and between(other.before, other.after) is some(theirs) {
    spots_recur(one, ours, other, theirs, right, down)
    spots_recur(other, theirs, one, ours, -right, -down)
    moved_patches_are_equal(ours, theirs, right, down)
  }
}

pub proof fn equal_spots_mean_matching_pixels(one: Versions, other: Versions) {
  claim if between(one.before, one.after) is some(ours)
      and between(other.before, other.after) is some(theirs)
      and ours.spots == theirs.spots {
    one.matches(other, theirs.area.left - ours.area.left, theirs.area.top - ours.area.top)
  }

  if between(one.before, one.after) is some(ours)
      and between(other.before, other.after) is some(theirs)
      and ours.spots == theirs.spots {
    pixels_recur(one, ours, other, theirs)
    pixels_recur(other, theirs, one, ours)
  }
}

spec fn Patch.describes(self, screen: Versions) -> Bool {
  (every spot in @spots {
    changed_like(screen.before, screen.after, @area.left + spot.x, @area.top + spot.y, spot)
  })
    and every y in 0..screen.before.rows.size {
      every x in 0..screen.before.width {
        is_covered(screen.before, screen.after, x, y, @spots, @area.left, @area.top)
      }
    }
}

// It has a spot of these colors at (x, y) on its screen.
spec fn Patch.has_at(self, x: Int, y: Int, like: Spot) -> Bool {
  any spot in @spots {
    @area.left + spot.x == x
      and @area.top + spot.y == y
      and spot.before == like.before
      and spot.after == like.after
  }
}

spec fn Patch.recurs_in(self, other: Patch, right: Int, down: Int) -> Bool {
  every spot in @spots {
    other.has_at(@area.left + spot.x + right, @area.top + spot.y + down, spot)
  }
}

proof fn spots_recur(
  one: Versions,
  ours: Patch,
  other: Versions,
  theirs: Patch,
  right: Int,
  down: Int,
) {
  require ours.describes(one), theirs.describes(other), one.recurs_in(other, right, down)
  claim ours.recurs_in(theirs, right, down)
}

proof fn moved_patches_are_equal(ours: Patch, theirs: Patch, right: Int, down: Int) {
  require in_reading_order(ours.spots), in_reading_order(theirs.spots)
  require fit_exactly(ours.spots, 0, 0, ours.area.width, ours.area.height)
  require fit_exactly(theirs.spots, 0, 0, theirs.area.width, theirs.area.height)
  require ours.recurs_in(theirs, right, down), theirs.recurs_in(ours, -right, -down)
  claim ours.spots == theirs.spots

  // The corners moved with the pixels, so the two have the same spots, and in the same order.
  prove theirs.area.left == ours.area.left + right and theirs.area.top == ours.area.top + down

  same_members_sorted(ours.spots, theirs.spots, (one, other) => comes_before(one, other))
}

proof fn pixels_recur(one: Versions, ours: Patch, other: Versions, theirs: Patch) {
  require ours.describes(one), theirs.describes(other), ours.spots == theirs.spots
  claim one.recurs_in(other, theirs.area.left - ours.area.left, theirs.area.top - ours.area.top)
}
