// The files behind a change that's in review: a copy of its screenshot in images/, and its preview.
import ./finding { Comparison, Finding, Sight }
import ./png
import ./preview
import ./reading { look }
import ./region { Regions }
import ./shot { Difference, Shot }
import ./summary
import ./workspace { Place, Workspace }

pub fn keep_for_review(files: Workspace, approved: Sight, arrived: Shot, difference: Difference) {
  claim if succeeds {
    any Workspace.keep(_, place, name, contents) returned _ {
      place == :images and name == "{arrived.id}.ppm" and contents == arrived.file
    }
  }

  // The screenshot may be overwritten at any time, so what a summary describes is a copy.
  files.keep(:images, summary.image_name(arrived.id), arrived.file)

  name = summary.preview_name(difference.change)
  if files.has(:previews, name) { return }
  picture = if approved is :finished(before) {
    preview.draw(before, arrived, difference)
  } else {
    arrived.image
  }

  files.keep(:previews, name, png.encode(picture))
}

pub fn is_still_kept(files: Workspace, found: Finding) -> Bool {
  :differs(comparison) = found else return true
  files.has(:images, summary.image_name(comparison.after))
    and files.has(:previews, summary.preview_name(comparison.difference.change))
}

pub spec fn look_alike(one: Sight, other: Sight) -> Bool {
  one is :finished(ours) and other is :finished(theirs) and ours.visible() == theirs.visible()
}

// Returns the copy that a screen's summary describes, if it can stand in for the screenshot.
// Comparing that again gives the same summary, so that a clock doesn't outdate it.
pub fn stand_in(
  files: Workspace,
  in_review: read Comparison?,
  regions: Regions,
  approved: Sight,
  incoming: Sight,
) -> Sight? {
  claim if succeeds and result is some(kept) {
    look_alike(kept, incoming) and not regions.is_empty()
  }

  :finished(arrived) = incoming else return none
  reported = try in_review
  if regions.is_empty() or reported.before != approved.id() or reported.after == arrived.id {
    return none
  }

  kept = look(files, Place.images.path(summary.image_name(reported.after)), regions)
  :finished(earlier) = kept else return none
  if earlier.id == reported.after and earlier.visible() == arrived.visible() { kept } else { none }
}
