// Removes outdated summaries, and the files behind them, once they've been out of use for long
// enough. Each file has its own clock. An image is in use whenever a summary of it is, so it lasts
// at least as long as any summary that could approve it.
import ./digest
import ./records
import ./summary { Summary }
import ./workspace { Place, Workspace }

// The paths of the files that these summaries depend on.
pub fn files_used_by(summaries: [Summary]) -> Set<Text> {
  var used = Set<Text>()
  for one in summaries {
    used.add(Place.records.path(records.name_for(one.id)))
    used.add(Place.outdated.path(one.name))  // It may have been outdated once before.
    used.add(Place.previews.path(summary.preview_name(one.members[0].change())))
    for member in one.members {
      used.add(Place.images.path(summary.image_name(member.comparison.after)))
    }
  }

  used
}

// The folder may have had an images/ of its own, whose files aren't ours to remove.
fn is_ours(place: Place, name: Str) -> Bool {
  match place {
    :outdated => summary.is_summary_name(name)
    :records => digest.is_name(name, digest.size, ".json")
    :images => digest.is_name(name, digest.size, ".ppm")
    :previews => digest.is_name(name, digest.short_size, ".png")
    else => false
  }
}

// Returns since when each of the remaining unused files has been unused.
pub fn sweep(
  files: Workspace,
  used: Set<Text>,
  unused_since: Map<Text, Moment>,
  keep_for: Duration,
) -> Map<Text, Moment> {
  now = Clock.now()
  var remaining = Map<Text, Moment>()
  for place in [Place.outdated, Place.records, Place.images, Place.previews] {
    for name in files.files_in(place) {
      path = place.path(name)
      if used.has(path) or not is_ours(place, name) { continue }
      since = unused_since.get(path) else now
      if now - since > keep_for { files.remove(place, name) } else { remaining[path] = since }
    }
  }

  remaining
}
