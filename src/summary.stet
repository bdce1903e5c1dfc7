// Groups of screens with the same change, and the text that describes one to a reviewer.
import ./digest { Digest }
import ./finding { Comparison }

pub data Member { screen: Text, comparison: Comparison }

pub fn Member.change(self) -> Str { @comparison.difference.change }

pub type Group = List<Member> where it.size > 0

spec fn have_one_change(one: Member, other: Member) -> Bool {
  one.comparison.difference.change == other.comparison.difference.change
}

pub fn group(members: [Member]) -> List<Group> {
  // A group never mixes changes, and has every screen with its change.
  claim every same in result {
    every one in same { members.has(one) and have_one_change(one, same[0]) }
  }

  claim every same in result {
    every one in members {
      if have_one_change(one, same[0]) { same.has(one) }
    }
  }

  claim every one in members {
    any same in result { same.has(one) }
  }

  members.group_by(member => copy member.change()).values().map(same => same)
}

// A summary is named after its text, so the text under a name never changes. Otherwise a reviewer
// could read one version and move another.
pub type Summary {
  pub readonly id: Digest,
  pub readonly name: Text,
  pub readonly text: Text,
  pub readonly members: Group,
}
  claim @id == digest.of(@text)

// The lines that name a screen and its two images.
spec fn entry_for(member: Member) -> [u8] {
  Comparison { before, after, difference } = member.comparison
  position = "  at       x="
    + signed_decimal(difference.area.left)
    + " y="
    + signed_decimal(difference.area.top)
    + "\n"
  ignored = "  ignored  "
    + decimal_with_commas(difference.ignored)
    + if difference.ignored == 1 { " changed pixel\n" } else { " changed pixels\n" }
  printable(member.screen).bytes
    + "\n"
    + (if difference.kind is :pixels(_) { position } else { "" })
    + (if difference.ignored > 0 { ignored } else { "" })
    + (if before is some(id) { "  replaces " + id + "\n" } else { "" })
    + "  with     images/"
    + after
    + ".ppm\n"
}

pub fn image_name(id: Str) -> Text { "{id}.ppm" }

pub fn preview_name(change: Str) -> Text { "{digest.short(change)}.png" }

// Escapes the characters with which a name could pass for another line, or turn one around.
pub fn printable(name: Str) -> Text {
  var text = ""
  for char in name.chars {
    if char.is_unsafe_to_print() or char == '\\' or (char == ' ' and text.is_empty()) {
      text.add("\\u\{{Int(char).hex(4)}}")
    } else {
      text.push_char(char)
    }
  }

  text
}

pub fn headline(members: Group) -> Text {
  difference = members[0].comparison.difference
  size = "{difference.area.width}x{difference.area.height}"
  change = match difference.kind {
    :pixels(count) => "{count.with_noun("pixel", "pixels")} changed in a {size} patch"
    :resized(old_width, old_height) => "resized from {old_width}x{old_height} to {size}"
    :added => "a new {size} image"
  }

  "{members.size.with_noun("screen", "screens")}: {change}"
}

fn describe(member: Member) -> Text {
  claim result.bytes == entry_for(member)

  Comparison { before, after, difference } = member.comparison
  var text = "{printable(member.screen)}\n"
  if difference.kind is :pixels(_) {
    text.add("  at       x={difference.area.left} y={difference.area.top}\n")
  }

  if difference.ignored > 0 {
    text.add("  ignored  {difference.ignored.with_noun("changed pixel", "changed pixels")}\n")
  }

  if before is some(id) { text.add("  replaces {id}\n") }
  text + "  with     images/{image_name(after)}\n"
}

fn opening(members: Group) -> Text {
  """
    {headline(members)}
    See previews/{preview_name(members[0].change())}
    To approve exactly these images, move this file, unedited, into accepted/.


    """
}

pub fn Summary.of(take members: Group) -> Summary {
  claim result.members == members

  // After its opening lines, the text has each member's entry, and nothing else.
  claim result.text.bytes == opening(members).bytes + members.flat_map(member => entry_for(member))

  var text = opening(members)
  for at, member in members {
    invariant text.bytes == opening(members).bytes + members[..at].flat_map(done => entry_for(done))

    text.add(describe(member))
  }

  id = digest.of(text)
  name = "group-of-{members.size}-{digest.short(id)}.txt"
  Summary { id, name, text, members }
}

// The paths that its text points to, which are those of its preview and its images.
pub fn Summary.paths(self) -> List<Text> {
  var paths = @members.map(member => "images/{image_name(member.comparison.after)}")
  paths.push("previews/{preview_name(@members[0].change())}")
  paths
}

// Finds those paths in a summary whose members aren't known, and which may have been edited. So
// `opening` and `describe` have to write each as a word by itself.
pub fn paths_in(text: [u8]) -> List<Text> {
  text.words()
    .filter(word => word.starts_with("images/") or word.starts_with("previews/"))
    .map(word => word.utf8_lossy())
}

pub fn is_summary_name(name: Str) -> Bool {
  rest = name.strip_prefix("group-of-") else return false
  (count, some(ending)) = rest.cut('-') else return false
  count.parse_digits(10) is not none and digest.is_name(ending, digest.short_size, ".txt")
}
