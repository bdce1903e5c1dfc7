import ./sketches { ppm_of, seen }

fn member(screen: Str, before: Str, after: Str) -> Member {
  :differs(comparison) =
    finding.assess(:absent, seen(before), seen(after)) else panic("they differ")
  Member { screen, comparison }
}

test "screens are grouped by their change" {
  groups = group([member("a", "..", "x."), member("b", "..", "y."), member("c", "...", "..x")])
  expect groups.map(same => same.map(one => one.screen).join(" ")) == ["a c", "b"]
}

test "a summary names each screen, its position and both of its images" {
  summary = Summary.of([member("ur/ہوم.ppm", "../..", "../.x")])
  expect summary.text == """
    1 screen: 1 pixel changed in a 1x1 patch
    See previews/{digest.short(summary.members[0].comparison.difference.change)}.png
    To approve exactly these images, move this file, unedited, into accepted/.

    ur/ہوم.ppm
      at       x=1 y=1
      replaces {digest.of(ppm_of("../.."))}
      with     images/{digest.of(ppm_of("../.x"))}.ppm

    """
  expect is_summary_name(summary.name)
}

test "the paths of a summary's preview and images can be read back from its text" {
  one = Summary.of([member("a", "..", "x."), member("my trip", "..", ".x")])
  expect one.paths().size == 3 and paths_in(one.text).sorted() == one.paths().sorted()
}

test "ignored pixels that differ are counted after the position" {
  var one = member("a", "..", ".x")
  (count, words) =
    each((1, "1 changed pixel"), (2, "2 changed pixels"), (1200, "1,200 changed pixels"))
  one.comparison.difference.ignored = count
  expect Summary.of([one]).text.contains("  at       x=1 y=0\n  ignored  {words}\n  replaces ")
}

test "a summary of other images has another name, even if the change is the same" {
  expect Summary.of([member("a", "..", "x.")]).name != Summary.of([member("a", ".o", "xo")]).name
}

expect printable("a\nb\\") == `a\u{000a}b\u{005c}`

test "a screen's name can't pass for another line of its summary" {
  name = each("  with     images/other.ppm", "a.ppm\n  with     images/other.ppm")
  lines = Summary.of([member("a.ppm", ".", "x"), member(name, ".", "x")]).text.lines()
  expect lines.count(line => line.starts_with("  with ")) == 2
  expect lines.count(line => line.ends_with(".ppm") and not line.starts_with(" ")) == 2
}
