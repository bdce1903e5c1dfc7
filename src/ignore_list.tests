fn is_match(pattern: Str, screen: Str) -> Bool {
  not parse("0 0 1 1 {pattern}").regions_of(screen).is_empty()
}

test "a line has four numbers, and the rest is its pattern" {
  list = parse("\u{feff}# clock\r\n\n \t-999999999  -0 007 999999999   my  trip #2.ppm \t\r\n")
  expect list.regions_of("my  trip #2.ppm").keys()
    == [Region { x: -999_999_999, y: 0, width: 7, height: 999_999_999 }]
  expect list.warnings(["my trip #2.ppm"]) == ["line 3: it matches no screenshot"]
}

test "a line that isn't a region is reported, and the others still apply" {
  bad = each(
    "0 0 1 1",
    "0 0 1 *",
    "0 0 0 1 *",
    "0 0 1 -1 *",
    "0 0 1.5 1 *",
    "+1 0 1 1 *",
    "--1 0 1 1 *",
    "- 0 1 1 *",
    "0 0 1000000000 1 *",
    "0000000000 0 1 1 *",
    "0\t0 1 1 *",
    "۱ 0 1 1 *",
  )
  list = parse("{bad}\n  # {bad}\n5 0 1 1 *")
  expect list.warnings(["a.ppm"]) == ["line 1: it isn't a region"]
  expect list.regions_of("a.ppm").size == 1
}

test "a screen's regions are a set, whatever their order and their patterns" {
  regions = parse("0 0 1 1 *\n2 0 1 1 *").regions_of("h.ppm")
  expect parse("2 0 1 1 h*\n0 0 9 9 g*\n0 0 1 1 *m\n2 0 1 1 *").regions_of("h.ppm") == regions
}

test "a pattern matches the whole path, and only its stars are special" {
  expect is_match(each("*", "ur/*", "*/ہوم.ppm", "u*r*.ppm*", "ur/s/ہوم.ppm"), "ur/s/ہوم.ppm")
  expect not is_match(
    each("ur", "ur/", "a.ppm", "UR/*", "/ur/*", "ur/?.ppm", "ur/[a].ppm"),
    "ur/a.ppm",
  )
  expect is_match(`[a]{b,c}?\*`, `[a]{b,c}?\.ppm`)
}

test "bytes that aren't UTF-8 match themselves" {
  name: [u8; 2] = ['a', 0xff]
  list = parse(concat(["0 0 1 1 ", name]))
  expect list.regions_of(system.decode_file_name(name)).size == 1
}

fn plainly_matches(pattern: [u8], name: [u8]) -> Bool {
  first = pattern.first() else return name.is_empty()
  if first != '*' {
    return name.first() == first and plainly_matches(pattern[1..], name[1..])
  }

  plainly_matches(pattern[1..], name)
    or (not name.is_empty() and plainly_matches(pattern, name[1..]))
}

test "every short pattern agrees with a plain model, on every short name" {
  var words = List<Text>(), longest: List<Text> = [""]
  for _ in 0..4 {
    longest = longest.flat_map(word => ["/", "ہ", "*", "?", `\`].map(next => "{word}{next}"))
    words.extend(longest)
  }

  for pattern in words {
    rule = parse_rule("0 0 1 1 {pattern}") else panic("it's a region")
    expect words.filter(name => rule.matches(name) != plainly_matches(pattern, name)) == []
  }
}

test "any file can be parsed, and with no screenshots each of its lines is reported" (
  file: List<u8>,
) {
  list = parse(file)
  expect list.warnings([]).size == list.lines.size
}
