import ./sketches { sketch }

// A 3x2 picture, with # for each pixel that's ignored.
fn shown(regions: [Region]) -> Text {
  masked(sketch("abc/def"), Set.of(regions)).rows
    .map(
      row => row.map(color => if color == blank { u8('#') } else { u8.wrap(color) }).utf8_lossy()
    )
    .join("/")
}

expect shown([]) == "abc/def"
expect shown([Region { x: 1, y: 0, width: 1, height: 2 }]) == "a#c/d#f"

test "a negative corner counts back from the right or the bottom" {
  expect shown([Region { x: -2, y: -1, width: 1, height: 1 }]) == "abc/d#f"
}

test "what's off the image is dropped, and not moved onto it" {
  expect shown([Region { x: -1, y: 1, width: 999_999_999, height: 5 }]) == "abc/de#"
  expect shown([Region { x: -5, y: -3, width: 3, height: 2 }]) == "#bc/def"
  expect shown([Region { x: each(3, 9, -4, -9), y: 0, width: 1, height: 1 }]) == "abc/def"
  expect shown([Region { x: 0, y: each(2, 9, -3, -9), width: 1, height: 1 }]) == "abc/def"
}

test "regions may overlap" {
  top = Region { x: 0, y: 0, width: 2, height: 1 }
  expect shown([top, Region { x: 0, y: 0, width: 1, height: 2 }]) == "##c/#ef"
}
