import server/scenarios { write_file }
import ./sketches { ppm_of, sketch }
import ./team { run_once, text_of, with_tool }

const plain = "P3\n# a comment\n2 1\n255\n1 2 3  255 254 253\n"

test "plain and binary PPM files both give their pixels" {
  expect decode(plain).rows == [[0x010203, 0xfffefd]]
  expect decode(ppm_of("abc/def")) == sketch("abc/def")
  expect decode("P6 1 1 255\nabc").rows == [[0x616263]]
}

test "binary pixels that look like spaces or a comment are still pixels" {
  expect decode("P6 1 1 255\n\n #").rows == [[0x0a2023]]
}

test "no beginning of a file passes for an image" {
  file = each(copy plain, ppm_of("abc/def"))
  for size in 0..file.size { expect decode(file[..size]) fails :cut_short }
}

expect decode("GIF89a") fails :not_ppm
expect decode("P6 1 1 65535\naabbcc") fails :other_depth
expect decode("P6 1 1 255\nabcd") fails :extra_data
expect decode("P6 0 1 255\n") fails :bad_number
expect decode("P3 1 1 255\n1 2 256\n") fails :bad_number
expect decode("P6 99999999999999999999 1 255\nabc") fails :bad_number
expect decode("P6 72057594037927935 72057594037927935 255\nabc") fails :cut_short

test "a damaged file is read or refused, without a panic" (position: u8, byte: u8) {
  var file = each(copy plain, ppm_of("abc/def")).into_bytes()
  file[Int(position) % file.size] = byte
  _ = decode(file) catch _ { return }
}

test "a comment may touch the number before it" {
  expect decode("P6 1 1# the size\n255\nabc").rows == [[0x616263]]
}

test "any spaces and comments may part the fields of a header" {
  (magic, pixels) = each(("P6", "abc"), ("P3", "97 98 99\n"))
  var file: Text = magic
  for field in ["1", "1", "255"] {
    file.add(each(" ", "\t", "\r\n", "#\n", "# 2 # 3\r", " # 2\n#\n "))
    file.add(field)
  }

  file.add("\n{pixels}")
  expect decode(file).rows == [[0x616263]]
  for size in 0..file.size { expect decode(file[..size]) fails :cut_short }
}

// Readers disagree on where the pixels would begin.
expect decode("P6 1 1 255#\nab") fails :bad_number

test "only spaces and comments part a header's fields, and no gap can be left out" {
  (magic, pixels) = each(("P6", "abc"), ("P3", "97 98 99\n"))
  fields: List<Text> = [magic, "1", "1", "255", pixels]
  at = each(1..fields.size)
  var gaps: List<List<u8>> = [[]]
  for byte in 0..=255 {
    if u8(byte) is not ' ' | '\t' | '\n' | '\r' | 12 | '#' { gaps.push([u8(byte)]) }
  }

  for gap in gaps {
    file = concat([fields[..at].join(" "), gap, fields[at..].join(" ")])
    if at == 1 { expect decode(file) fails :not_ppm } else { expect decode(file) fails _ }
  }
}

test "a file whose P3 or P6 runs into its width isn't an image" with scenarios {
  with_tool(() => {
    for screen in ["a", "b", "c"] { write_file("w/approved/{screen}.ppm", "P3 1 1 255 1 2 3\n") }
    write_file("w/incoming/a.ppm", "P31 1 255 1 2 3\n")
    write_file("w/incoming/b.ppm", "P61 1 255\n\u{1}\u{2}\u{3}")
    write_file("w/incoming/c.ppm", "P3#x\n1 1 255 1 2 3\n")
    run_once()
    expect text_of("status.txt") == """
      0 changed in 0 groups, 1 as approved, 0 unstable

      Can't be compared
        a.ppm: the screenshot can't be used: it isn't a PPM image
        b.ppm: the screenshot can't be used: it isn't a PPM image

      """
  })
}
