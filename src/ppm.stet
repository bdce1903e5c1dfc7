// Reads Netpbm's PPM files, both binary (P6) and plain (P3).
import ./image { Color, Image }

pub table Flaw | message: Str {
  not_ppm      | "it isn't a PPM image"
  bad_number   | "it has a number that's malformed or out of range"
  other_depth  | "its maximum color value isn't 255"
  cut_short    | "it ends before its last pixel"
  extra_data   | "it has data after its last pixel"
}

type Reader { rest: [u8] }

fn Reader.skip_spaces_and_comments(edit self) {
  @rest = @rest.trim_start()
  while @rest.starts_with("#") {
    end = @rest.find_where(byte => byte is '\n' | '\r') else @rest.size
    @rest = @rest[end..].trim_start()
  }
}

fn is_gap(byte: u8) -> Bool { byte.is_space() or byte == '#' }

// A space or a comment has to follow the number. Otherwise the file could be a longer one that was
// cut off in the middle of it.
fn Reader.number(edit self) -> Int {
  @skip_spaces_and_comments()
  end = @rest.find_where(byte => is_gap(byte)) else fail Flaw.cut_short
  number = @rest[..end].parse_digits(10) else fail Flaw.bad_number
  @rest = @rest[end..]
  number
}

fn Reader.binary_samples(self) -> [u8] {
  if not @rest[0].is_space() { fail Flaw.bad_number }
  @rest[1..]
}

fn Reader.dimension(edit self) -> Size {
  size = Size.of(@number()) else fail Flaw.bad_number
  if size == 0 { fail Flaw.bad_number }
  size
}

fn Reader.plain_samples(edit self) -> List<u8> {
  var samples = List<u8>()
  @skip_spaces_and_comments()
  while not @rest.is_empty() {
    samples.push(u8.of(@number()) else fail Flaw.bad_number)
    @skip_spaces_and_comments()
  }

  samples
}

fn color_at(samples: [u8], at: Int) -> Color {
  (u32(samples[at]) << 16) | (u32(samples[at + 1]) << 8) | u32(samples[at + 2])
}

fn from_samples(width: Size, height: Size, samples: [u8]) -> Image {
  needed = i128(width) * i128(height) * 3
  if samples.size < needed { fail Flaw.cut_short }
  if samples.size > needed { fail Flaw.extra_data }
  Image.drawn(width, height, (x, y) => color_at(samples, (y * width + x) * 3))
}

pub fn decode(file: [u8]) -> Image {
  if file.size < 2 { fail Flaw.cut_short }
  is_binary = file.starts_with("P6")
  if not is_binary and not file.starts_with("P3") { fail Flaw.not_ppm }
  if file.get(2) is some(next) and not is_gap(next) { fail Flaw.not_ppm }

  var reader = Reader { rest: file[2..] }
  width = reader.dimension()
  height = reader.dimension()
  if reader.number() != 255 { fail Flaw.other_depth }
  if is_binary { return from_samples(width, height, reader.binary_samples()) }
  from_samples(width, height, reader.plain_samples())
}
