// A finished screenshot file, and how it differs from another.
part shot_laws

import bytes { Bytes }
import codec
import sha256
import ./digest { Digest }
import ./image { Color, Image }
import ./patch { Area, Spot }
import ./ppm
import ./region { Regions }

// `id` stands for the exact bytes of `file`.
pub type Shot {
  pub readonly file: List<u8>,
  pub readonly id: Digest,
  pub readonly image: Image,
  // It's none if the screen has no regions, which saves a copy of the image.
  masked: Image?,
}
  claim @id == digest.of(@file)
  claim if @masked is some(visible) { visible.has_size_of(@image) }

pub fn Shot.decode(take file: List<u8>, regions: Regions = Set()) -> Shot {
  claim if succeeds { result.file == file and result.ignores(regions) }

  image = ppm.decode(file)
  id = digest.of(file)
  masked: Image? = if regions.is_empty() { none } else { region.masked(image, regions) }
  Shot { file, id, image, masked }
}

// The image, with its ignored pixels made blank.
pub fn Shot.visible(self) -> read Image { @masked else @image }

pub spec fn Shot.ignores(self, regions: Regions) -> Bool {
  region.is_masking(@visible(), @image, regions)
}

pub fn Shot.is_wholly_ignored(self) -> Bool {
  @visible().rows.all(row => row.all(color => color == region.blank))
}

spec fn header(picture: Image) -> [u8] {
  signed_decimal(picture.width) + [' '] + signed_decimal(picture.rows.size) + ['\n']
}

spec fn spelled_color(color: Color) -> [u8] {
  [u8.wrap(color), u8.wrap(color >> 8), u8.wrap(color >> 16), u8.wrap(color >> 24)]
}

spec fn spelled_row(row: [Color]) -> [u8] { row.flat_map(color => spelled_color(color)) }

spec fn spelled_rows(rows: [List<Color>]) -> [u8] { rows.flat_map(row => spelled_row(row)) }

// The bytes that an appearance is the digest of.
pub spec fn spelled(picture: Image) -> [u8] { header(picture) + spelled_rows(picture.rows) }

// Stands for the pixels alone, however the file spells them.
fn appearance_of(picture: Image) -> Digest {
  claim if spelled(picture).size < 1 << 60 {
    result == codec.hex_of(sha256.sha256_of(spelled(picture)))
  }

  var hash = sha256.Sha256.new(), line = List<u8>()
  hash.add("{picture.width} {picture.height()}\n")
  for y, row in picture.rows {
    spec done = header(picture) + spelled_rows(picture.rows[..y])

    invariant if done.size < 1 << 60 { hash.has_input(done) }

    line.clear()
    for x, color in row {
      invariant line == spelled_row(row[..x])

      line.put_le32(color)
    }

    hash.add(line)
  }

  codec.hex(hash.digest())
}

// Stands for the size, and the pixels that aren't ignored.
pub fn Shot.appearance(self) -> Digest {
  claim if spelled(@visible()).size < 1 << 60 {
    result == codec.hex_of(sha256.sha256_of(spelled(@visible())))
  }

  appearance_of(@visible())
}

// All that screens have to share to be in one group. Without an approved image of the same size,
// every pixel counts as changed, even one that's ignored.
type Change = pixels(List<Spot>) | resized(before: Digest, after: Digest) | added(Digest)

Change is Bytes

// Different changes are never hashed from the same bytes.
claim every one: Change, other: Change {
  if bytes.encode(one) == bytes.encode(other) {
    bytes.try_decode<Change>(bytes.encode(one)) == one and one == other
  }
}

fn Change.key(self) -> Digest {
  claim result == digest.of(bytes.encode(self))

  digest.of(bytes.encode(self))
}

pub type Kind = pixels(count: Size) | resized(old_width: Size, old_height: Size) | added

// `change` is the same for two screens just if their changed pixels are.
// Those that differ but are ignored only count toward `ignored`.
pub data Difference { change: Digest, kind: Kind, area: Area, ignored: Size = 0 }

fn ignored_changes(before: Shot, after: Shot) -> Size {
  masked = after.masked else return 0
  var count = 0
  for y, row in masked.rows {
    for x, color in row {
      if color == region.blank and before.image.rows[y][x] != after.image.rows[y][x] { count += 1 }
    }
  }

  count
}

// Returns none if the two look the same.
pub fn compare(approved: read Shot?, incoming: Shot) -> Difference? {
  claim (result is none)
    == (approved is some(base)
      and base.image.has_size_of(incoming.image)
      and every y in 0..base.image.height() {
        every x in 0..base.image.width {
          base.visible().rows[y][x] == incoming.visible().rows[y][x]
        }
      })

  // Between images of one size, the change is named after the patch's spots and nothing else.
  claim if approved is some(base)
      and base.image.has_size_of(incoming.image)
      and patch.between(base.visible(), incoming.visible()) is some(found) {
    result?.change == Change.pixels(found.spots).key()
  }

  // A new screen's is named after its whole image, and a resized one's after both of its own.
  claim if approved is none {
    result?.change == Change.added(appearance_of(incoming.image)).key()
  }

  claim if approved is some(base)
      and (base.image.width != incoming.image.width
        or base.image.rows.size != incoming.image.rows.size) {
    result?.change == Change.resized(appearance_of(base.image), appearance_of(incoming.image)).key()
  }

  whole = Area { left: 0, top: 0, width: incoming.image.width, height: incoming.image.height() }
  before = approved else return Difference {
    change: Change.added(appearance_of(incoming.image)).key(),
    kind: :added,
    area: whole,
  }

  if not before.image.has_size_of(incoming.image) {
    return Difference {
      change: Change.resized(appearance_of(before.image), appearance_of(incoming.image)).key(),
      kind: :resized(before.image.width, before.image.height()),
      area: whole,
    }
  }

  patch.Patch { area, spots } = try patch.between(before.visible(), incoming.visible())
  kind: Kind = :pixels(spots.size)
  Difference {
    change: Change.pixels(spots).key(),
    kind,
    area,
    ignored: ignored_changes(before, incoming),
  }
}
