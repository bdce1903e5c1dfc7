// A finished screenshot file, and how it differs from another.
part shot_laws

import bytes { Bytes }
import codec
import sha256
import ./digest { Digest }
import ./image { Color, Image }
import ./patch { Area, Spot }
import ./ppm

// `id` stands for the exact bytes of `file`.
pub type Shot { pub readonly file: List<u8>, pub readonly id: Digest, pub readonly image: Image }
  claim @id == digest.of(@file)

pub fn Shot.decode(take file: List<u8>) -> Shot {
  claim if succeeds { result.file == file }

  image = ppm.decode(file)
  id = digest.of(file)
  Shot { file, id, image }
}

spec fn header(picture: Image) -> [u8] {
  signed_decimal(picture.width) + [' '] + signed_decimal(picture.rows.size) + ['\n']
}

spec fn spelled_color(color: Color) -> [u8] {
  [u8.wrap(color), u8.wrap(color >> 8), u8.wrap(color >> 16), u8.wrap(color >> 24)]
}

spec fn spelled_row(row: [Color]) -> [u8] { row.flat_map(color => spelled_color(color)) }

spec fn spelled_rows(rows: [List<Color>]) -> [u8] { rows.flat_map(row => spelled_row(row)) }

// The bytes that an appearance is the digest of.
pub spec fn spelled(picture: Image) -> [u8] { header(picture) + spelled_rows(picture.rows) }

// Stands for the pixels alone, however the file spells them.
pub fn Shot.appearance(self) -> Digest {
  claim if spelled(@image).size < 1 << 60 {
    result == codec.hex_of(sha256.sha256_of(spelled(@image)))
  }

  var hash = sha256.Sha256.new(), line = List<u8>()
  hash.add("{@image.width} {@image.height()}\n")
  for y, row in @image.rows {
    spec done = header(@image) + spelled_rows(@image.rows[..y])

    invariant if done.size < 1 << 60 { hash.has_input(done) }

    line.clear()
    for x, color in row {
      invariant line == spelled_row(row[..x])

      line.put_le32(color)
    }

    hash.add(line)
  }

  codec.hex(hash.digest())
}

// All that screens have to share to be in one group. Without an approved image of the same size,
// every pixel counts as changed.
type Change = pixels(List<Spot>) | resized(before: Digest, after: Digest) | added(Digest)

Change is Bytes

// Different changes are never hashed from the same bytes.
claim every one: Change, other: Change {
  if bytes.encode(one) == bytes.encode(other) {
    bytes.try_decode<Change>(bytes.encode(one)) == one and one == other
  }
}

fn Change.key(self) -> Digest {
  claim result == digest.of(bytes.encode(self))

  digest.of(bytes.encode(self))
}

pub type Kind = pixels(count: Size) | resized(old_width: Size, old_height: Size) | added

// `change` is the same for two screens just if their changed pixels are.
pub data Difference { change: Digest, kind: Kind, area: Area }

// Returns none if the two look the same.
pub fn compare(approved: read Shot?, incoming: Shot) -> Difference? {
  claim (result is none)
    == (approved is some(base)
      and base.image.has_size_of(incoming.image)
      and every y in 0..base.image.height() {
        every x in 0..base.image.width { base.image.rows[y][x] == incoming.image.rows[y][x] }
      })

  // Between images of one size, the change is named after the patch's spots and nothing else.
  claim if approved is some(base)
      and base.image.has_size_of(incoming.image)
      and patch.between(base.image, incoming.image) is some(found) {
    result?.change == Change.pixels(found.spots).key()
  }

  // A new screen's is named after its appearance, and a resized one's after both of its own.
  claim if approved is none { result?.change == Change.added(incoming.appearance()).key() }
  claim if approved is some(base)
      and (base.image.width != incoming.image.width
        or base.image.rows.size != incoming.image.rows.size) {
    result?.change == Change.resized(base.appearance(), incoming.appearance()).key()
  }

  whole = Area { left: 0, top: 0, width: incoming.image.width, height: incoming.image.height() }
  before = approved else return Difference {
    change: Change.added(incoming.appearance()).key(),
    kind: :added,
    area: whole,
  }

  if not before.image.has_size_of(incoming.image) {
    return Difference {
      change: Change.resized(before.appearance(), incoming.appearance()).key(),
      kind: :resized(before.image.width, before.image.height()),
      area: whole,
    }
  }

  patch.Patch { area, spots } = try patch.between(before.image, incoming.image)
  kind: Kind = :pixels(spots.size)
  Difference { change: Change.pixels(spots).key(), kind, area }
}
