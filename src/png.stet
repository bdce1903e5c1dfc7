// Writes PNG files, which any viewer opens. Screens are mostly flat color, so it's enough to
// subtract each pixel's left neighbor, and compress the runs that this leaves (RFC 1950 and 1951).
import crc
import cursor/low_bits
import ./image { Image }

const shortest_run = 3
const longest_run = 258
const end_of_block = 256

// DEFLATE's fixed Huffman code for a symbol, and its length in bits.
table fixed_code(symbol: Int) -> (Int, Int) {
  0..=143   => (0x30 + symbol, 8)
  144..=255 => (0x190 + symbol - 144, 9)
  256..=279 => (symbol - 256, 7)
  else      => (0xc0 + symbol - 280, 8)
}

fn put_symbol(edit bits: low_bits.Writer, symbol: Int) {
  (code, length) = fixed_code(symbol)
  bits.put(u16(code).reverse_bits() >> (16 - length), length)
}

// Repeats the last byte.
fn put_run(edit bits: low_bits.Writer, length: Int) {
  if length == longest_run {
    put_symbol(edit bits, 285)
  } else {
    excess = length - shortest_run
    extra_bits = max(excess.bit_width() - 3, 0)
    put_symbol(edit bits, 257 + 4 * extra_bits + (excess >> extra_bits))
    bits.put(excess % (1 << extra_bits), extra_bits)
  }

  bits.put(0, 5)  // This is the code for a distance of 1.
}

fn adler32(data: [u8]) -> u32 {
  var low = 1, high = 0
  for byte in data {
    low = (low + byte) % 65521
    high = (high + low) % 65521
  }

  u32((high << 16) | low)
}

fn zlib(data: [u8]) -> List<u8> {
  var bits = low_bits.Writer.append_to([0x78, 0x01]), at = 0
  bits.put(0b011, 3)  // There's one block, which uses the fixed codes.
  while at < data.size {
    var run = 0
    while at > 0 and run < longest_run and data.get(at + run) == data[at - 1] { run += 1 }
    if run >= shortest_run {
      put_run(edit bits, run)
      at += run
    } else {
      put_symbol(edit bits, data[at])
      at += 1
    }
  }

  put_symbol(edit bits, end_of_block)
  concat([bits.finish(), adler32(data).be_bytes()])
}

fn scanlines(picture: Image) -> List<u8> {
  var lines = List<u8>()
  for row in picture.rows {
    lines.push(1)  // This is the Sub filter.
    var left = u32(0).be_bytes()
    for color in row {
      channels = color.be_bytes()
      for channel in 1..4 { lines.push(channels[channel] -% left[channel]) }
      left = channels
    }
  }

  lines
}

fn chunk(name: Str, data: [u8]) -> List<u8> {
  checksum = crc.crc32(crc.crc32(0, name), data)
  concat([u32(data.size).be_bytes(), name, data, checksum.be_bytes()])
}

pub fn encode(picture: Image) -> List<u8> {
  eight_bit_rgb: [u8; 5] = [8, 2, 0, 0, 0]
  header = concat([u32(picture.width).be_bytes(), u32(picture.height()).be_bytes(), eight_bit_rgb])
  signature: [u8; 8] = [0x89, 'P', 'N', 'G', '\r', '\n', 0x1a, '\n']
  concat([
    signature,
    chunk("IHDR", header),
    chunk("IDAT", zlib(scanlines(picture))),
    chunk("IEND", []),
  ])
}

expect adler32("Wikipedia") == 0x11e60398
