// Names for contents. Two things with the same SHA-256 are taken to be the same.
import codec
import sha256

// In hexadecimal, as sha256sum prints it.
pub type Digest = Text

pub fn of(contents: [u8]) -> Digest {
  claim result == codec.hex_of(sha256.sha256_of(contents))

  codec.hex(sha256.sha256(contents))
}

pub const size = 64
pub const short_size = 16

// Enough of a digest for a name that people type.
pub fn short(digest: Str) -> Str { digest.first_bytes(short_size) }

// Whether a name is this many digits of a digest, and then this extension.
pub fn is_name(name: Str, digit_count: Int, extension: Str) -> Bool {
  digits = name.strip_suffix(extension) else return false
  digits.size == digit_count and digits.bytes.all(byte => byte is '0'..='9' | 'a'..='f')
}

expect short(of("abc")) == "ba7816bf8f01cfea"
