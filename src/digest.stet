// Names for contents. Two things with the same SHA-256 are taken to be the same.
import codec
import sha256

// In hexadecimal, as sha256sum prints it.
pub type Digest = Text

pub fn of(contents: [u8]) -> Digest {
  claim result == codec.hex_of(sha256.sha256_of(contents))

  codec.hex(sha256.sha256(contents))
}

// Enough of a digest for a name that people type.
pub fn short(digest: Str) -> Str { digest.first_bytes(16) }

expect short(of("abc")) == "ba7816bf8f01cfea"
