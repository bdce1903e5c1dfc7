#!/usr/bin/env python3
# Reads a preview back with Python's zlib, to check the PNG writer against another implementation.
import glob, os, random, struct, subprocess, zlib

# The rows have runs of every length that DEFLATE has a code for, and then noise.
random.seed(1)
width = 700
rows = [bytes([7, n % 256, 200]) * n + random.randbytes(3 * (width - n)) for n in range(width)]
rows += [bytes(n) + random.randbytes(3 * width - n) for n in range(300)]
os.makedirs("w/incoming")
with open("w/incoming/new.ppm", "wb") as file:
    file.write(b"P6 %d %d 255\n" % (width, len(rows)) + b"".join(rows))
subprocess.run([os.environ["PROGRAM"], "w", "--once"], check=True)

[summary] = glob.glob("w/review/*")
png = open("w/" + open(summary).read().splitlines()[1].removeprefix("See "), "rb").read()
assert png[:8] == b"\x89PNG\r\n\x1a\n"
chunks, at = {}, 8
while at < len(png):
    end = at + 8 + int.from_bytes(png[at : at + 4], "big")
    assert zlib.crc32(png[at + 4 : end]) == int.from_bytes(png[end : end + 4], "big")
    chunks[png[at + 4 : at + 8]] = png[at + 8 : end]
    at = end + 4

assert list(chunks) == [b"IHDR", b"IDAT", b"IEND"]
assert struct.unpack(">IIBBBBB", chunks[b"IHDR"]) == (width, len(rows), 8, 2, 0, 0, 0)
filtered = [b"\1" + bytes((a - b) % 256 for a, b in zip(row, bytes(3) + row)) for row in rows]
assert zlib.decompress(chunks[b"IDAT"]) == b"".join(filtered)
