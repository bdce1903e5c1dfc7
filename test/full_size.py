#!/usr/bin/env python3
# Runs the built program on phone-sized screenshots, and then on a great many small ones.
import glob, os, subprocess, time


def screen(width, height, button_left, button_color, paper=b"\xff\xff\xff"):
    header = b"\x0a\x7d\x3b" * width
    plain = paper * width
    button = paper * button_left + button_color * 300 + paper * (width - button_left - 300)
    rows = [header if y < 200 else button if 1000 <= y < 1090 else plain for y in range(height)]
    return b"P6 %d %d 255\n" % (width, height) + b"".join(rows)


def put(path, contents):
    os.makedirs(os.path.dirname(path), exist_ok=True)
    with open(path, "wb") as file:
        file.write(contents)


def run(folder, expected, *options):
    started = time.time()
    subprocess.run([os.environ["PROGRAM"], folder, "--once", *options], check=True)
    first_line = open(f"{folder}/status.txt").readline()
    print(f"{time.time() - started:.1f} s: {first_line}", end="")
    assert first_line.startswith(expected)


def accept_all(folder):
    for summary in glob.glob(f"{folder}/review/*"):
        os.rename(summary, summary.replace("review", "accepted"))


blue, orange = b"\x22\x55\xcc", b"\xee\x88\x00"
for width, height in [(720, 1280), (1080, 2400), (1440, 3200)]:
    for language, left in [("en", 40), ("ur", width - 340)]:
        for n in range(3):
            name = f"{language}/{width}x{height}/{n}.ppm"
            put(f"large/approved/{name}", screen(width, height, left, blue))
            put(f"large/incoming/{name}", screen(width, height, left, orange if n else blue))
put("large/approved/dark.ppm", screen(1440, 3200, 40, blue))
put("large/incoming/dark.ppm", screen(1440, 3200, 40, blue, paper=bytes(3)))
run("large", "13 changed in 2 groups, 6 as approved")
accept_all("large")
run("large", "0 changed in 0 groups, 19 as approved")

# Every screenshot has another time on its clock, which is on the right in Urdu.
put("clocks/ignore.txt", b"40 0 160 60 en/*\n-200 0 160 60 ur/*\n")
for test_run in range(2):
    for n, (width, height) in enumerate([(720, 1280), (1080, 2400), (1440, 3200)]):
        for language, left in [("en", 40), ("ur", width - 200)]:
            shot = bytearray(screen(width, height, 40, orange))
            at = len(shot) - 3 * width * height + 3 * left
            shot[at : at + 480] = bytes([3 * test_run + n]) * 480
            put(f"clocks/approved/{language}/{n}.ppm", screen(width, height, 40, blue))
            put(f"clocks/incoming/{language}/{n}.ppm", shot)
    run("clocks", "6 changed in 1 group, 0 as approved")
[summary] = glob.glob("clocks/review/*")
assert open(summary).read().count("  ignored  160 changed pixels\n") == 6
assert not os.listdir("clocks/outdated") and len(os.listdir("clocks/images")) == 6

# Those aren't the files that the summary describes, so only one that's delivered again is cleared.
described = open(summary).read().split("  with     ")[1].split()[0]
put("clocks/incoming/en/0.ppm", open(f"clocks/{described}", "rb").read())
accept_all("clocks")
run("clocks", "0 changed in 0 groups, 5 as approved", "--clear")
assert not os.path.exists("clocks/incoming/en/0.ppm")

for n in range(2000):
    put(f"many/approved/{n}.ppm", b"P3 1 1 255 0 0 0\n")
    put(f"many/incoming/{n}.ppm", b"P3 1 1 255 1 1 %d\n" % (n % 20))
run("many", "2000 changed in 20 groups")
accept_all("many")
run("many", "0 changed in 0 groups, 2000 as approved")
