#!/usr/bin/env python3
# Has the built watcher clear screenshots while newer ones arrive, and kills it now and then.
import glob, os, random, subprocess, time

screens = [f"{n:02}.ppm" for n in range(40)]


def deliver(path, grey):
    with open("w/new", "w") as file:
        file.write(f"P3 1 1 255 {grey} {grey} {grey}\n")
    os.rename("w/new", path)


def grey_of(path):
    return int(open(path).read().split()[-1])


def wait_for(is_done):
    deadline = time.time() + 30
    while not is_done():
        assert time.time() < deadline
        time.sleep(0.0002)


def run_once():
    subprocess.run([os.environ["PROGRAM"], "w", "--once", "--clear"], check=True)


run_once()
for turn in range(10):
    accepted, newer = 2 * turn, 2 * turn + 1
    for screen in screens:
        deliver(f"w/incoming/{screen}", accepted)
    run_once()
    [summary] = glob.glob("w/review/*")
    os.rename(summary, f"w/accepted/{turn}")

    watcher = subprocess.Popen([os.environ["PROGRAM"], "w", "--clear"])
    try:
        # Every other screenshot is replaced just as its turn comes.
        pairs = random.randint(1, 19) if turn % 2 else 20
        replaced = screens[1::2][:pairs]
        for before, screen in zip(screens[::2], replaced):
            wait_for(lambda: not os.path.exists(f"w/incoming/{before}"))
            time.sleep(random.random() / 1000)
            deliver(f"w/incoming/{screen}", newer)
        if pairs == 20:
            wait_for(lambda: os.path.exists(f"w/done/{turn}"))
    finally:
        watcher.kill()
        watcher.wait()

    run_once()
    assert sorted(os.listdir("w/incoming")) == replaced
    assert all(grey_of(f"w/incoming/{screen}") == newer for screen in replaced)
    assert all(grey_of(f"w/approved/{screen}") == accepted for screen in screens)
    assert open("w/status.txt").read().startswith(f"{pairs} changed in 1 group, 0 as approved")
    assert not os.listdir("w/.shotwatch/clearing")
