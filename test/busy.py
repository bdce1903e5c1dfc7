#!/usr/bin/env python3
# Runs the built watcher on phone-sized screens while a test run keeps the folder busy.
# With --full it has the ticket's 600 screens and its times, which takes some three minutes.
import contextlib, glob, os, subprocess, sys, threading, time

is_full = "--full" in sys.argv
count, quiet_time, patience = (600, 70, 2) if is_full else (40, 3, 30)
phone = b"P6 1080 2400 255\n" + bytes(1080 * 2400 * 3)


def put(path, contents):
    os.makedirs(os.path.dirname(path), exist_ok=True)
    with open(path, "wb") as file:
        file.write(contents)


def greys(*row):
    return b"P6 4 1 255\n" + bytes(grey for grey in row for _ in range(3))


def put_phones(folder, names):
    put(f"{folder}/{names[0]}", phone)
    for name in names[1:]:
        os.link(f"{folder}/{names[0]}", f"{folder}/{name}")


def set_up(top, place):
    for folder in [f"{top}/approved/run", f"{place}/run"]:
        put_phones(folder, [f"{n:03}.ppm" for n in range(count)])
    put(f"{top}/incoming/n.ppm", greys(9, 0, 0, 0))


def text_of(path):
    try:
        return open(path).read()
    except FileNotFoundError:
        return ""


def status(top):
    return text_of(f"{top}/status.txt")


def summaries(top):
    return "".join(text_of(path) for path in glob.glob(f"{top}/review/*"))


def wait_for(what, limit, is_done):
    started = time.time()
    while not is_done():
        assert time.time() - started < limit, what
        time.sleep(0.01)
    print(f"{time.time() - started:.2f} s: {what}", flush=True)


def images_read(watcher):
    return int(open(f"/proc/{watcher.pid}/io").readline().split()[1]) / len(phone)


@contextlib.contextmanager
def running(top, *options, writers=()):
    stop = threading.Event()
    threads = [threading.Thread(target=writer, args=[stop]) for writer in writers]
    for thread in threads:
        thread.start()
    log = open(f"{top}.log", "w")
    watcher = subprocess.Popen([os.environ["PROGRAM"], top, *options], stderr=log)
    try:
        yield watcher
    finally:
        watcher.kill()
        watcher.wait()
        stop.set()
        for thread in threads:
            thread.join()


def accept(top):
    [summary] = glob.glob(f"{top}/review/*")
    os.rename(summary, summary.replace("review", "accepted"))
    wait_for("accepted", patience, lambda: os.listdir(f"{top}/done"))
    assert open(f"{top}/approved/n.ppm", "rb").read() == greys(9, 0, 0, 0)


def accept_and_add(top):
    accept(top)
    put(f"{top}/incoming/m.ppm", greys(1, 2, 3, 4))
    wait_for("in review", patience, lambda: "\nm.ppm\n" in summaries(top))


# A short batch only overflows the system's queue of events if the lines come faster.
def write_logs(stop):
    logs = [open(f"logs/incoming/worker{n}.log", "ab", buffering=0) for n in range(2)]
    while not stop.wait(0.01):
        for line in range(10 if is_full else 400):
            logs[line % 2].write(b"a line\n")


set_up("logs", "logs/incoming")
with running("logs", writers=[write_logs]) as watcher:
    first_line = f"1 changed in 1 group, {count} as approved, 0 unstable"
    wait_for("compared beside logs", 300, lambda: status("logs").startswith(first_line))
    time.sleep(quiet_time)
    accept_and_add("logs")

    # Events are read too, and they come to a few images' worth.
    print(f"{images_read(watcher):.1f} images read")
    assert images_read(watcher) < 2 * count + (1 if is_full else 10)


saves = []


def worker(name):
    def save_screenshots(stop):
        due = time.time()
        while not stop.wait(max(due - time.time(), 0)):
            due = time.time() + 1
            saves.append(name)
            with open(f"workers/incoming/{name}", "wb", buffering=0) as file:
                for at in range(0, len(phone), 4096):
                    file.write(phone[at : at + 4096])

    return save_screenshots


names = [f"worker{n}.ppm" for n in range(4)]
set_up("workers", "workers/incoming")
put_phones("workers/approved", names)
with running("workers", writers=[worker(name) for name in names]) as watcher:
    wait_for("compared beside workers", 300, lambda: status("workers").startswith("1 changed"))
    time.sleep(quiet_time)
    accept_and_add("workers")

    # A save may be looked at while it's open too, which reads just the approved image.
    print(f"{images_read(watcher):.1f} images read, with {len(saves)} saves")
    assert images_read(watcher) < 2 * count + 3 * len(saves) + 10

set_up("batch", "batch/next")
with running("batch", "--clear") as watcher:
    wait_for("in review", 30, lambda: status("batch").startswith("1 changed"))
    os.rename("batch/next/run", "batch/incoming/run")
    wait_for("begun", 30, lambda: images_read(watcher) > 2)
    time.sleep(1 if is_full else 0)
    accept("batch")
    last = "0 changed in 0 groups, %d as approved, 0 unstable\n" % count
    wait_for("compared in one batch", 300, lambda: status("batch") == last)
    assert images_read(watcher) < 2 * count + 1
    assert not os.listdir("batch/review") and not os.listdir("batch/outdated")
    assert text_of("batch.log").count("1 screen: a new 4x1 image") == 1
