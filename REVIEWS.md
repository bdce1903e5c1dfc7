# Reviews
Two of these bugs are still open: the first review's 3 and the second's 5. The first's 4 and the second's 2 are now rules in NOTES.md, as is the answer about `--clear` and clocks. The other bugs are mended.

## 2027-01-08, at a2d2668
Four small bugs. None of them loses an image or approves a wrong one. [9 0 0 0] is a 4x1 image of greys, as in TICKET.md, and each approved image is [0 0 0 0].

### What was tried
All of it was on the built program, with real files on ext4. Where permissions matter, it ran as root with no capabilities.
- Urdu, non-UTF-8 and 255-byte names, odd PPM headers, odd ignore.txt files, times from 1901 to 2446, and expiry.
- Moving, swapping, closing and removing folders under the watcher, reaching it through a link, and a second watcher.
- A kill, an I/O error or a full disk at some 940 system calls of a run that accepts with `--clear` (2,823 runs), and the ticket's read-only folder.
- Twelve writers, a reviewer and kills all at once for 90 s, with `--clear`. None of 1,240 screenshots was lost.
- 3,000 groups with 3,000 regions (11 s), accepting and clearing 20,000 screens (37 s), and a 9459x9459 screen (9 s, 3.4 GB).
- Not tried: NFS, incoming/ on a mount of its own, and a real power cut.

### Bugs
**1. A change through a hard link goes unseen if the file keeps its size and time.**
- Input: incoming/a.ppm is a hard link to x.ppm, outside the folder, which is [0 0 0 0] and dated 1970. With the watcher running, `cp -p new.ppm x.ppm`, where new.ppm is [9 0 0 0] and has the same date, as from a build that gives all its files one time.
- Right: a.ppm is in review within a minute. NOTES.md says so of "a write through a hard link elsewhere", and rule 3 says that no change goes unseen.
- Seen: after 130 s it was still counted "as approved", with no warning. A restart found it. The same write with a new time was found.

**2. While done/ can't be written, approvals.log gets the same acceptance again every 5 seconds.**
- Input: en/a.ppm [9 0 0 0] and ur/a.ppm [0 0 0 9] share a summary. Make done/ read-only, accept the summary, and run the watcher with `--clear`. Mend done/ after 17 s.
- Right: one line for each screen, since each was approved and cleared once. status.txt names done/, since NOTES.md says that it names the file that has to be "mended, replaced or removed".
- Seen: each screen has "approved …: cleared from incoming/" five times, at five different times. At that rate a summary of 120 screens adds two million lines a day, to a log that's never cleared out. status.txt blames `.shotwatch/accepting/group-of-2-….txt: access is denied`, though nothing is wrong with that file, and doesn't mention done/.

**3. A screen can stay unstable for good when its screenshots all have one time.**
- Input: for each of [1 0 0 0], [2 0 0 0], [1 0 0 0] and then [2 0 0 0] eleven times, remove incoming/a.ppm, write it as a new file, set its time to 1970, and run `--once`.
- Right: it's back in review at the fifth [2 0 0 0] in a row. NOTES.md says that a screenshot counts as another "if it's a new file or has a new time".
- Seen: it was still unstable after the eleventh, with no summary to accept. It depends on the disk: here each new file got the inode number of the last. In a run under the watcher where the numbers differed, it came back on time.

**4. An acceptance that's held up can have cleared its screenshots already.**
- Input: as in 2, with either done/ or approvals.log read-only.
- Right: NOTES.md says that "an acceptance that's held up clears nothing yet".
- Seen: status.txt says "Acceptances are held up", and incoming/ is empty. With approvals.log read-only, nothing there says where the screenshots went until it's mended. Both images were approved, so the owner may prefer to change the sentence.

### Known gaps, for the owner to decide
README.md or NOTES.md names each of these, and each was seen.
- **`--clear` can lose another user's screenshot.** Its writer opens it without emptying it, the summary is accepted, and the writer then saves [5 5 5 5]. The file is gone, the log says "cleared", and the change is never reported. It takes a watcher that isn't root, and a test run that overwrites in place.
- **Another user's half-filled screenshot can be approved.** One that had its full size, and was still open, got a summary from `--once`, and accepting that approved it.
- **A slow change looks like alternation.** After six runs each of A, B and A, the next B is unstable, and has no summary until its fifth run. So a feature that ships, is rolled back and ships again can't be accepted at first, however far apart those are.
- **`--clear` leaves a screen with a clock** if a test run comes between its summary and the acceptance, and the log doesn't say why. This is the open question in NOTES.md.

## 2027-01-08, a second review, at d9c39dd
Five more bugs. The first slows an ordinary test run's reviews, and the second loses a file, but only in a narrow case. The code hasn't changed, so the four above are still open. Images are written as above.

### What was tried
All of it was on the release build, with real files on ext4. "Another user's" means a file with another owner, and a watcher that's root with no capabilities. A full disk means that strace made every write fail with ENOSPC.
- 2,400 random screens with regions, against a model in Python: groups, positions, `ignored` counts, approved bytes and clearing. 64 previews were decoded and checked at each screen pixel. All agreed.
- Test runs with several workers and logs, a flood of events, and accepting while 600 screens are compared (bugs 1 and 4). Accepting 3,000 summaries at once with `--clear` took 13 s.
- A disk that stays full (bug 3), and one that can't swap files or say whether they're open.
- Folders swapped for ones with the same sizes and times, subfolders named like the watcher's own, a folder that's private at first, lost+found, pipes in place of files, `nohup`, and odd FOLDER and `--keep-for` values.
- Owners and modes of approved images, and file leases. Three things here didn't seem to be bugs. A watcher that isn't root drops group write from an image of a group that it isn't in, and says so. A program that won't give up its lease stalls a run for 45 s. And 0.7% of a tight loop's non-blocking opens for writing were refused, but none of 5,000 by `truncate`.
- Not tried: real NFS, incoming/ on a mount of its own, and a real power cut.

### Bugs
**1. While a test run with several workers goes on, the watcher compares every screen again and again.**
- Input: 600 screens of 1080x2400, each the same as its approved image, and one new screen. Start the watcher while a program appends 1,000 lines a second, in turn to incoming/worker0.log and incoming/worker1.log. Accept the summary, add one screenshot, and then change no image for a minute.
- Right: each screen is compared once. NOTES.md says that files that don't end in .ppm "are ignored", that "reports follow a change by half a second" and that "acceptances don't wait". With the same lines in one log, the acceptance took 0.1 s, the new screenshot 0.5 s, and the quiet minute 3 s of CPU.
- Seen: the acceptance took 14 s and the new screenshot 33 s. The quiet minute took 60 s of CPU and read 32 GB, and nothing was logged about it.
- It needs no logs. Four workers that each saved one such screenshot a second in 4 KB writes kept the watcher busy for all of their 90 s, and an acceptance took 24 s. With one write a file, that was 30 s of CPU and 0.1 s.

**2. An acceptance can lose another user's replacement of an approved image.**
- Input: a.ppm [9 0 0 0] is in review, under a watcher that isn't root. approved/a.ppm is another user's, who opens it for writing without emptying it. Accept the summary. The writer then saves [5 5 5 5], and closes the file.
- Right: the replacement stays. Rule 4 says that accepting "never overwrites the replacement". README.md and NOTES.md give gaps for another user's files in rules 3 and 5, but in rule 4 only for NFS.
- Seen: the log says "approved a.ppm", approved/ holds just [9 0 0 0], and the screen counts "as approved". [5 5 5 5] is nowhere, and nothing warns of it. This is the twin of the first known gap above, but needs no `--clear`, so the owner may prefer to add it to the limits.

**3. On a full disk nothing expires, though that would free it.**
- Input: run `--once --keep-for 5s` after each of five different screenshots of a.ppm, and wait 6 s. Then the disk fills, and leaves incoming/b.ppm cut short. Run the watcher or `--once`, with the same option. No acceptance is waiting.
- Right: the four outdated summaries and their images are removed, which takes no space. NOTES.md says that on a full disk the watcher "does the rest of its work", and only stops expiry for an acceptance that's held up.
- Seen: all of them were still there after two runs of `--once`, and after 65 s of the watcher. They went once there was room, or once b.ppm was removed. So a disk that images/ has filled stays full until someone steps in.

**4. An acceptance waits for a whole batch of comparisons, and its summary comes back to review/.**
- Input: n.ppm is in review, under the watcher with `--clear`. Move a folder of 600 screens of 1080x2400 into incoming/, and accept n.ppm's summary a second later.
- Right: it's approved at once, and the summary is only in done/. NOTES.md says that "acceptances don't wait", and that a summary comes back if it's taken out "without being accepted". The ticket's case 4 allows two seconds.
- Seen: it took 17 s. Just before that, the summary was written to review/ again and logged as new. It ended up in both done/ and outdated/.

**5. A summary stays in review/ after its group is gone, if it's a hard link to its copy in outdated/.**
- Input: run `--once` after each of [1 0 0 0], [2 0 0 0] and [1 0 0 0], so that review/ and outdated/ have the same summary. Make those two one file with `ln`, as a tool that merges duplicates would. Then a.ppm arrives as [0 0 0 0], and `--once` runs.
- Right: review/ is empty, since README.md says that it holds "a summary of each current group".
- Seen: the run exits with 0 and status.txt says "0 changed in 0 groups", but the summary is still in review/.

### Known gaps, for the owner to decide
NOTES.md names both of these, and both were seen.
- **A preview can show a screen that isn't in its group.** a.ppm goes from [0 50 50 0] to [9 50 50 9], and is accepted and cleared. Then b.ppm goes from [0 200 200 0] to [9 200 200 9]. Its summary of one screen points to a picture of a.ppm, and doesn't say so. A patch with pixels far apart spans most of a screen, so a reviewer could judge a change on the wrong one.
- **A screen that yields no screenshot passes for a clean run.** With approved/b.ppm there, and only b.png or nothing in incoming/, status.txt says "0 changed" and doesn't mention it. So a screen that crashes the app, or is saved in the wrong format, goes unseen.
