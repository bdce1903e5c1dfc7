# Reviews

## 2027-01-08, at a2d2668
Four small bugs. None of them loses an image or approves a wrong one. [9 0 0 0] is a 4x1 image of greys, as in TICKET.md, and each approved image is [0 0 0 0].

### What was tried
All of it was on the built program, with real files on ext4. Where permissions matter, it ran as root with no capabilities.
- Urdu, non-UTF-8 and 255-byte names, odd PPM headers, odd ignore.txt files, times from 1901 to 2446, and expiry.
- Moving, swapping, closing and removing folders under the watcher, reaching it through a link, and a second watcher.
- A kill, an I/O error or a full disk at some 940 system calls of a run that accepts with `--clear` (2,823 runs), and the ticket's read-only folder.
- Twelve writers, a reviewer and kills all at once for 90 s, with `--clear`. None of 1,240 screenshots was lost.
- 3,000 groups with 3,000 regions (11 s), accepting and clearing 20,000 screens (37 s), and a 9459x9459 screen (9 s, 3.4 GB).
- Not tried: NFS, incoming/ on a mount of its own, and a real power cut.

### Bugs
**1. A change through a hard link goes unseen if the file keeps its size and time.**
- Input: incoming/a.ppm is a hard link to x.ppm, outside the folder, which is [0 0 0 0] and dated 1970. With the watcher running, `cp -p new.ppm x.ppm`, where new.ppm is [9 0 0 0] and has the same date, as from a build that gives all its files one time.
- Right: a.ppm is in review within a minute. NOTES.md says so of "a write through a hard link elsewhere", and rule 3 says that no change goes unseen.
- Seen: after 130 s it was still counted "as approved", with no warning. A restart found it. The same write with a new time was found.

**2. While done/ can't be written, approvals.log gets the same acceptance again every 5 seconds.**
- Input: en/a.ppm [9 0 0 0] and ur/a.ppm [0 0 0 9] share a summary. Make done/ read-only, accept the summary, and run the watcher with `--clear`. Mend done/ after 17 s.
- Right: one line for each screen, since each was approved and cleared once. status.txt names done/, since NOTES.md says that it names the file that has to be "mended, replaced or removed".
- Seen: each screen has "approved …: cleared from incoming/" five times, at five different times. At that rate a summary of 120 screens adds two million lines a day, to a log that's never cleared out. status.txt blames `.shotwatch/accepting/group-of-2-….txt: access is denied`, though nothing is wrong with that file, and doesn't mention done/.

**3. A screen can stay unstable for good when its screenshots all have one time.**
- Input: for each of [1 0 0 0], [2 0 0 0], [1 0 0 0] and then [2 0 0 0] eleven times, remove incoming/a.ppm, write it as a new file, set its time to 1970, and run `--once`.
- Right: it's back in review at the fifth [2 0 0 0] in a row. NOTES.md says that a screenshot counts as another "if it's a new file or has a new time".
- Seen: it was still unstable after the eleventh, with no summary to accept. It depends on the disk: here each new file got the inode number of the last. In a run under the watcher where the numbers differed, it came back on time.

**4. An acceptance that's held up can have cleared its screenshots already.**
- Input: as in 2, with either done/ or approvals.log read-only.
- Right: NOTES.md says that "an acceptance that's held up clears nothing yet".
- Seen: status.txt says "Acceptances are held up", and incoming/ is empty. With approvals.log read-only, nothing there says where the screenshots went until it's mended. Both images were approved, so the owner may prefer to change the sentence.

### Known gaps, for the owner to decide
README.md or NOTES.md names each of these, and each was seen.
- **`--clear` can lose another user's screenshot.** Its writer opens it without emptying it, the summary is accepted, and the writer then saves [5 5 5 5]. The file is gone, the log says "cleared", and the change is never reported. It takes a watcher that isn't root, and a test run that overwrites in place.
- **Another user's half-filled screenshot can be approved.** One that had its full size, and was still open, got a summary from `--once`, and accepting that approved it.
- **A slow change looks like alternation.** After six runs each of A, B and A, the next B is unstable, and has no summary until its fifth run. So a feature that ships, is rolled back and ships again can't be accepted at first, however far apart those are.
- **`--clear` leaves a screen with a clock** if a test run comes between its summary and the acceptance, and the log doesn't say why. This is the open question in NOTES.md.
