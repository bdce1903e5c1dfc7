# Notes

## Open questions about the spec
None.

## Rules that must always hold
1. Accepting a summary approves the exact images that it described, and nothing else, whatever has arrived since, even in the middle of a batch of comparisons.
2. Screens share a group only if their changed pixels match exactly, and screens with the same patch do share one, wherever it is.
3. No change goes unseen, however busy the folder is: a finished screenshot that differs from its approved image outside its regions is in a group, or is listed as unstable.
4. A comparison with an approved image that has been replaced is redone, and accepting it never overwrites the replacement.
5. A half-written image is never compared or approved.
6. A screen that keeps alternating between two appearances is listed as unstable, and is in no group.
7. A crash or a power cut never loses an acceptance, and never leaves half an approved image.
8. No link in incoming/, and nothing that's passed over in accepted/, goes unmentioned unless it's hidden or still being written.
9. A restart alone never changes which summaries are in review/, with two exceptions.
   - A restart goes by another user's file alone, since Linux won't say whether it's open, and no watch has seen its writes. Such a screenshot keeps its group only while it isn't a whole image, for five minutes after its time. A file that's still open but looks whole is used, and ignore.txt is read as it is.
   - A screen whose approved image is open for writing leaves its group at its next look, since the image is taken to be on its way out (rule 4). A restart brings that look forward by up to a minute.
10. The program never changes or removes a file in approved/, except as part of an approval.
11. No region ever hides a change to a pixel outside it, or on a screen that it doesn't match.
12. Ignored pixels never decide a screen's patch, or whether it's unstable.
13. No comparison outlasts the regions that it used.
14. Without `--clear`, the program never changes or removes a file in incoming/.
15. `--clear` never changes what an acceptance approves.
16. Nothing expires before its time, or while a summary in review/ or a waiting acceptance needs it.

## Other rules

### Comparing
- **Images.** White space or a comment has to follow P3 or P6, and a P3 file counts as cut short unless white space or a comment follows its last number.
- **Other files.** Files that don't end in .ppm, and paths with a name that begins with a dot, are ignored. No link is followed. Each one below incoming/ that isn't hidden, or in place of an approved image, has one line under "Can't be compared", which changes neither the counts nor the exit code.
- **Open screenshots.** While a screenshot is open for writing, its screen stays in its group and is counted as before, across restarts too. It leaves if its approved image is replaced or removed, or its regions change, even while nothing is running.
- **Another user's files** are an exception to rules 3, 4 and 5, as README.md's limits describe. Such a file counts as open from a write that the watcher has been told of until its close or a rename, and for five minutes at most, since setting its time looks like a write with no close. One that's cut short is always refused, and one that was compared half done is compared again at its close.
- **Patches.** A screen's patch is all of its changed pixels outside its regions together, so it's in one group at most. Unchanged pixels between them don't matter. A screen with no approved image is new.
- **Previews.** A preview is drawn from the first screen that had its change. That of a resized screen has only the new image if the two side by side would be over nine tenths background.
- **Unstable screens.** One is listed even while it looks as approved or can't be compared, but not while it has no screenshot. After five screenshots alike, it's unstable again as soon as it switches back. A summary from before it became unstable can still be accepted.
- **Arrivals.** A screenshot that looks like the last counts as another if it's a new file or has a new time, so `touch` counts. One that's cleared before it was compared counts too, but not one that's overwritten before it's read. A kill or a power cut forgets the arrivals since the last report.

### Regions
- **Lines of ignore.txt.** One or more spaces separate the fields, and a tab doesn't. A number has no plus sign, its leading zeros count among its nine digits, and -0 is 0. A pattern's case matters. A byte order mark is skipped, and bytes that aren't UTF-8 match the same bytes in a name. A line matches a screenshot even if that's unstable, is being written or can't be compared, but not an approved image alone.
- **Edits.** A screen's regions change only if its set of rectangles, as written, does. Their order, repeats and patterns don't matter, but a rectangle that's off the image or inside another does. Its alternation is then forgotten even if it has no screenshot. An ignore.txt that goes missing, or is left with only comments or nothing, counts once it has been so for half a second, and a run that starts then waits for that.
- **Reports.** The count in an `ignored` line has commas from 1,000 on. A screen that's wholly ignored is listed as that even if its two images are the same.
- **Newer screenshots.** One only leaves a summary as it is if the last report had its screen in review, and not as gone, unstable or unusable. A copy in images/ that's damaged counts as lost. A lost preview is drawn again from the copy.

### Accepting
- **Summaries.** A summary's text never changes, and its name comes from that text. It can be renamed or copied. One that's taken out of review/ comes back, unless it's waiting in accepted/ under any name. Its group is then still counted, and is listed under "Waiting to be approved".
- **Order.** If two summaries of one screen are accepted, the first wins. Those that wait together go in order of name. A summary whose name is taken in done/ or refused/ gets a number in front, as in 2-ok.txt.
- **What's passed over.** An empty file, or anything in accepted/ that isn't a regular file, stays there, approves nothing and holds up nothing. status.txt ends with those of rule 8 under "Not accepted", in order of name. They change neither the counts nor the exit code.
- **Skipped screens.** An acceptance skips a screen whose approved image was replaced after the summary was written, is open for writing or can't be read. approvals.log says why, and the other screens are approved. "Exact" means the file's bytes, so the same pixels under another header count as a replacement.
- **Replacements during an acceptance.** Each screen is approved once, so an approval that someone undoes stays undone, even after a restart. If an image is replaced twice while its approval is under way or interrupted, the later one stays in place, unless a crash or a failure has hidden which that was. The other is kept beside it as displaced-NUMBER, and approvals.log names it.
- **The log.** Each screen has one line in approvals.log for each acceptance, however many tries or runs that takes. A kill or a power cut may repeat a line, but never loses one. Once the lines are written, nothing more is approved or cleared.

### Clearing
- **What's cleared.** There's nothing to clear while the approved image is open for writing. If the program may not read it or the screenshot, that "couldn't be cleared". A newer screenshot that stays, and differs only in its regions, counts as approved.
- **When.** Screenshots are cleared once all of a summary's approvals are over, by a run that has `--clear`. So an acceptance that's held up by an approval has cleared nothing, but one that's held up only by done/ or approvals.log may have. It clears each screen once, and the log says so even after a restart.
- **Putting back.** A newer screenshot that was caught in .shotwatch/clearing/ is put back, unless yet another has taken its name. After a crash the next run does that, even without `--clear`.

### Time and failures
- **Delays.** Reports follow a change by half a second, and wait for the batch of comparisons that's under way. After summaries are written, the next report also waits 10 ms for each screen in them. An acceptance only waits for the screen that's being compared, or 20 ms of small ones, or a report that's being written, under `--once` too.
- **Unannounced changes,** such as a write through a hard link elsewhere, are found within a minute, even if the file keeps its size and time. On FAT, one that keeps both is missed unless its event arrives. A current summary's image or preview that's removed is made again within a minute. If the system runs out of watches while the watcher runs, it looks for changes every 5 seconds.
- **Reading again.** A screen is only read again if one of its files has been touched, its regions have changed or its last look failed. A change of mode, owner or links counts as a touch. On a disk that only keeps whole seconds, a file that was read within two seconds of a change is read once more.
- **A full or failing disk.** The watcher logs the failure, does the rest of its work and tries again every 5 seconds. `--once` does the rest too, and exits with 1. That includes a failure on ignore.txt, or in putting a screenshot back. A screen whose files fail leaves its group meanwhile, and is listed in status.txt.
- **Held-up acceptances.** If such a failure stops an acceptance, its other screens are approved, and status.txt names the file, or the folder that the summary can't be moved to. Until that's mended, replaced or removed, later acceptances wait.
- **Expiry.** Nothing expires while an acceptance is held up, or any summary waits in accepted/, even a half-written one. Nor do the files of a summary in review/, even if it was renamed there or can't be moved to outdated/. Otherwise what's past its time is removed even while nothing can be written, though a file that goes out of use meanwhile has its time begin again at a restart. Only files that are named just as the watcher names its own are moved to outdated/ or expire, and done/, refused/ and approvals.log are never cleared out.
- **Exiting.** The watcher and `--once` both exit with 1 if another watcher has the folder, or a file in .shotwatch/ is damaged. The watcher also does if it can't start watching, or if its folder, or one above it, is moved or removed.
