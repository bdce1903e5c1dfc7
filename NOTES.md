# Notes

## Open questions about the spec
None.

## Rules that must always hold
1. Accepting a summary approves the exact images that it described, and nothing else, whatever has arrived since, even in the middle of a batch of comparisons.
2. Screens share a group only if their changed pixels match exactly, and screens with the same patch do share one, wherever it is.
3. No change goes unseen, however busy the folder is: a finished screenshot that differs from its approved image outside its regions is in a group, or is listed as unstable.
4. A comparison with an approved image that has been replaced is redone, and accepting it never overwrites the replacement.
5. A half-written image is never compared or approved.
6. A screen that keeps alternating between two appearances is listed as unstable, and is in no group.
7. A crash or a power cut never loses an acceptance, and never leaves half an approved image.
8. No link in incoming/, and nothing that's passed over in accepted/, goes unmentioned unless it's hidden or still being written.
9. A restart alone never changes which summaries are in review/, with two exceptions.
   - A restart goes by another user's file alone, since Linux won't say whether it's open, and no watch has seen its writes. Such a screenshot keeps its group only while it isn't a whole image, for five minutes after its time. A file that's still open but looks whole is used, and ignore.txt is read as it is.
   - A screen whose approved image is open for writing leaves its group at its next look, since the image is taken to be on its way out (rule 4). A restart brings that look forward by up to a minute.
10. The program never changes or removes a file in approved/, except as part of an approval.
11. No region ever hides a change to a pixel outside it, or on a screen that it doesn't match.
12. Ignored pixels never decide a screen's patch, or whether it's unstable.
13. No comparison outlasts the regions that it used.
14. Without `--clear`, the program never changes or removes a file in incoming/.
15. `--clear` never changes what an acceptance approves.
16. Nothing expires before its time, or while a summary in review/ or a waiting acceptance needs it.

## Other rules
- If an approved image is replaced after a summary was written, accepting the summary skips that screen, since the reviewer never saw that comparison. The group's other screens are approved.
- A screen's changed patch is all of its changed pixels outside its regions together, even if it changed in two places. So a screen is in one group at most.
- Changed pixels match only if both their old and their new colors do. Unchanged pixels between them don't matter.
- A screen keeps alternating once it has had four appearances in turn, A B A B. A change that's undone once isn't unstable.
- Images are PPM files, binary (P6) or plain (P3), with 255 levels a color, of up to 256 MiB. A larger file is listed in status.txt.
- Linux won't say whether another user's file is open, unless the watcher runs as root. So it counts as open from a write that the watcher has been told of until its close or a rename, and for five minutes at most, since setting its time looks like a write with no close. A file that's cut short is always refused. But one that's filled in at its full size can be compared half done, against rule 5, and is then compared again at its close. And `--clear` can remove one that has just the accepted bytes so far, so that its later writes go unseen, against rule 3.
- A watcher that isn't root can't tell that another user has opened an approved image without writing to it yet. An acceptance can then replace it, and what's written afterward is lost, against rule 4. Writing under a hidden name and renaming is safe.
- The folder has to be on a local disk. On one that can't swap two files, such as NFS, rule 4 has two gaps. A replacement that comes in the instant between an approval's check and its rename is lost. And if the watcher is killed just as it approves a new screen, and someone removes that image before it restarts, the image comes back.
- A screen with no approved image is new. New screens share a group only if they look the same, and resized ones only if both their old and their new images do. That goes by all the pixels of the images in the summary, ignored or not.
- An approved image with no screenshot is left alone, and isn't reported.
- Files that don't end in .ppm, and paths with a name that begins with a dot, are ignored. But each link below incoming/ that isn't hidden has one line under "Can't be compared", whatever it's named and wherever it leads. No link is followed, and one in place of an approved image is listed there too. These lines change neither the counts nor the exit code.
- White space or a comment has to follow P3 or P6, or the file isn't a PPM image. A P3 file has to have a space or a newline after its last number, or it counts as cut short.
- A file is finished when it has all its pixels and nobody has it open for writing. While a screenshot is open for writing, its screen stays in its group and is counted as before, across a stop, a kill or `--once` too. It leaves if its approved image is replaced or removed, or its regions change, even while nothing is running. A release before this rule saved no comparisons, so the first run after an upgrade can't keep a screen that's open then.
- A summary's text never changes, and its name comes from that text. It can be renamed or copied. One that's taken out of review/ without being accepted comes back, since there's no way to reject a change but to fix the app. One that's waiting in accepted/, under any name, doesn't. Its group is still counted, and status.txt lists it under "Waiting to be approved".
- "Exact" means the file's bytes. So an approved image that's saved again with the same pixels and another header counts as replaced.
- A folder, a link, an empty file or anything else in accepted/ that isn't a regular file stays there, approves nothing and holds up nothing. status.txt ends with those under "Not accepted", in order of name, apart from hidden ones and an empty file that's open for writing. They change neither the counts nor the exit code.
- If two summaries of one screen are accepted, the first wins. Those that wait together go in order of name.
- A screen whose approved image is open for writing, or can't be read, is skipped by an acceptance, and approvals.log says why.
- An acceptance approves each screen once. If someone undoes that before the acceptance is over, it stays undone, even after a restart.
- If an approved image is replaced twice while an approval of it is under way or interrupted, the other replacement is kept beside it as displaced-NUMBER, and approvals.log names it. The later one stays in place, unless a crash or a failure has hidden which that was.
- A group's preview is drawn from the first screen that had its change, so the pixels around the patch may be another screen's. That of a resized screen has only the new image if the two side by side would be over nine tenths background.
- An unstable screen is listed even while it looks as approved or can't be compared, but not while it has no screenshot. It goes back into review when a third appearance arrives, or five screenshots in a row look the same, and is unstable again if it then switches back. A summary from before it became unstable can still be accepted.
- A screenshot that looks like the last counts as another if it's a new file or has a new time, so `touch` counts. One that's overwritten before the watcher reads it doesn't count toward alternation. A kill or a power cut forgets the arrivals since the last report.
- Reports follow a change by half a second. After summaries are written, the next report also waits 10 ms for each screen in them. Acceptances don't wait for that. Nor do they wait for a batch of comparisons, under `--once` too, but just for the screen that's being compared, or 20 ms of small ones, or a report that's being written. The next report does wait for its batch.
- Changes that Linux doesn't announce, such as a write through a hard link elsewhere, are found within a minute, even if the file keeps its size and time. So is the removal of a current summary's image or preview, which is then made again. If the system runs out of watches while the watcher runs, it looks for changes every 5 seconds.
- A screen is only read again if one of its files has been touched, its regions have changed or its last look failed, however much else is being written. A change of mode, owner or links counts as a touch. On a disk that only keeps whole seconds, a file that was read within two seconds of a change is read once more. FAT doesn't record such touches, so there a change that keeps the size and the time is missed if Linux drops its events.
- On a full or failing disk the watcher logs the failure, does the rest of its work and tries again every 5 seconds. A screen whose files fail leaves its group meanwhile, and is listed in status.txt. `--once` does the rest too, and exits with 1.
- Each screen has one line in approvals.log for each acceptance, however many tries or runs that takes. A kill or a power cut may repeat a line, but never loses one. Once the lines are written nothing more is approved or cleared, and the summary only has to be moved.
- If an acceptance fails on a full or failing disk, its other screens are approved, and status.txt names the file, or the folder that the summary can't be moved to, such as done/. Until that's mended, replaced or removed, later acceptances wait and nothing expires.
- The watcher and `--once` both exit with 1 if another watcher has the folder, or a file in .shotwatch/ is damaged. The watcher also does if it can't start watching, or if its folder, or one above it, is moved or removed.
- What's past its time is removed even while nothing can be written. A file that goes out of use meanwhile may expire late, since its time begins again at a restart until it can be saved.
- Nothing expires while any summary waits in accepted/, even one that's still being written. Nor do the files of a summary that's in review/, even if it was renamed there or can't be moved to outdated/.
- Only files that are named just as the watcher names its own are moved to outdated/ or expire.
- done/, refused/ and approvals.log are never cleared out. A summary whose name is taken there gets a number in front, as in 2-ok.txt.
- In ignore.txt, one or more spaces separate the fields, and a tab doesn't. A number has no plus sign, its leading zeros count among its nine digits, and -0 is 0. A pattern's case matters. A byte order mark is skipped, and bytes that aren't UTF-8 match the same bytes in a name.
- A screen's regions change only if its set of rectangles, as written, does. Their order, repeats and patterns don't matter, but a rectangle that's off the image or inside another does. Its alternation is then forgotten even if it has no screenshot.
- A line of ignore.txt matches a screenshot even if that's unstable, is being written or can't be compared. An approved image alone isn't one.
- An ignore.txt that goes missing, or is left with only comments or nothing, counts once it has been so for half a second. A run that starts then waits for that. One of over 256 MiB can't be read. If the disk fails on it, that's a failure like any other, so `--once` exits with 1.
- The count in an `ignored` line has commas from 1,000 on, as that in a summary's first line does.
- A screen that's wholly ignored is listed as that even if its two images are the same.
- A newer screenshot only leaves a summary as it is if the last report had its screen in review. So a screen that was reported as gone, unstable or unusable comes back with its current screenshot. A copy in images/ that's damaged counts as lost. A lost preview is drawn again from the copy.
- `--clear` only removes a screenshot while both it and its approved image are the exact file that was accepted, and neither is open for writing (rules 3 and 4). Otherwise there's nothing to clear. If the program may not read one of them, it "couldn't be cleared".
- A newer screenshot that differs from the accepted one only in its regions stays under `--clear`, since there's no copy of it. It counts as approved.
- Screenshots are cleared once all of a summary's approvals are over, so an acceptance that's held up by one of those clears nothing yet, and the run that logs it has to have `--clear`. One that's held up only by done/ or approvals.log may have cleared its screenshots already. It clears each screen once, and the log says so even after a restart. A screenshot that couldn't be cleared isn't tried again once the log has said so.
- A screenshot that's cleared before it was compared still counts toward alternation (rule 6).
- A screenshot is moved to .shotwatch/clearing/ for a last check, and a newer one that was caught is put back, unless yet another has taken its name. After a crash the next run does that, even without `--clear`, which only adds a file to incoming/. If it can't be put back, that's a failure like any other, so `--once` exits with 1 (rule 3).
