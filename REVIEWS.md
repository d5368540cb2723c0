# Reviews

## 2027-01-09, at d1a3c53
All of this was on the built program, on ext4, with a relay for the slower links.

I compared about 10,000 drawn WAV and RF64 files with answers worked out in Python: fetched whole, as excerpts, and resumed from good and bad starts. I ran 1,200 excerpts beside three kinds of recorder, and others while the file was finished, turned into RF64, cut, edited, begun again or replaced. I also tried odd names and options, links and pipes at both ends, absurd receipts, 60 fetches at once, a killed client, a restarted server, a fetch into the shared folder, a 6 GB excerpt, a folder of 600,000 files, and the report at 5 MB/s, at 50 MB/s and on loopback. I didn't try long round trips or drifting clocks. I found one bug.

### Bug: a download that begins during a save can mix two versions, and succeed
**Input.** a.wav has the usual 44-byte header and 518,400,000 bytes of noise, in three 16-bit channels at 44,100 Hz. Another program saves it in place with one ordinary write, as Python's `os.pwrite` does. That takes under a tenth of a second, and changes the file's modification time. The fetch is started 10 ms after that write begins, over a link of 10 MB/s.

- **A resume.** `.a.wav.part` has the first 488,400,000 bytes. The write is of the whole file, and differs only after those bytes. Run `fetch a.wav`.
- **An excerpt.** The write replaces all the samples with other noise. Run `fetch a.wav --start 1859 --as x.wav`.

**The right answer** is one version's samples, or else an error and no finished file. Rule 3 in NOTES.md says "never a mix of two versions", and README.md says that an excerpt that's edited on the way fails. Its one exception is a write that changes none of the file's times, and this one changes them.

**The program** exits with 0, prints its usual report, and names the file. About the first megabyte that it received is the old version, and the rest is the new. The server's file never held that, since the write went from front to back. It happened in 4 of 4 resumes and 3 of 3 excerpts, and in 3 of 3 excerpts of a 1.5 GB file. On loopback, the excerpt was all old in 6 of 6. It's rare in use, since the fetch has to begin while the write is under way.

### For the owner to decide
README.md or NOTES.md allows each of these, except the third, which it leaves unclear. I saw them all, and each could hurt a user.

1. **A header that says too little shortens an excerpt, with exit 0.** A 5 GB WAV whose 32-bit size has wrapped is listed as 2,665 s of its 18,896 s, and `--end 9000` stops there. A 3 GB one whose recorder left 2 GiB as its size stops at 8,116 s of 11,338 s. While Python's `wave` records by `writeframesraw`, its header has only the first block's size, so 180 s were listed and fetched as 1 s. Only the report's first line shows it. Should there be a warning when much of the file lies past the samples? And an excerpt fails if its recording's size wraps on the way.
2. **While the sizes are unwritten, whatever follows the samples is saved as samples,** with exit 0. A cue chunk became 6 more frames, and 6 MB that a recorder had reserved became 23 s of silence.
3. **A whole fetch of a growing file succeeds if it fits between two writes,** though README.md and the ticket say that it fails. With 47 MB on loopback, 10 of 10 succeeded beside a recorder that writes once a second, and 8 of 10 at four times a second. Should a file that was written a moment ago be refused? An excerpt of a half-copied file also succeeds, though its header shows that half is missing.
4. **A recorder that trims its file as it stops fails the excerpt,** though no frame was lost. I saw that when it gave back reserved space, and when it dropped half a frame. This bears on the open question in NOTES.md.
5. **Two other writes give a wrong file, with exit 0.** An edit on the server through a memory mapping that's already been written to gave a mix of two versions. Bytes that were written over the client's unfinished file stayed in the result. Also, a fetch that starts again overwrites a backup that's a hard link to its unfinished file.
6. **The report can blame the link for a slow server.** With the server starved of its core, a fetch on loopback said "limited by sending" in 3 of 3 runs, once with packing 0.008 s and sending 0.682 s. A live excerpt's second reading is in no stage either: one took 0.76 s, and its longest stage was given as 0.38 s.
