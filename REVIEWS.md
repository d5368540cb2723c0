# Reviews

## 2027-01-09, at d1a3c53
All of this was on the built program, on ext4, with a relay for the slower links.

I compared about 10,000 drawn WAV and RF64 files with answers worked out in Python: fetched whole, as excerpts, and resumed from good and bad starts. I ran 1,200 excerpts beside three kinds of recorder, and others while the file was finished, turned into RF64, cut, edited, begun again or replaced. I also tried odd names and options, links and pipes at both ends, absurd receipts, 60 fetches at once, a killed client, a restarted server, a fetch into the shared folder, a 6 GB excerpt, a folder of 600,000 files, and the report at 5 MB/s, at 50 MB/s and on loopback. I didn't try long round trips or drifting clocks. I found one bug.

### Bug: a download that begins during a save can mix two versions, and succeed
**Input.** a.wav has the usual 44-byte header and 518,400,000 bytes of noise, in three 16-bit channels at 44,100 Hz. Another program saves it in place with one ordinary write, as Python's `os.pwrite` does. That takes under a tenth of a second, and changes the file's modification time. The fetch is started 10 ms after that write begins, over a link of 10 MB/s.

- **A resume.** `.a.wav.part` has the first 488,400,000 bytes. The write is of the whole file, and differs only after those bytes. Run `fetch a.wav`.
- **An excerpt.** The write replaces all the samples with other noise. Run `fetch a.wav --start 1859 --as x.wav`.

**The right answer** is one version's samples, or else an error and no finished file. Rule 3 in NOTES.md says "never a mix of two versions", and README.md says that an excerpt that's edited on the way fails. Its one exception is a write that changes none of the file's times, and this one changes them.

**The program** exits with 0, prints its usual report, and names the file. About the first megabyte that it received is the old version, and the rest is the new. The server's file never held that, since the write went from front to back. It happened in 4 of 4 resumes and 3 of 3 excerpts, and in 3 of 3 excerpts of a 1.5 GB file. On loopback, the excerpt was all old in 6 of 6. It's rare in use, since the fetch has to begin while the write is under way.

### For the owner to decide
README.md or NOTES.md allows each of these, except the third, which it leaves unclear. I saw them all, and each could hurt a user.

1. **A header that says too little shortens an excerpt, with exit 0.** A 5 GB WAV whose 32-bit size has wrapped is listed as 2,665 s of its 18,896 s, and `--end 9000` stops there. A 3 GB one whose recorder left 2 GiB as its size stops at 8,116 s of 11,338 s. While Python's `wave` records by `writeframesraw`, its header has only the first block's size, so 180 s were listed and fetched as 1 s. Only the report's first line shows it. Should there be a warning when much of the file lies past the samples? And an excerpt fails if its recording's size wraps on the way.
2. **While the sizes are unwritten, whatever follows the samples is saved as samples,** with exit 0. A cue chunk became 6 more frames, and 6 MB that a recorder had reserved became 23 s of silence.
3. **A whole fetch of a growing file succeeds if it fits between two writes,** though README.md and the ticket say that it fails. With 47 MB on loopback, 10 of 10 succeeded beside a recorder that writes once a second, and 8 of 10 at four times a second. Should a file that was written a moment ago be refused? An excerpt of a half-copied file also succeeds, though its header shows that half is missing.
4. **A recorder that trims its file as it stops fails the excerpt,** though no frame was lost. I saw that when it gave back reserved space, and when it dropped half a frame. This bears on the open question in NOTES.md.
5. **Two other writes give a wrong file, with exit 0.** An edit on the server through a memory mapping that's already been written to gave a mix of two versions. Bytes that were written over the client's unfinished file stayed in the result. Also, a fetch that starts again overwrites a backup that's a hard link to its unfinished file.
6. **The report can blame the link for a slow server.** With the server starved of its core, a fetch on loopback said "limited by sending" in 3 of 3 runs, once with packing 0.008 s and sending 0.682 s. A live excerpt's second reading is in no stage either: one took 0.76 s, and its longest stage was given as 0.38 s.

## 2027-01-09, at a3cc1d1
This looked where the review above didn't: at the choice of methods, and at the report on links that aren't even and near. It ran the built program through a relay. To learn what each method would have made of a file, I also called the project's own packers from a program that isn't committed.

I compared the chosen methods with the smallest on nearly 1,000 made-up recordings, of speech, tones, pulses, and sensors that glide or hold their readings, with 1 to 49 channels and every kind of sample. I fetched files of up to 2.4 GB and 256 channels over round trips of up to 0.6 s, links from 800 B/s to 2 GB/s, bursts, jitter, changes of speed and drifting clocks. I also tried either end paused for minutes, on one core or under valgrind, slow, full and failing disks (by strace), times from 1901 to 2400, and listing while files come and go. Every whole file that was saved was exact, and round trips cost about what README.md allows, or less. I found two bugs. Neither harms a sample.

### Bug: sensors that hold their readings can take 3 to 14 times as long on a slow link
**Input.** Both files have the usual 44-byte header. t is the time in seconds at which a reading is taken.

- **a.wav** has ten minutes of seven 24-bit channels at 48,000 Hz, in 604,800,044 bytes: the same minute ten times. Channel 1 is a 220 Hz tone of height 200,000, plus even noise of up to ±2,000. The others are sensors that are read 250 times a second, so each holds `round(2000000 * sin(c * t))` for 192 frames, with c from 10 to 15. Run `fetch a.wav` over a link of 1 MB/s.
- **b.wav** has an hour of one 16-bit channel at 32,000 Hz, in 230,400,044 bytes. It's a sensor that's read 125 times a second, so it holds `round(10000 * sin(9 * t))` for 256 frames. Run `fetch b.wav` over a link of 250 KB/s.

**The right answer** is prediction for a.wav, which makes 54,059,610 bytes of it, or 54 s. For b.wav it's runs, which make 2,657,037 bytes, or 11 s. SPEC.md says that the server chooses the method that keeps the download moving fastest, and the link is the only limit here. An estimate may be a little off, but these are off on almost every piece, and cost a distant student minutes.

**The program** sends a.wav by runs and differences, with one piece by prediction, as 177,988,997 bytes in 178 s. It sends b.wav by differences, as 36,838,756 bytes in 148 s. `--start 0` does the same, but `--start 0.005`, which leaves out just 160 frames, goes by runs and takes 11 s.

Of 936 mixes of common rates, widths and channels with held sensors or pulses, the method with the smallest estimate came to over twice the best size in 34. They include 24-bit speech with six held sensors, at every rate from 16,000 to 96,000 Hz. The worst was 18 times, for a track of 125 pulses a second. Speech and gliding sensors were always sent well.

### Bug: a nearly idle link is named as the limit, if it has bursts or jitter
**Input.** Run `fetch a.wav --channels 2,3,4,5,6,7 --as x.wav`, with the a.wav above. The link carries 125 MB/s, and hands over what it has carried every 10 ms. Or else it has a round trip of 30 ms, and delays each lot by up to 10 ms more, at random but in order.

**The right answer** is `limited by packing`. The excerpt comes as 3,315,847 bytes, which keep that link busy for 0.027 s of about half a second. Without the bursts or jitter, the download takes about as long, and 20 of 20 runs name packing. Rule 6 says that the stage that's named really took longest. README.md lets a link with time to spare be timed roughly, but says that "wherever sending is named as the limit, its time is still within a fifth".

**The program** said `limited by sending` in 20 of 20 runs, with 0.35 to 0.52 s of sending, which is 13 to 19 times too much. A bursty link of ten times the speed gave the same times and the same report, so a faster link wouldn't help the user. A whole fetch does it too: 2.4 GB that came as about 82 MB, with those bursts, was given 2.1 s of sending for the link's 0.7 s. Sending was named in 6 of 6 runs, where an even link gives unpacking.

It can also slow a download. Ten minutes of 256 16-bit channels of faint noise, at 1,000 Hz, take about 1.1 s over that round trip. With the jitter, 9 of 10 runs took 2.7 to 4.4 s. They were packed more tightly, and waited for that while the link sat idle.

### For the owner to decide
README.md allows the first two. I saw all three.

1. **A server that stalls is charged to the link.** One that was paused for 8 s, on a link that needed 1.9 s, gave 9.9 s of sending and 0.01 s of packing in 3 of 3 runs. On loopback it was charged to packing.
2. **A delay that grows once is charged for the rest of the download.** With a slow disk on the server, 50 ms more delay after the first second turned 2.3 s of sending into 44 s, of 45 s. Drifting clocks did less: 100 parts in a million gave 19 s of sending for the link's 2.3 s, in a download of 322 s. Packing was still rightly named in both.
3. **Nothing can be fetched into a folder that has no file locks,** as on some network disks. With `flock` made to fail, the fetch said "the disk or system doesn't support that", exited with 1, and left an empty unfinished file. Should it go on without the lock?
