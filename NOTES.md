# Notes

## Rules that must always hold
1. Every sample that I download is exactly the whole number that was recorded. If it can't be, I get an error and no finished file.
2. Any piece can be decoded without the others.
3. I end up with the file or excerpt as the server had it at one moment, and never a mix of two versions, or of two excerpts. That holds if I resume a download, or begin one during a save. A save that stands still throughout isn't a mix.
4. No piece is sent larger than its plain form.
5. Each piece goes by the method whose slowest stage (packing, sending or unpacking) is expected to be quickest, or by one that then proves to make it smaller while the link is still the slowest.
6. The stage that I'm told limited my download is the one that really took longest.
7. Nobody can read anything outside the shared folder.
8. A link that delivers in bursts isn't taken for a faster one. With up to 10 ms of bursts or jitter, one with plenty of time to spare isn't named as the limit, and a download takes at most a third longer.
9. A long round trip costs me a few round trips, however long the recording is.
10. An excerpt has exactly the samples that I asked for, in order, and nothing else, and the report's first line gives just those frames.
11. A recorder that's still running doesn't stop my excerpt, and nor does one that trims what comes after it.
12. An excerpt isn't cut short by its header without my being told, unless at most 1 MiB of the file lies past its samples, or either end is too old to warn.

## Other rules
These are the ones that SPEC.md, README.md and LIMITS.md don't give.

### Connections
- There's no limit on requests.
- A client that closes just its sending side has hung up, but is still sent a list that takes under 40 ms to read.
- With an older peer, either end falls back on the requests and methods that both know. Each older request that a client has to try costs another connection.
- A client too old to ask for times is sent only 64 pieces in each round trip. One that asks for details is sent up to 40 ms further ahead where round trips vary. Neither end needs much more memory on a distant link, even if the other stops answering.
- A download ends before its five minutes of silence are up if the system finds the connection dead, if a single read of the disk takes over 30 s, or if the server is shut down. It can then be resumed.

### Files
- Only regular files directly in the folder are shared. A name that begins with a dot, has a backslash or a control character below the space, or isn't UTF-8 is left out.
- A list shows any other control character or direction mark as �, so that name has to be typed from elsewhere. It manages a folder of 300,000 files, but not one of 600,000. In `list --long`, a growing recording's length may be a moment newer than its size.
- A WAV file whose samples don't begin in its first 256 KiB is sent as a track of bytes when it's fetched whole.
- A file that's replaced by a rename during a download arrives as it was when that download began.
- A file counts as written in the last minute if both its modification time and its change time are that recent by the server's clock, or in the future.
- `fetch` keeps an unfinished download as `.NAME.part`, by the name that it's to be saved under. Only a name's first 249 bytes are used there, so longer names that begin alike share that file. It's written in place, so a hard link to it changes too. The fetch fails if that file is moved, removed or resized while it runs.
- `fetch` refuses to use a folder that has no file locks, or to run while another fetch has the same file in the same folder.
- What a resumed download has kept is checked while the rest arrives. If it's wrong, the client connects again, and the server logs the first try as interrupted.

### The choice of method
- A download begins by assuming a link of 1 MiB/s, so its first few pieces are squeezed on any link. A link that shows no delay is believed by degrees, over about the first 2 MB received, and on a distant link over a few round trips. Only payloads of 8 KiB or more measure the link, so a file that packs smaller than that throughout stays squeezed.
- Another method is compared only if the first choice wasn't plain, and only while the link would take at least twice as long over the piece as either end. It's sent only if it's over a 16th smaller. The quick forms aren't tried on fewer than 128 frames.
- A method that has looked too slow is reconsidered after 256 pieces, and on a distant link about 16 round trips more. One that hasn't been timed is taken to be held up as much as any lighter one is. None is expected to unpack quicker than plain.

### The report
- Packing time includes reading, sampling, comparing methods and waiting for a core. Unpacking time runs while any piece that has arrived is unsaved, so it includes writing to the file and waiting for a core. Where two cores share a stage, its time is halved.
- The wait for the disk that counts as unpacking begins once the last piece is saved and the server has said `done`. It covers the syncs, the rename, and what's left of the client's check of what it kept. Before that, syncing and checking count toward no stage, apart from keeping a core busy. The server's log may name another limit, since it leaves that wait out.
- On a link with bursts or jitter, a piece can be 15 ms late without that counting as sending, unless the link has held the server up or a queue has lasted.
- If stages tie, the limit is sending, and then packing. A download that's interrupted is reported only in the server's log.
- The exit code is 2 for a bad option or a shared folder that can't be opened, and 1 for any other failure.

### Excerpts
- An excerpt is a download like any other, and all the rules above hold for it. The server reads only the recording's header and that stretch, also when it checks what was kept or reads them again.
- An excerpt of a growing recording has only whole frames, and never waits for more.
- An edit stops an excerpt only if its samples, their format or their place in the file then differ from what was read. So an edit elsewhere, or to samples that hadn't been read yet, doesn't.
- While a recording's sizes are unwritten, a recorder's last chunks pass for samples, as reserved space does. An excerpt that has either fails once they're trimmed or the sizes are written.
- A piece of an excerpt comes from at most 2 MiB of the recording. So an excerpt of under an eighth of the channels has shorter pieces.
- The warning of bytes past a recording's samples comes once, just before the report or the refusal, and is of the try that gave those. A fetch that fails in any other way has none. Other chunks count among those bytes.
- A refusal saves nothing, and leaves any unfinished file as it was. If both the stretch and a channel are wrong, the message is about the channel.
- A time or a channel may have leading zeros, and any number of digits before its point or comma. `1.` is a time, and `1,01` repeats a channel.
- An excerpt's header is the usual one of 44 bytes, even if the recording's is extensible. Floats have 46. It's extensible only if the recording's is and says that its samples don't fill their bytes, and it never gives speakers' positions.
- A recording's samples run to the end of its file if their size is 0, all ones, or more than the file has. But a size of 0 is true if the file's own size is, and another chunk follows. An RF64 file's sizes are those in its ds64 chunk, unless that says 0.
- A file isn't a recording if its rate is 0, its format doesn't come before its samples, or a chunk before them has a name that isn't printable ASCII.
