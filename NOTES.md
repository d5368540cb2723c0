# Notes

## Open questions about the spec
1. **Is a half-saved file a mix?** If a save stands still through both of the server's readings, the download is what the file held at that moment, and succeeds. The alternative is to wait until the file has gone a minute without a write, which a running recorder would never allow.

## Rules that must always hold
1. Every sample that I download is exactly the whole number that was recorded. If it can't be, I get an error and no finished file.
2. Any piece can be decoded without the others.
3. I end up with the file or excerpt as the server had it at one moment, and never a mix of two versions, or of two excerpts. That holds if I resume a download, or begin one during a save.
4. No piece is sent larger than its plain form.
5. Each piece goes by the method whose slowest stage (packing, sending or unpacking) is expected to be quickest, or by one that then proves to make it smaller while the link is still the slowest.
6. The stage that I'm told limited my download is the one that really took longest.
7. Nobody can read anything outside the shared folder.
8. A link that delivers in bursts isn't taken for a faster one. With up to 10 ms of bursts or jitter, one with plenty of time to spare isn't named as the limit, and a download takes at most a third longer.
9. A long round trip costs me a few round trips, however long the recording is.
10. An excerpt has exactly the samples that I asked for, in order, and nothing else.
11. A recorder that's still running doesn't stop my excerpt, and nor does one that trims what comes after it.
12. The report's first line gives just the frames that were saved.
13. An excerpt isn't cut short by its header without my being told, unless at most 1 MiB of the file lies past its samples, or either end is too old to warn.

## Other rules
- There's no sign-in, and no limit on requests. The server stops reading for a client within a second of that client's closing its connection, or just its sending side. Such a client is still sent a list that takes under 40 ms to read.
- There's no upload. Recordings are copied into the folder, which the server only reads.
- Older clients and servers keep working. Either end falls back on the requests and methods that both know. Each older request that a client has to try costs another connection.
- Where the network can hold enough under way, a round trip of up to 0.6 s makes a download at most a fifth longer, plus five round trips. Neither end needs much more memory for that, even if the other stops answering. A client too old to ask for times is still sent only 64 pieces in each round trip.
- When the link holds a download back, the sending time is within a fifth of the bytes received in that run divided by the link's speed, within the limits that README.md gives. Time that the link spends idle, waiting for either end, isn't sending. A link that has sped up is no longer charged at its old speed.
- On a link with bursts or jitter, a piece can be 15 ms late without that counting as sending, unless the link has held the server up or a queue has lasted. Such a link is taken to be busy for at least about a tenth of the time. The server sends up to 40 ms further ahead where round trips vary.
- Only regular files directly in the folder are shared. A name that begins with a dot, has a backslash or a control character below the space, or isn't UTF-8 is left out.
- `list` shows any other control character or direction mark as �, so that name has to be typed from elsewhere. It manages a folder of 300,000 files, but not one of 600,000. `list --long` is the same. It gives a growing recording's length so far, which may be a moment newer than its size.
- A WAV file whose samples don't begin in its first 256 KiB, or are wider than 32 bits, is sent as a track of bytes when it's fetched whole.
- A file that's replaced by a rename during a download arrives as it was when that download began. The server then reads it a second time before it says `done`, as it does after a move or a new mode, and that counts toward no stage.
- A file that was written in the minute before a download is read twice too, and is only refused if the two readings differ. That goes by the server's clock, and needs both the modification time and the change time to be that recent, or in the future.
- A download begins by assuming a link of 1 MiB/s, so its first few pieces are squeezed on any link. A link that shows no delay is believed by degrees, over about the first 2 MB received, and on a distant link over a few round trips. Only payloads of 8 KiB or more measure the link, so a file that packs smaller than that throughout stays squeezed.
- While the link would take at least twice as long over a piece as either end, the server also packs it, unless it chose plain, by each other method that the client knows, and sends one that's over a 16th smaller. That counts as packing. The quick forms aren't tried on fewer than 128 frames.
- A method that has looked too slow is reconsidered after 256 pieces, and on a distant link about 16 round trips more. One that hasn't been timed is taken to be held up as much as any lighter one is. None is expected to unpack quicker than plain.
- Packing time includes reading, sampling and waiting for a core. Unpacking time runs while any piece that has arrived is unsaved, so it includes writing to the file and waiting for a core. Where two cores share a stage, its time is halved. The link's round-trip delay counts toward no stage. Nor does checking what a resumed download has kept, apart from keeping a core busy and the wait in the next line.
- Once the last piece is saved and the server has said `done`, the time that a fetch still waits for its disk counts as unpacking, and the limit is named with it. That's its syncs, the rename, and what's left of its own check. Syncing that holds nothing up doesn't count. The server's log leaves that wait out, so it may name another limit.
- What a resumed download has kept is checked while the rest arrives. If it's wrong, the client connects again and fetches the whole file, and the server logs the first try as interrupted.
- If stages tie, the limit is sending, and then packing. A download that's interrupted is reported only in the server's log.
- Either end gives up on a download after five minutes of silence, or sooner if the system finds the connection dead. Neither gives up while the other is still checking what was kept, or while the server reads a touched file again. With an older client or server, the client still gives up on that after five minutes. A single read of the disk that takes over 30 s fails the download. A shutdown interrupts downloads, which can then be resumed.
- `fetch` keeps an unfinished download as `.NAME.part`, by the name that it's to be saved under. It refuses a folder that has no file locks. It also refuses to replace a file, or to run while another fetch has the same file in the same folder. It fails if that file is moved, removed or resized while it runs. Only a name's first 249 bytes are used there, so longer names that begin alike share that file. It's written in place, so a hard link to it changes too.
- The exit code is 2 for a bad option or a shared folder that can't be opened, and 1 for any other failure.

## Other rules for excerpts
- An excerpt is a download like any other, and all the rules above hold for it. The server reads only the recording's header and that stretch, also when it checks what was kept or reads a touched file again.
- An excerpt's frames are settled when its download begins, from the whole frames that the recording has then. It never waits for more. If its end has moved by the time that it's resumed, it starts again.
- Unlike a whole file, an excerpt goes on when its recording is written to. The server then reads the header and the stretch a second time before it says `done`, which counts toward no stage. It fails if the excerpt's samples, their format or their place in the file differ. So an edit elsewhere, or to samples that hadn't been read yet, doesn't stop it.
- An excerpt goes on if its file gets shorter, or its header's size does, so long as both still cover all of its frames. While the sizes are unwritten, reserved space and a recorder's last chunks pass for samples, so an excerpt that has those fails once they're trimmed or the sizes are written.
- A piece of an excerpt comes from at most 2 MiB of the recording. So an excerpt of under an eighth of the channels has shorter pieces.
- The warning of bytes past a recording's samples comes once, just before the report or the refusal, and is of the try that gave those. A fetch that fails in any other way has none. Other chunks count among those bytes.
- A refusal saves nothing, and leaves any unfinished file as it was. If both the stretch and a channel are wrong, the message is about the channel.
- A time or a channel may have leading zeros, and any number of digits before its point or comma. `1.` is a time, and `1,01` repeats a channel.
- An excerpt's header is the usual one of 44 bytes, even if the recording's is extensible. Floats have 46. It's extensible only if the recording's is and says that its samples don't fill their bytes, and it never gives speakers' positions.
- A recording's samples run to the end of its file if their size is 0, all ones, or more than the file has. But a size of 0 is true if the file's own size is, and another chunk follows. An RF64 file's sizes are those in its ds64 chunk, unless that says 0.
- A file isn't a recording if its rate is 0, its format doesn't come before its samples, or a chunk before them has a name that isn't printable ASCII.
