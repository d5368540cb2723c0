# Limits
README.md says how to use the program. This page says where it stops working well, and what you can do about that.

## Excerpts
- **A time** is in seconds, with up to 20 places. Its frame is the nearest one, with halves rounded up, and frames are counted from 0. The start's frame is included and the end's isn't. An end past the recording means its end.
- **A list of channels** can have 512 characters, which is any 85 channels, or the first 155.
- **The recording** has to be a WAV or RF64 file of integers of 8 to 32 bits, or of 32-bit floats. It may have been cut off before its sizes were written. In `list --long`, any other file has `-` for its length, rate and channels, and so does one that can't be read.
- **What's saved** is a WAV with the same rate and kind of sample, and none of the recording's other chunks. If it's too large for that, it's RF64.

The exit code is 2 for a mistake in the options, including too long a list. It's 1 if the stretch has no frames, there's no such channel, the file isn't such a recording, or the server is too old for excerpts or `--long`.

### If the header says too little
Some recorders give only their first block's size until they stop, and a WAV's size wraps at 4 GiB. What follows the samples may also be just reserved space, so the header is believed, by excerpts and by `list --long`. But if an excerpt ends with the header's last frame, or is refused for having no frames, you get this on standard error:

    warning: 47363400 bytes of the file lie past the samples that its header gives

Fetch the whole file to get those bytes. **There's no warning for 1 MiB or less,** which is 11 s of 16-bit mono at 48 kHz, or if the server or the client is older than this warning.

### While it's still being recorded
An excerpt finishes though its recording gets longer, whether the recorder leaves the header's sizes unwritten, keeps them up to date, or stops on the way. Its frames are settled when the download begins, so no `--end` means the end at that moment, and `list --long` gives the length so far. It resumes too, but starts again if its end has moved since, so give an `--end` that's already recorded if the link may break.

The server reads that stretch twice, to be sure that it wasn't edited on the way, and the second reading counts toward no stage. The excerpt fails if it was, or if the file or its header's size is cut to lose any of its frames. A recorder that only gives back reserved space or half a frame doesn't stop it. But while the sizes are unwritten, reserved space passes for samples, so give an `--end`. A file that's still being copied in looks like one that's being recorded, so its excerpt ends where the copy had got to. A whole fetch of a growing file fails, unless it fits between two of the recorder's writes. Then it gives the file as it was at that moment.

## Files that are being saved
A download is what the server's file held at one moment, or else it fails. A write only shows in a file's times as it begins, so the server reads a file or stretch twice if it was written in the last minute. It does the same if the file is touched on the way, as by a move or a new mode. That takes longer, and counts toward no stage. The server can't tell in these cases:
- **A single write that began over a minute before the download** and is still going on. A file server whose clock is behind the server's takes that much off the minute.
- **A save that stands still** from before the first reading until after the second, whether it's stalled or between two writes. You then get the half-saved file, as it was at that moment.
- **A write that changes none of the file's times,** as one through a memory mapping may.

## How the link is timed
The sending time is how long the link was busy, whether it delivers evenly or in bursts. The server says when it sends each piece, and the client watches how long that takes to come. If the link is what holds a download back, the time should be within a fifth of the bytes received divided by the link's speed. That holds too if its speed changes, or if other work keeps a core busy. It has these limits:
- **A very short download** can't be timed. The first burst is missed, and up to a few hundredths of a second more can be. So don't trust the limit that's named if the download took under a quarter of a second, or came as less than about 400 KB.
- **A link with time to spare** is timed only roughly, since its brief hold-ups count, and a delay under about a millisecond isn't seen unless pieces queue up. On loopback its time is often 0, and on a distant link it can be far too short. Wherever sending is named as the limit, its time is still within a fifth. Of two stages that are within a fifth of each other, either may be named.
- **Bursts or jitter of up to 10 ms** don't get a link with time to spare named, and make a download at most a third longer, unless it's so short that the 10 ms added to each of its first and last few messages is more than that. Its sending time is then a guess, of a tenth to a half of the download. A full one is still named, and timed within a fifth, unless it's within a fifth of another stage. Then its queue builds up so slowly that a few tenths of a second can be missed. This has been tested up to 10 Gbit/s, and in a model both promises begin to fail above that.
- **On a rougher link,** any delay of over 15 ms counts as sending. So an idle link may be named, and pieces may be packed more tightly than pays off, which can make a download several times as long. With an older server or client, that's so for any bursts or jitter of over about a millisecond.
- **A client that's far behind** stops reading once 3 MiB or 64 pieces wait to be unpacked. It can't see the link then, and uses its last known speed. That's more common on a distant link.
- **On a very busy computer,** all three times are rougher. A starved client can't watch the link, and its sending time has been a quarter too short. A starved server's packing time leaves out a wait for a core while it writes, which has been over half of the download, so another stage may be named.
- **Round trips** count toward no stage, though a delay that grows during a download counts as sending. So does a server that's held up partway through writing a piece, for longer than its buffers last.
- **Clocks that drift apart** look like such a delay. In a simulation, 100 parts in a million added 10 s of sending to a 46 s download that the server's disk held back. At 20 they added nothing.
- **With a server or client too old for timed requests,** only the time from a piece's first bytes to its last is counted. That's too little, and on a bursty link far too little, so pieces are squeezed less than they should be.

## What can fool the choice
A sample says little about a track that only jumps now and then, as a held sensor or a train of pulses does. So when the link leaves time for it, the server packs a piece by the other methods too, and sends the smallest. On a slow link, such tracks come within a fifth of the best of all the methods, whatever their rate and wherever you start. The choice can still be wrong in these cases:
- **A quick link.** The server only compares for half of the time that the link needs for the piece. Trying runs and both quick forms takes a link that needs about 2 ms for it, and trying the serial forms about 6 ms. Below that the sample decides, and a piece may be several times as large as it could be.
- **A piece whose samples all look like noise** goes plain, and nothing else is tried.
- **A slow disk or a busy computer,** at either end, leaves less of that time.
- **A link that has just slowed down,** or that lets its first few hundred KB straight through, is taken for a quick one for 64 pieces or more.
- **Sound that changes within a piece** still goes by one method, and an older client can't be sent the quick forms.

The quick forms, planes and lanes, work on 16 stretches of a piece at once. The serial ones are the first choice for older clients, and for pieces of fewer than 4,096 frames. On a slow link, a piece goes by the other form if that's clearly smaller.

### What comparing costs
Comparing methods can take four times the server's processor time. With 12 to 24 slow clients on a server of two cores, a typical download took 2 to 8% longer than it did before the server compared methods, and the slowest took up to 40% longer.

## Distant links and slow disks
The server sends as far ahead as the link and the client get through in a round trip. Where the network can hold that much, a round trip of up to 0.6 s makes a download at most a fifth longer, plus five round trips. Twenty minutes of tones at 12.5 MB/s take 4.6 s with no delay, 5.4 s with a round trip of 0.3 s, and 6.3 s with one of 0.6 s. On a link of over a gigabit, the first methods are kept for a few round trips, and in a model that has cost up to a fifth more again.

A check of what was kept, or a second reading of a touched file, may take as long as it needs, so long as neither end is older than the `waiting` line in PROTOCOL.md. Five minutes of real silence end a download. The server stops reading for a client within a second of its hanging up.

## Speed
These are two made-up hours at 48 kHz, of speech, room noise and a little silence. Times are in seconds, until the file is on the disk, and those in brackets are from halfway. Each client has a link of its own, slowed by a relay. Everything shared one computer with four cores and AVX-512, whose times vary by a fifth or more.

| Session | Link | Sent to one client | One client | Four at once |
|-|-|-|-|-|
| 16-bit speech and six sensor tracks, 2,419 MB | 50 MB/s | 352 MB | 7.1 (3.6) | 8.7 (5.0) |
| | 125 MB/s | 355 MB | 2.9 (1.7) | 6.0 (3.5) |
| | loopback | 2,417 MB | 1.1 (0.9) | 5.0 (2.5) |
| 24-bit speech, 518 MB | 50 MB/s | 282 MB | 5.6 (2.9) | 5.7 (2.9) |
| | 125 MB/s | 282 MB | 2.3 (1.2) | 2.6 (1.4) |
| | loopback | 517 MB | 0.3 (0.2) | 1.0 (0.6) |

The server's memory peaked at 5 to 13 MB, and each client's at 5 to 13 MB.
