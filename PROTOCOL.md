# The protocol
A client opens a TCP connection, sends one request, and reads the answer. Then the server closes the connection. It takes a client that closes its sending side to have gone, and stops any reading that isn't over in a moment.

A line is UTF-8, has at most 1,024 bytes, and ends with a line feed. Its words have one space between them. Numbers are decimal, sizes and positions are in bytes, and times are in microseconds. A NAME is the rest of its line.

## Requests
| The client sends | The server answers |
|-|-|
| `list` | `file SIZE NAME` for each file, and then `end` |
| `list long` | the same, but `recording SIZE FRAMES RATE CHANNELS NAME` for each file that can be read as a recording |
| `get NAME` | a download from byte 0 |
| `resume SIZE SHA256 NAME` | a download from byte SIZE if the file's first SIZE bytes have that hash (in hex), and otherwise from byte 0 |
| `fetch NAME` | a download from byte 0 |
| `rest SIZE SEED NAME` | a download from byte SIZE, with a `kept` line, or from byte 0 if the file is shorter than that |
| `timed fetch …`, `timed rest …` | the same as without `timed`, but each piece's line ends with SENT |
| `detailed fetch …`, `detailed rest …` | the same as with `timed`, but SENT is followed by `held` or `free`, and an excerpt may have a `surplus` line |
| `excerpt START END CHANNELS …`, and then any `fetch` or `rest` request | an `excerpt` line, and then the same download, of that excerpt in place of the file |

Only `fetch` and `rest` may be answered by the methods `planes` and `lanes`. An older server refuses a request that it doesn't know. The client then asks again with `timed` in place of `detailed`, then with neither, and after that by `get` or `resume`. It stops after `timed` for an excerpt, since no server that's too old for times has those. There's no older way to ask for a long list either. src/dialect.stet lists what each of these four dialects adds.

In place of any line, the server may send `error WORD` and close. The word is `bad_request`, `not_found`, `changed`, `unreadable`, `full` or `stopping`.

## A download
    server: start FROM FILE_SIZE
    server: piece START SIZE WIDTH CHANNELS CRC32 METHOD PAYLOAD_SIZE [SENT [held|free]], and then the payload
    client: got RECEIVING UNPACKING
            … and so on for each piece …
    server: done LIMIT PACKING SENDING UNPACKING

Pieces come in order. Each stands for SIZE bytes of the file from START, at most 262,144, and CRC32 is their checksum. Those bytes are whole *frames*, each with one little-endian sample of WIDTH bytes (1 to 4) for each channel. SENT is the time from when the server sent `start` to when it began to send this piece. It's `held` if a write has had to wait for the link in the last 15 ms, and otherwise `free`. A quick link's queue can be mostly at the server, and the little that the client sees of it would pass for jitter.

The client answers every piece, and the server sends 64 ahead of the answers. After a timed or detailed request it may send up to 16,384 ahead, if the answers show that the round trip holds that many. A client that has no room for them just stops reading.

RECEIVING is how long the link was busy with the piece. The server adds those up as the sending time, and chooses methods by them. With SENT, it runs from when the piece was sent, or the one before it was through, and src/meter.stet shows how to estimate that. Without SENT, it's the time from the end of the piece's line to the end of its payload, which is too little on a link that delivers in bursts. Either way, a client should keep reading while it unpacks. UNPACKING includes saving, and any wait for a core.

`done` has the total time of each stage. LIMIT names the longest: `packing`, `sending` or `unpacking`. The client then adds its last wait for the disk to UNPACKING, and names the limit for itself.

## An excerpt
    client: excerpt 0.5 0.75 3,1 timed fetch steps.wav
    server: excerpt 22050 33075 44100 2
    server: start 0 44144

START and END are in seconds: digits, with perhaps a point and up to 20 more. A time's frame is the time multiplied by the rate, exactly, and rounded to the nearest, halves up. An END past the recording means its end. CHANNELS is `all`, or at most 512 characters of different numbers from 1, with commas between them.

The answer begins with `excerpt FIRST END RATE CHANNELS`. The frames are those from FIRST up to but not including END, counted from 0, and CHANNELS is how many the excerpt has. What follows is a download of a WAV or RF64 file that the server makes of them. Every size, position and fingerprint in it is that file's, and so is the SIZE of `rest`.

The frames are settled by that line, from those that the recording has then. The download goes on if the recording gets longer, or is trimmed after those frames, where a whole file's would end with `error changed`.

In place of that line, there may be one of three more errors:

| The server sends | If |
|-|-|
| `error not_recording` | the file isn't a WAV or RF64 recording of integers of 8 to 32 bits, or of 32-bit floats |
| `error no_channel CHANNELS` | a channel is higher than the recording's number of CHANNELS |
| `error no_frames FRAMES RATE` | the stretch has none of the recording's FRAMES |

If the request is `detailed`, then `surplus SIZE` may come before the `excerpt` line or the error. SIZE counts the file's bytes after its last whole frame. It's sent if that's over 1,048,576, and the stretch either ends with that frame or has no frames. The client warns of it, unless a channel was refused.

## Waiting for the server
Either end gives up after five minutes of silence. But after its last piece the server may need longer, to check what was kept or to read a touched or newly written file again. So once a client has answered every piece, it sends `waiting` about every five seconds until `done`. A server that's still reading answers each with `checking`. An older one never looks at those lines, and a client that has never sent one isn't expected to.

## Checking what was kept
After `rest`, the server starts sending pieces at once, while both ends take the fingerprint of their first SIZE bytes. Somewhere between `start` and `done`, it sends `kept FINGERPRINT`, in hex. If that isn't the client's own, the client has to hang up and fetch the whole file.

SEED is 32 bytes in hex, which must be random and new. The key is the SHA-256 of the seed followed by a byte, for each byte from 0 to 133 in turn. The SIZE bytes are cut into blocks of 4,096, and the last is padded with zeros. A block gives four sums, which take the key from its bytes 0, 64, 128 and 192 on. For each, add the key to the block as 32-bit words that wrap, multiply the words two by two, and add the products in 64 bits that wrap. The fingerprint is the SHA-256 of all the sums. Words and sums are little-endian.

## The methods
No payload depends on any other piece.

**plain** is the bytes themselves.

**runs** is a series of steps. Each has two little-endian 16-bit counts, of new bytes and of repeated bytes, and then the new bytes. A repeated byte is the same as the one a frame before it.

**differences** and **prediction** are streams of bits, lowest first, padded with zeros to a whole byte. Each channel in turn has its first sample in 32 bits, and then the *steps* from each sample to the next. A sample of one byte is unsigned, a wider one is signed, and arithmetic on them wraps at 32 bits.

Numbers are written in blocks of 64, of which a channel's last may be shorter. A block begins with a 6-bit *mode*, from 0 to 32. With mode 0, all its numbers are 0 and nothing follows. Otherwise each has a *code*: 0, -1, 1, -2, 2… are 0, 1, 2, 3, 4…

- In **differences**, the numbers are the steps, and each code takes `mode` bits.
- In **prediction**, eight signed 16-bit weights come first, and the numbers are each step less its guess. The guess for the first eight steps is 0. After that it's `(1024 + w[0] * step[i-1] + … + w[7] * step[i-8]) >> 11`, summed in 64 bits. With `high = code >> (mode - 1)`, a code is `high` zero bits, a one bit, and its low `mode - 1` bits. If `high` is 24 or more, it's instead 24 zero bits and the whole code in 32.

## Lanes
**planes** and **lanes** are differences and prediction again, arranged so that a processor can work on 16 stretches of a piece at once. In src/packing/lanes/, planes.tests and lanes.tests each have a plain version that follows this section.

If a piece has F frames, each of its 16 *lanes* has R, which is F / 16 rounded up, and lane k begins at frame `min(k * R, F - R)`. Where two overlap, the later one counts. Its steps wrap at the samples' width.

In **planes**, each channel in turn has every lane's first sample, in WIDTH bytes, and then their steps in blocks of 64, of which the last may be shorter. A block has a byte for each lane, with the width of its largest code, from 0 to 32. Then, for each bit of a code from the lowest, each lane that's wide enough has that bit of all its codes, padded to whole bytes.

In **lanes**, the payload is 16 little-endian 32-bit sizes, and then that many bytes for each lane: a stream of bits, lowest first, padded with zeros. A *gamma* is n zero bits, a one bit and n more bits x, and stands for `2^n - 1 + x`.

A stream has each channel in turn. First comes the lane's first sample, in `8 * WIDTH` bits. Lane 0 then has 5 bits of *places*, from 0 to 20, which hold for every lane. The R - 1 steps follow, each as a number that says how far it is from a guess. With H for twice the guess, rounded down, the step is `(H >> 1) - m`, where m is the number whose code is `number ^ (H & 1)`. Whole numbers wrap at 32 bits, and samples at their width.

### Guesses
If places isn't 0, the guess is by **trend**. `guess`, `speed`, `acceleration` and `gear` start at 0, H is `guess >> (places - 1)`, and after each step, with `g = max(gear, 1)`:

    miss = (step << places) - guess
    acceleration += miss >> (3 * g + 3)
    speed += acceleration + (miss >> (2 * g + 1))
    guess = speed - miss + (miss >> g)

After every 16 steps, take their values of `miss >> g`. L is the size of their sum, S is the sum of their sizes, both unsigned, and Q is `S >> 2`. Gear 0 becomes 2. Any other goes up if L <= Q, and otherwise down if L > S - Q, but stays from 1 to 4.

If places is 0, the guess is by **resonance**. Before every 1,408 steps comes a 5-bit count, up to 16, and the codes of that many *dials*. The rest are 0. Dials 0 to 3 have 7 bits, 4 to 7 have 6, and the others 5. All that follows is in 32-bit floats. A dial d of b bits has `t = d / 2^(b-1)` and `r = t * (2 - |t|)`. From each dial n in turn, `w[i]` becomes `w[i] - r * w[n-1-i]` for all i below n at once, and `w[n]` is r. Step i of a lane uses only its first i dials. The guess is the sum of `w[j] * step[i-1-j]`, taken by fused multiply-adds from the highest j down, and H is limited to ±2^30.

### Blocks
The numbers come in blocks of 64, of which a channel's last may be shorter. A block begins with a gamma, the code of the change from the mode of the stream's last block, or from 0.

| Mode | The numbers |
|-|-|
| 0 | All are 0. |
| 1, 2 | For each that isn't 0, with `gap` zeros before it: `gap >> 3` zero bits, a one bit, and the gap's low 3 bits. In mode 2 the number is 1, and in mode 1 it's one more than a gamma, which comes next. At the end is a zero bit for each 8 zeros that are left, rounded up. |
| 3 to 7 | They use book `mode - 3`, and a shift of 0. |
| 8 to 67 | They use book `5 + mode % 2`, and a shift of `(mode - 8) / 2`. |

With a book, each `number >> shift` is limited to the book's cap, and those come in pairs, with a 0 added to an odd count. Next comes bit 0 of every number, then bit 1, and so on below the shift. Last, for each that was at the cap, a gamma says how much to add to it before it's shifted.

src/packing/lanes/pairs.stet lists each book's frequencies, from 0 to its cap. A pair is `16 * second + first`, and its weight is the product of their frequencies. Every pair's length starts at 11. While any can be shortened by a bit and still leave a prefix code, the one of those with the largest `weight << length` is, or on a tie the lowest pair. The codes are canonical, by length and then pair, and are written highest bit first, as in DEFLATE.
