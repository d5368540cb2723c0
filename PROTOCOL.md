# The protocol
A client opens a TCP connection, sends one request, and reads the answer. Then the server closes the connection.

A line is UTF-8, has at most 1,024 bytes, and ends with a line feed. Its words have one space between them. Numbers are decimal, sizes and positions are in bytes, and times are in microseconds. A NAME is the rest of its line.

## Requests
| The client sends | The server answers |
|-|-|
| `list` | `file SIZE NAME` for each file, and then `end` |
| `get NAME` | a download from byte 0 |
| `resume SIZE SHA256 NAME` | a download from byte SIZE if the file's first SIZE bytes have that hash (in hex), and otherwise from byte 0 |

In place of any line, the server may send `error WORD` and close. The word is `bad_request`, `not_found`, `changed`, `unreadable`, `full` or `stopping`.

## A download
    server: start FROM FILE_SIZE
    server: piece START SIZE WIDTH CHANNELS CRC32 METHOD PAYLOAD_SIZE, and then the payload
    client: got RECEIVING UNPACKING
            … and so on for each piece …
    server: done LIMIT PACKING SENDING UNPACKING

Pieces come in order. Each stands for SIZE bytes of the file from START, at most 262,144, and CRC32 is their checksum. Those bytes are whole *frames*, each with one little-endian sample of WIDTH bytes (1 to 4) for each channel.

The client answers every piece, and the server sends at most 64 ahead of the answers. RECEIVING is the time from the end of the piece's line to the end of its payload, so a client should keep reading while it unpacks. UNPACKING includes saving.

`done` has the total time of each stage. LIMIT names the longest: `packing`, `sending` or `unpacking`.

## The methods
No payload depends on any other piece.

**plain** is the bytes themselves.

**runs** is a series of steps. Each has two little-endian 16-bit counts, of new bytes and of repeated bytes, and then the new bytes. A repeated byte is the same as the one a frame before it.

**differences** and **prediction** are streams of bits, lowest first, padded with zeros to a whole byte. Each channel in turn has its first sample in 32 bits, and then the *steps* from each sample to the next. A sample of one byte is unsigned, a wider one is signed, and arithmetic on them wraps at 32 bits.

Numbers are written in blocks of 64, of which a channel's last may be shorter. A block begins with a 6-bit *mode*, from 0 to 32. With mode 0, all its numbers are 0 and nothing follows. Otherwise each has a *code*: 0, -1, 1, -2, 2… are 0, 1, 2, 3, 4…

- In **differences**, the numbers are the steps, and each code takes `mode` bits.
- In **prediction**, eight signed 16-bit weights come first, and the numbers are each step less its guess. The guess for the first eight steps is 0. After that it's `(1024 + w[0] * step[i-1] + … + w[7] * step[i-8]) >> 11`, summed in 64 bits. With `high = code >> (mode - 1)`, a code is `high` zero bits, a one bit, and its low `mode - 1` bits. If `high` is 24 or more, it's instead 24 zero bits and the whole code in 32.
