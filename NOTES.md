# Notes

## Open questions about the spec
- **Who may download?** The spec has no accounts, so anyone who can reach the port can list and fetch every shared file, unencrypted. Recordings of people may need more than that.
- **What is a recording?** The spec names no format. Here it's a WAV file, whose channels may be sound or sensor tracks. Any other file is sent as a single track of bytes.
- **How do recordings get in?** The spec only has downloads, so the laboratory copies files into a folder, which the server only reads.

## Rules that must always hold
1. Every sample that I download is exactly the whole number that was recorded. If it can't be, I get an error and no finished file.
2. Any piece can be decoded without the others.
3. When I resume a download, I end up with the file that the server has now, and never a mix of two.
4. No piece is sent larger than its plain form.
5. Each piece goes by the method whose slowest stage (packing, sending or unpacking) is expected to be quickest.
6. The stage that I'm told limited my download is the one that took longest.
7. Nobody can read anything outside the shared folder.
