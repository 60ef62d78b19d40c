# Notes

## Rules that must always hold
1. When I'm told that a file is embedded at an offset, its bytes really are there, escaped or not, once I unpack what `inside` names.
2. A copy of a retired file is found wherever it is, even in an archive's entry, and a base64 copy at any alignment.
3. A file is called clear only when nothing that it contains or references, through however many other files, is known to be retired. It's never clear because an older release's search missed something, and an archive is never clear unless all of it was opened and searched.
4. The plan has every affected file once, and an inner asset comes before its containers, even if it's larger. Only files that hold each other may come in any order.
5. I can't download an affected or unreadable file without being warned, even if it's an earlier version.
6. An upload or a retirement that was acknowledged is kept, even if the server crashes. An upload is only acknowledged if I can then download it, and every version that an asset has had is listed once and can be downloaded.
7. What was acknowledged gets searched, however much is found and even if the server crashes. No archive, however it's crafted, brings the server down or keeps the search from ending.
8. What I download by a `sha256` is exactly what was uploaded under that name with that digest. A file that has lost some of its stored bytes isn't downloaded or searched in part.
9. Only designers change files, only brand managers retire them, and strangers see nothing.
10. Removing members never leaves the store without an admin.

## Other rules
- Wherever the plan can be had, so can each download, each asset's findings and each page of the list.
- An asset's name has 1 to 255 bytes, with no slash, backslash or control character, and no space at either end. A path with any other name gets 404. Two names can't differ only in ASCII case. They may differ only by `+` for a space, and a reference to one is then a reference to both.
- A download whose `sha256` is malformed or sent twice gets 400, even if no asset has that name.
- The warning for an affected earlier version doesn't point to `/assets/:name`, whose findings are the current version's.
- Departments are free text, compared exactly. Any designer may replace any department's asset, or move it to another.
- A dot makes a name part of a longer one if more of a name lies beyond it, so "logo.png.bak" isn't a reference to logo.png.
- A reference means the asset's current version, while a copy stays the version that was copied. So containment is followed through earlier versions too.
- A file has one finding for each inner file or name and each kind, even if there are more copies. The next shows once that one has been replaced.
- An upload's `content-encoding` may be empty, or list `identity` more than once. One with two `content-type` lines gets 400.
- Findings are in order of `offset`, whichever entries they're in. One that's escaped in an earlier entry wins over one that's plain in a later entry.
- An archive is opened by the search, so the search isn't over until it has been, even if nothing is retired. Its `problem` shows from then on.
- Entries are opened in directory order, each with all that's in it before the next. An entry that can't be unpacked counts toward both totals, with the bytes that came out of it. A folder counts as an entry, and so does a gzip's.
- An archive that's five deep is searched as bytes, and the entries after it are still opened.
- A ZIP is `damaged` if an entry's own header, or the sizes after its data, disagree with the directory about its method, sizes or CRC. So is one that spans disks or has two directories. An entry's name is the one in the directory.
- A ZIP that has ZIP64's records is opened if the plain ones say the same.
- Base64 may use the standard alphabet or the URL-safe one, with or without padding.
- An empty file is never a copy of anything.
- A retired asset can still be downloaded, but gets no new versions, and isn't a step in the plan.
- If a successor is retired later, `replace_with` follows on to its own successor.
- When it's chosen, a successor can't be retired already. Nor can it have the bytes of any version of an asset that it would replace, even through an earlier retirement, or a name that reads as a reference to one.
- If several assets have had a copied file, its finding names one that's retired, or else one that has it now, or else the first that had it.
- Among steps that lead to each other, a copy counts for more than a reference.
- `percent_clear` leaves out retired assets, and is rounded down.
- A removed member's uploads and retirements stay.
