# Notes

## Open questions
- **Which wait gives way, if only several together make a cycle?** The wait for a successor does. Say that home.html links to the retired old.html, which links back, and that the successor new.html mentions old.html. Then new.html waits for home.html, so home.html is edited twice. If waits of one strength make a cycle together, none of those is promised.
- **Should a name count if it only stands alone while `=` and a line break are left in?** It does if it's written plainly. But `src=`, a line break and `Old%20Logo.svg` reads as "srcOld Logo.svg", since all escapes are undone together, and that's clear.
- **Should stored pairs be checked again?** They aren't. "Old+Logo.svg" is now refused as the successor of "Old Logo.svg", but if it was chosen earlier, a page that links to it is affected until another successor is chosen.

## Rules that must always hold
1. When I'm told that a file is embedded at an offset, its bytes really are there, escaped or not.
2. A copy of a retired file is found wherever it is, and a base64 copy at any alignment.
3. A file is marked clear only when nothing that it contains or references, through however many other files, is known to be retired.
4. The plan has every affected file once, and an inner asset comes before its containers.
5. I can't download an affected file without being warned.
6. An upload or a retirement that was acknowledged is kept, and gets searched, even if the server crashes.
7. Only designers change files, only brand managers retire them, and strangers see nothing.
8. No file is called clear because an older release's search missed something.
9. Removing members never leaves the store without an admin.

## Other rules
- A file that has lost some of its stored bytes isn't downloaded or searched in part. Its download fails, and so does a round of the search that needs it.
- An asset's name has 1 to 255 bytes, with no slash, backslash or control character, and no space at either end. A path with any other name gets 404. Two names can't differ only in ASCII case. They may differ only by `+` for a space, and a reference to one is then a reference to both.
- Departments are free text, compared exactly. Any designer may replace any department's asset, or move it to another.
- A reference is a name in any ASCII case that isn't part of a longer one, as it is in "new-logo.png" and "logo.png.bak". It means the asset's current version, while a copy stays the version that was copied.
- A file has one finding for each inner file or name and each kind, even if there are more copies. The next shows once that one has been replaced.
- An exact copy can't start in the middle of an escape that stands for several bytes, since no offset leads there. So `\u0089PNG` doesn't start a PNG, and `%89PNG` does.
- An upload's `content-encoding` may be empty, or list `identity` more than once. One with two `content-type` lines gets 400.
- Containment is followed through stored files, including earlier versions. Base64 inside base64 is only found if the file between them was uploaded.
- Base64 may use the standard alphabet or the URL-safe one, with or without padding.
- An asset with the same bytes as a retired one is affected. An empty file is never a copy of anything.
- A retired asset can still be downloaded, but gets no new versions, and isn't a step in the plan.
- If a successor is retired later, `replace_with` follows on to its own successor.
- When it's chosen, a successor can't be retired already. Nor can it have the bytes of any version of an asset that it would replace, even through an earlier retirement, or a name that reads as a reference to one.
- If several assets have had a copied file, its finding names one that's retired, or else one that has it now, or else the first that had it.
- A step waits for what a retired asset leads to, and for any other asset that once had a file that it has a copy of, only where that makes no cycle. It waits for a `replace_with` only where that makes no cycle with those waits either.
- If assets lead to each other, no order suits every link. A copy then counts for more than a reference, and a copy of a current version always comes before its container.
- `percent_clear` leaves out retired assets, and is rounded down.
- A removed member's uploads and retirements stay.
