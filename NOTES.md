# Notes

## Open questions
- **Should compressed files be opened?** They aren't. A logo that's compressed inside a .docx, a .pptx or a PDF isn't found, nor is one that was resized or saved again, nor a name in UTF-16. Such a file is called clear.
- **Should the search look for more than copies and plain names?** It doesn't, so these are called clear too: an SVG that's percent-encoded in a `data:` URL or escaped in a JSON string, a name inside base64 (as in an email's body) unless that body was uploaded, and base64 that a script joins with `+`.
- **Is a chance mention a reference?** It's taken as one, which errs toward a warning. "Team Logo.png" mentions "Logo.png", and a name as short as "x" turns up by chance in binary files. Nobody can dismiss a finding, and "New Logo.png" is refused as the successor of "Logo.png". The other way round, `<!--logo.png-->` and `_logo.png_` are taken for longer names, and missed.
- **Should more escapes be undone?** Only `%XX`, `&#N;`, `&#xN;`, `&amp;`, `&apos;`, `&quot;`, `\uXXXX`, `\n`, `\r`, `\t` and `\\` are, and only once. So a name is missed if it's written with `+` or `%2520` for a space, with `&lt;`, `&eacute;` or `\"`, with a pair of `\u` escapes for an emoji, in quoted-printable, with CSS's `\ `, or with its accents as separate characters. Adding one means searching every stored file again.
- **Should a retirement cover an asset's earlier versions?** It does, since old templates hold old copies. So a version that was a mistake counts too, and can't be left out: if logo.png once held just "TODO", every file with that word is affected.
- **Should an affected successor come first in the plan?** It gets no special place. If new.svg mentions the old logo's name, a designer may embed it before it's mended, and then has to edit their file again.
- **How soon must a search end?** Its time grows as the size of the store times the number of affected files, and nothing is clear until then. README.md has figures. Doing much better takes an index of the files' contents.
- **Should the plan come in pages?** It's one reply, which gets 507 at about ten million findings.
- **How does an admin leave?** No admin can be removed or given a lower role, even by themselves, so one who leaves keeps their access.
- **Should an upload's headers count?** They don't, and the body is stored as it comes. So a form's wrapping or a gzip `content-encoding` becomes part of the file, a `content-range` replaces the whole file, and `if-match` doesn't stop one designer from overwriting another.
- **Should assets be deletable?** They aren't, and every version is kept, since another file may hold a copy of it. An unwanted file can be replaced by an empty one. Nobody has a quota.
- **Is a header enough of a warning?** The download still succeeds, since designers need the file in order to mend it. A client has to show the header.

## Rules that must always hold
1. When I'm told that a file is embedded at an offset, its bytes really are there.
2. A copy of a retired file is found wherever it is, and a base64 copy at any alignment.
3. A file is marked clear only when nothing that it contains or references, through however many other files, is known to be retired.
4. The plan has every affected file once, and an inner asset comes before its containers.
5. I can't download an affected file without being warned.
6. An upload or a retirement that was acknowledged is kept, and gets searched, even if the server crashes.
7. Only designers change files, only brand managers retire them, and strangers see nothing.

## Other rules
- A file that has lost some of its stored bytes isn't downloaded or searched in part. Its download fails, and so does a round of the search that needs it.
- An asset's name has 1 to 255 bytes, with no slash, backslash or control character, and no space at either end. A path with any other name gets 404. Two names can't differ only in ASCII case.
- Departments are free text, compared exactly. Any designer may replace any department's asset, or move it to another.
- A reference is a name in any ASCII case that isn't part of a longer one, as it is in "new-logo.png" and "logo.png.bak". It means the asset's current version, while a copy stays the version that was copied.
- A file has one finding for each inner file or name and each kind, even if there are more copies. The next shows once that one has been replaced.
- Containment is followed through stored files, including earlier versions. Base64 inside base64 is only found if the file between them was uploaded.
- Base64 may use the standard alphabet or the URL-safe one, with or without padding.
- An asset with the same bytes as a retired one is affected. An empty file is never a copy of anything.
- A retired asset can still be downloaded, but gets no new versions, and isn't a step in the plan.
- If a successor is retired later, `replace_with` follows on to its own successor.
- When it's chosen, a successor can't be retired already. Nor can it have the bytes of any version of an asset that it would replace, even through an earlier retirement, or a name that reads as a reference to one.
- If several assets have had a copied file, its finding names one that's retired, or else one that has it now, or else the first that had it.
- A step waits for what a retired asset leads to, and for any other asset that once had a file that it has a copy of, only where that makes no cycle.
- If assets lead to each other, no order suits every link. A copy then counts for more than a reference, and a copy of a current version always comes before its container.
- `percent_clear` leaves out retired assets, and is rounded down.
- A removed member's uploads and retirements stay.
