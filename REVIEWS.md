# Reviews

## 2027-01-07, at commit 0024c85
I read all of the program's code, and ran the built server. I found three bugs.

### Bugs, worst first
In 1 and 2, logo.png holds `the old logo`, and its successor new.png holds `the new logo`.

**1. Files with many findings stop the search for good, for the whole store.**
- **Input:** Upload 10,000 files from item-0.csv on, each one line such as `00042,logo.png` and an LF. Retire logo.png, and let the search end. Then upload 120 files from export-0.csv on, one straight after another. Each is a line such as `day 7` and then all 10,000 of those lines, which is 150 KB.
- **Right answer:** The search ends, the exports are `affected`, and other files are `clear`. By rule 6 in NOTES.md, an upload or a retirement that was acknowledged gets searched.
- **What it did:** `is_complete` stayed false, and no asset was `clear` again, not even new.png. Every 30 s the log said that a round "failed, so it will be retried: a change can write at most 67108864 bytes". I then retired seal.png and got 204, but letter.html, which holds a copy of it, stayed `checking` and so is never a step. Undoing logo.png's retirement and restarting didn't help, and no route deletes a file.
- It happened in both runs, with the exports sent over one connection and over eight. With the exports uploaded before the retirement, the search ended in 91 s.

**2. A site whose pages all link to each other can't be downloaded once its logo is retired.**
- **Input:** Upload 1,800 pages from product-0.html on, of 79 KB each. Page 7 is `<h1>7</h1><img src="logo.png">` and then a menu, with a line `<a href="product-N.html">Product N</a>` for every page. Upload memo.txt as `See product-1.html`. Retire logo.png, and let the search end.
- **Right answer:** A page downloads with 200 and a warning, and `GET /assets/product-1.html` shows its 1,800 findings. By rule 13 every version can be downloaded, and README.md gives a limit only for the plan, of ten million findings. This has 3.2 million, and its plan gets 200.
- **What it did:** `GET /assets/product-1.html/content` got 507 `over_memory`, with or without `sha256`, though it got 200 before the retirement. So did the download of the 18-byte memo.txt, `GET /assets/product-1.html` and `GET /assets`. So a designer can't fetch the pages that the plan says to mend. After the retirement was undone, progress called the pages clear, and the download still got 507, even after a restart.
- With 1,500 pages, those worked, but `GET /assets?limit=500` got 500 `over_cpu`. With 1,200, everything worked.

**3. A retired name or SVG that has an emoji is missed in JSON, and the file is called clear.**
- **Input:** "logo 🚀.svg" holds `<svg xmlns="http://www.w3.org/2000/svg"><text>Acme 🚀</text></svg>`, and is retired. One file holds `{"src": "logo \ud83d\ude80.svg"}`. Another holds the SVG as a JSON string, with `\"` and `\ud83d\ude80`. That's how Python's `json.dumps` writes both by default.
- **Right answer:** Both are `affected`, by an escaped reference and an escaped copy. README.md says that `\uXXXX` is undone, and a pair of them is JSON's only escape for a character above U+FFFF. I take "UTF-16" under Limits to mean a file in that encoding.
- **What it did:** Both were `clear`. The same files with `é` and `\u00e9` were `affected`, and so was one with `&#x1F680;`.

### For the owner to decide
These are within what README.md or NOTES.md allows, but could hurt a user. I saw each of them.
- **A chain of links takes minutes.** Take posts of 20 KB that each link to the one before, with the logo in just the first. 500 took 16 s to search, 1,000 took 59 s and 2,000 took 4 minutes. Nothing is `clear` meanwhile. You settled that the search needs no index, but any blog has such a chain.
- **A packed logo inside something that isn't opened is `clear`,** and not `unreadable`. That was so for a .docx attached to a mail, a .docx in a .tar.gz, a compressed stream in a PDF, and a ZIP with other bytes before it. Should those be flagged for checking by hand?
- **Some everyday spellings are `clear`:** `logo &eacute;.svg` and `logo É.svg` for "logo é.svg", an SVG that's URL-encoded with `+` for its spaces, a picture in hex as RTF has it, a page in UTF-16, and `src=3Dlogo.png` in a mail. You settled that no other spelling is searched for, but README.md names only the last two.
- **A misspelled parameter downloads the current version.** `?sha=…` and `?SHA256=…` get 200 and the current bytes, and no header says which version was sent. Likewise, `GET /assets?from=` with an asset's name, and not a `next`, gives the first page.
- **An upload with `if-none-match: *` overwrites an asset.** README.md only says that `if-match` is ignored.

### What else I tried, with no fault
- 60 random histories of uploads, retirements, undone retirements and kills, with copies, base64, references, ZIPs and gzips. I compared the plan's steps, the order of direct copies, each unescaped finding, the lists of versions, and 1,432 versions' bytes, statuses and warnings with a separate model.
- Versions: the same bytes twice, 320 uploads to one name from eight callers with 220 tied times, malformed and repeated `sha256`, HEAD, a range, and 16 downloads of 32 MiB at once.
- Names with quotes, `%`, `+`, emoji and 255 bytes, paging through them, a repeated idempotency key, an upload that's cut off, and one that's a byte too large.
- Archives that are cut short, joined, nested five deep, padded or packed with bzip2, and base64 in a mail, JSON and a URL.
- Staff, a designer, a brand manager, a stranger and a removed member, on routes that need each role.

I didn't try an upgrade from an older release, or a full disk.
