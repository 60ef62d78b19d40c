# Reviews

## 2027-01-07, at commit 0024c85
I read all of the program's code, and ran the built server. I found three bugs.

### Bugs, worst first
In 1 and 2, logo.png holds `the old logo`, and its successor new.png holds `the new logo`.

**1. Files with many findings stop the search for good, for the whole store.**
- **Input:** Upload 10,000 files from item-0.csv on, each one line such as `00042,logo.png` and an LF. Retire logo.png, and let the search end. Then upload 120 files from export-0.csv on, one straight after another. Each is a line such as `day 7` and then all 10,000 of those lines, which is 150 KB.
- **Right answer:** The search ends, the exports are `affected`, and other files are `clear`. By rule 6 in NOTES.md, an upload or a retirement that was acknowledged gets searched.
- **What it did:** `is_complete` stayed false, and no asset was `clear` again, not even new.png. Every 30 s the log said that a round "failed, so it will be retried: a change can write at most 67108864 bytes". I then retired seal.png and got 204, but letter.html, which holds a copy of it, stayed `checking` and so is never a step. Undoing logo.png's retirement and restarting didn't help, and no route deletes a file.
- It happened in both runs, with the exports sent over one connection and over eight. With the exports uploaded before the retirement, the search ended in 91 s.

**2. A site whose pages all link to each other can't be downloaded once its logo is retired.**
- **Input:** Upload 1,800 pages from product-0.html on, of 79 KB each. Page 7 is `<h1>7</h1><img src="logo.png">` and then a menu, with a line `<a href="product-N.html">Product N</a>` for every page. Upload memo.txt as `See product-1.html`. Retire logo.png, and let the search end.
- **Right answer:** A page downloads with 200 and a warning, and `GET /assets/product-1.html` shows its 1,800 findings. By rule 13 every version can be downloaded, and README.md gives a limit only for the plan, of ten million findings. This has 3.2 million, and its plan gets 200.
- **What it did:** `GET /assets/product-1.html/content` got 507 `over_memory`, with or without `sha256`, though it got 200 before the retirement. So did the download of the 18-byte memo.txt, `GET /assets/product-1.html` and `GET /assets`. So a designer can't fetch the pages that the plan says to mend. After the retirement was undone, progress called the pages clear, and the download still got 507, even after a restart.
- With 1,500 pages, those worked, but `GET /assets?limit=500` got 500 `over_cpu`. With 1,200, everything worked.

**3. A retired name or SVG that has an emoji is missed in JSON, and the file is called clear.**
- **Input:** "logo 🚀.svg" holds `<svg xmlns="http://www.w3.org/2000/svg"><text>Acme 🚀</text></svg>`, and is retired. One file holds `{"src": "logo \ud83d\ude80.svg"}`. Another holds the SVG as a JSON string, with `\"` and `\ud83d\ude80`. That's how Python's `json.dumps` writes both by default.
- **Right answer:** Both are `affected`, by an escaped reference and an escaped copy. README.md says that `\uXXXX` is undone, and a pair of them is JSON's only escape for a character above U+FFFF. I take "UTF-16" under Limits to mean a file in that encoding.
- **What it did:** Both were `clear`. The same files with `é` and `\u00e9` were `affected`, and so was one with `&#x1F680;`.

### For the owner to decide
These are within what README.md or NOTES.md allows, but could hurt a user. I saw each of them.
- **A chain of links takes minutes.** Take posts of 20 KB that each link to the one before, with the logo in just the first. 500 took 16 s to search, 1,000 took 59 s and 2,000 took 4 minutes. Nothing is `clear` meanwhile. You settled that the search needs no index, but any blog has such a chain.
- **A packed logo inside something that isn't opened is `clear`,** and not `unreadable`. That was so for a .docx attached to a mail, a .docx in a .tar.gz, a compressed stream in a PDF, and a ZIP with other bytes before it. Should those be flagged for checking by hand?
- **Some everyday spellings are `clear`:** `logo &eacute;.svg` and `logo É.svg` for "logo é.svg", an SVG that's URL-encoded with `+` for its spaces, a picture in hex as RTF has it, a page in UTF-16, and `src=3Dlogo.png` in a mail. You settled that no other spelling is searched for, but README.md names only the last two.
- **A misspelled parameter downloads the current version.** `?sha=…` and `?SHA256=…` get 200 and the current bytes, and no header says which version was sent. Likewise, `GET /assets?from=` with an asset's name, and not a `next`, gives the first page.
- **An upload with `if-none-match: *` overwrites an asset.** README.md only says that `if-match` is ignored.

### What else I tried, with no fault
- 60 random histories of uploads, retirements, undone retirements and kills, with copies, base64, references, ZIPs and gzips. I compared the plan's steps, the order of direct copies, each unescaped finding, the lists of versions, and 1,432 versions' bytes, statuses and warnings with a separate model.
- Versions: the same bytes twice, 320 uploads to one name from eight callers with 220 tied times, malformed and repeated `sha256`, HEAD, a range, and 16 downloads of 32 MiB at once.
- Names with quotes, `%`, `+`, emoji and 255 bytes, paging through them, a repeated idempotency key, an upload that's cut off, and one that's a byte too large.
- Archives that are cut short, joined, nested five deep, padded or packed with bzip2, and base64 in a mail, JSON and a URL.
- Staff, a designer, a brand manager, a stranger and a removed member, on routes that need each role.

I didn't try an upgrade from an older release, or a full disk.

## 2027-01-07, a second review, at commit 2992ac5
I read the code without its proofs, and ran the built server where the review above didn't look: upgrades, little memory, damaged data, accounts and names in other alphabets. I found four more bugs. Their numbers go on from those above, which I didn't try again.

### Bugs, worst first
Here too, logo.png holds `the old logo`, and its successor new.png holds `the new logo`.

**4. On a server with 512 MB, one ordinary archive stops the search for the whole store.**
- **Input:** Start with `STET_MEMORY=512M`, which stands for a container of that size. Retire logo.png. Upload seal.png, and letter.html with a copy of it. Then upload access.log.gz, a gzip of 1,900,000 lines such as `10.0.0.7 "GET /search?q=blue%20shoes&page=7 HTTP/1.1" 200`, and retire seal.png. The gzip has 6 MB and unpacks to 123 MB, which is within the limits.
- **Right answer:** The search ends and letter.html is `affected`, since by rule 11 no archive keeps the search from ending. The archive could be searched, `unreadable` or refused, or the server could refuse to start with so little. README.md says under Speed that such an archive took 400 MB, but gives no least memory.
- **What it did:** The upload got 201. Each round then "failed, so it will be retried: it ran out of memory", and letter.html and new.png stayed `checking`. Uploading other bytes over the archive and restarting didn't help. Restarting with 1 GB did.
- A gzip of 130 KB does it too, at 256 MB and 512 MB but not at 768 MB. It unpacks to 128 MiB of `a` that end in `%41`.

**5. A letter outside ASCII doesn't make a name longer, so a page with the new logo is `affected`.**
- **Input:** Upload ロゴ.png ("logo") and 新ロゴ.png ("new logo") with different bytes, and try to retire the first for the second. Then retire it for new.png, and upload a page that holds just `<img src="新ロゴ.png">`.
- **Right answer:** The first pairing gets 204, and the page is `clear`. README.md says that a letter beside a name makes it a longer one, and NOTES.md that part of a longer name isn't a reference.
- **What it did:** The pairing got 409 `similar_name`. The page had a `reference` to ロゴ.png at 13. It was the same for 标志.png in 新标志.png, лого.png in новоелого.png, and logo2.png in cafélogo2.png, while logo3.png in cafelogo3.png was right.
- Chinese and Japanese prose has no spaces, so a real mention can have a letter beside it too. Here the longer name is another asset's.

**6. There's no plan if many assets are the logo and many others hold it.**
- **Input:** Upload 15,000 mails from mail-0.eml on. Mail 7 is `Subject: 7`, a blank line and `dGhlIG9sZCBsb2dv`, which is the logo in base64. Upload each one's saved attachment too, from mail-0-image001.png on, as `the old logo`. Retire logo.png, and let the search end.
- **Right answer:** A plan of 30,000 steps with one finding each. README.md's only limit for the plan is ten million findings.
- **What it did:** `GET /plan` got 504 after 30 s, all three times, in two stores. `GET /progress` took 0.1 s. With 3,000 of each, the plan took 2 s, with 6,000 it took 8 s, and with 10,000 it took 25 s. With 30,000 mails and no attachments, it took 1 s.

**7. After damage on the disk, an upload of the good file is acknowledged, but can't be downloaded.**
- **Input:** Upload 40 random files of 3 MiB, and stop the server. Change one bit in the middle of the largest .table file in data/store, and start it again. One file's download gets 500 `damaged`, as NOTES.md allows. Upload that file's original bytes under its own name, and then under the new name copy.jpg.
- **Right answer:** Both can be downloaded, or else the uploads are refused. By rules 6 and 13, an acknowledged upload is kept and can be downloaded.
- **What it did:** The uploads got 200 and 201, and both downloads got 500 `damaged`. So a designer is told that their good copy is stored when it isn't. The next retirement's search then kept failing on the damaged rows.

### For the owner to decide
These are within what README.md or NOTES.md allows, but could hurt a user. I saw each of them.
- **New uploads hold up a retirement's search.** In a store with 2,000 small affected pages, a page with a newly retired file was `affected` in 0.2 s. When the retirement came early in a run of 150 photos of 4 MiB, one a second, such a page stayed `checking` for five to six minutes.
- **One mistaken upload rules out a successor for good.** Upload the new logo over logo.png, and then restore the old one, as the ticket describes. Retiring logo.png for new.png gets 409 `same_bytes`, and no route removes that version.
- **A file that was added to is reported as a copy of itself.** about.html only references the affected header.html, so its `needs_edit` is false. Add an LF at its end, and that's true, with an `exact` finding of about.html, though mending header.html still clears it. This also leads to bug 2 with a single asset: a log that names logo.png and gains a line in each version got 507 for its download at 2,500 versions, when it had 24 KB.
- **Ordinary documents take minutes.** Take .docx files of 53 KB that each hold the logo. On a busy machine, 500 took 8 s to search, 1,000 took 32 s and 2,000 took 111 s.
- **A short name turns up by chance in pictures.** With an affected page named `home`, 2 of 300 random files of 4 MiB became steps.
- **Two more files are `clear` with the logo in them:** a page that has a retired SVG without the file's last LF, and a ZIP that has the deflated logo in an entry that its directory leaves out.
- **`PUT /assets/:name?department=Sales` with no body empties the asset,** though it looks like the way to move one.
- **`GET /healthz` says `ok` while every round fails.** Only the log tells a stuck search from a slow one.

### What else I tried, with no fault
- Upgrades from the real builds of 3ae8dfb, 89fbe99, c0849b6 and 9bee704, each alone and all in turn, with 3,000 assets and kills as the new one started. The plan's steps, progress, and the versions' bytes and statuses matched a fresh store's. The first three builds refuse the upgraded data, and leave it unharmed.
- Data files that are cut short, missing or have a bit changed, data behind a link, and a second server on the same data. No download had wrong bytes.
- Writes that fail at a limit on file size. Uploads got 507, and those that were acknowledged were kept and searched.
- Members with odd names, a changed password, logging out, a name that's removed and added again, and a member who's removed in the middle of an upload.
- Chunked uploads, several content types, two `content-encoding` lines, odd departments, and downloads' file names.
- Gzips of about 128 MiB of `&`, of empty blocks, of empty members, and of `a` with a retired name of 255 `a`s. Each took 4 s at most.

I didn't try a disk that's really full, a clock that's set back, or restoring a backup.
