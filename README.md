# Old Logo Finder

Halfway through a rebranding, a company still has its old logo buried in templates, pages and documents. Old Logo Finder is an HTTP service that stores those files, finds the ones that still have the logo, and says in what order to mend them.

Designers upload files, and each name that they upload to is an *asset*. A brand manager then *retires* an asset, such as the old logo, by naming its *successor*. The server searches every file for exact copies of it, base64 copies and references to its name, even in ZIP and gzip archives such as a .docx. An asset is *affected* if it has one of those, or holds or references a file that does, however many files lie between. The server lists the affected assets in a plan, shows each department's progress, and warns whoever downloads one.

## Finding and replacing a logo
Build the server and start it:

    stet build
    ADMIN_NAME=ada ADMIN_PASSWORD='a long password' tmp/main

It listens on 127.0.0.1:8080 and keeps its data in data/, unless you set HOST, PORT or DATA. The two ADMIN settings create the first account. In another shell, log in:

    TOKEN=$(curl -s 127.0.0.1:8080/login --json '{"name":"ada","password":"a long password"}' | sed 's/.*"token":"\([^"]*\)".*/\1/')
    api() { route=$1; shift; curl -s -H "Authorization: Bearer $TOKEN" "127.0.0.1:8080$route" "$@"; echo; }

Upload both logos, a header that has the old one in base64, and a page that includes the header. Then retire the old logo:

    api '/assets/logo.png?department=Brand' -X PUT --data-binary 'OLD LOGO'
    api '/assets/logo-2027.png?department=Brand' -X PUT --data-binary 'NEW LOGO'
    api '/assets/header.html?department=Web' -X PUT --data-binary '<img src="data:;base64,T0xEIExPR08=">'
    api '/assets/about.html?department=Web' -X PUT --data-binary '<include header.html>'
    api /retirements/logo.png -X PUT --json '{"successor":"logo-2027.png"}'

The search runs in the background, so give it a moment, and ask for the plan:

    sleep 1
    api /plan

This comes back, though on one line:

```json
{"is_complete":true,
 "steps":[
  {"name":"header.html","department":"Web","needs_edit":true,"in_cycle":false,"findings":[
    {"asset":"logo.png","kind":"base64","inside":[],"offset":23,"skip":0,"is_escaped":false,
     "sha256":"d79427e9a7c9bb99b66a0b8ae14c489802198f0a26bdfcc1d6f8248a11be3f93",
     "replace_with":"logo-2027.png"}]},
  {"name":"about.html","department":"Web","needs_edit":false,"in_cycle":false,"findings":[
    {"asset":"header.html","kind":"reference","inside":[],"offset":9,"is_escaped":false}]}],
 "unreadable":[]}
```

The first step says that header.html has logo.png in base64 at byte 23, and that logo-2027.png should replace it. The second needs no edit, since about.html only references the header. For now, whoever downloads the page is warned:

    api /assets/about.html/content -i | grep x-brand

```text
x-brand-status: affected
x-brand-warning: This file still contains or references the retired logo.png, which logo-2027.png replaces. See /assets/about.html
```

Mend the header by uploading a version that has the new logo:

    api /assets/header.html -X PUT --data-binary '<img src="data:;base64,TkVXIExPR08=">'
    sleep 1

The plan is now empty, and both files are clear:

    api /plan
    api /assets/header.html/content -i | grep x-brand
    api /assets/about.html/content -i | grep x-brand

```text
{"is_complete":true,"steps":[],"unreadable":[]}
x-brand-status: clear
x-brand-status: clear
```

## Routes
The roles are `staff`, `designer`, `brand_manager` and `admin`, and each may do all that those before it may.

| Route | Role | What it does |
|-|-|-|
| `POST /login` | anyone | Takes `name` and `password`, and returns a bearer `token` |
| `POST /logout` | staff | Ends the session |
| `PUT /me/password` | staff | Takes `old_password` and `password` |
| `POST /members` | admin | Adds an account, from `name`, `password` and `role` |
| `DELETE /members/:name` | admin | Removes anyone but the caller, even an admin, and ends their sessions |
| `PUT /assets/:name?department=` | designer | Stores the body, of up to 32 MiB, as a new asset or a new version. A new version may leave out the department |
| `GET /assets?from=&limit=` | staff | Lists assets by name. Pass a page's `next` as `from`. If their findings are large, a page has fewer than `limit`, but at least one |
| `GET /assets/:name` | staff | Shows an asset's `status`, `findings` and any `problem` |
| `GET /assets/:name/versions` | staff | Lists each different file that it has had, as `versions` |
| `GET /assets/:name/content?sha256=` | staff | Downloads that version, or with no `sha256` the current one. It has `x-brand-status`, and `x-brand-warning` unless it's clear |
| `PUT /retirements/:name` | brand_manager | Retires an asset, given its `successor` |
| `DELETE /retirements/:name` | brand_manager | Undoes that |
| `GET /retirements` | staff | Lists the pairs |
| `GET /plan` | staff | Lists the affected assets as `steps`, inner ones first, and names the `unreadable` ones |
| `GET /progress` | staff | Counts assets by status, in all and for each department |
| `GET /healthz` | anyone | Says whether the server is up |

### Uploads
An upload's body has to be the file's own bytes, whole. With `content-range` it gets 400. Otherwise it gets 415 with a `content-encoding` other than `identity`, or a `content-type` of `multipart/form-data`.

### Statuses and findings
An asset has one of five statuses:
- `retired`: a brand manager has given it a successor.
- `affected`: it has the same bytes as a retired asset, or holds or references one, directly or through other files.
- `checking`: nothing retired has been found in it, but the search isn't over.
- `unreadable`: nothing retired was found, but it's an archive that couldn't all be opened.
- `clear`: nothing retired was found.

Until the search of the whole store is over, nothing is `clear` or `unreadable`, and the plan's `is_complete` is false.

A finding names a retired or affected `asset` that's directly in the file, and has `replace_with` if that's retired. Its `kind` says what's at its byte `offset`:
- `exact`: the bytes of that asset's version `sha256`.
- `base64`: the same, once you decode from there on and drop `skip` bytes. Characters that aren't base64 digits, such as line breaks, are passed over.
- `reference`: the asset's name, in any ASCII case, and with `+` and a space taken as the same.

If `is_escaped` is true, first undo the escapes from the offset on, once and all kinds together. They're `%XX`, `&#N;`, `&#xN;`, `&amp;`, `&apos;`, `&quot;`, `&lt;`, `&gt;`, `\uXXXX`, `\n`, `\r`, `\t`, `\\`, `\"` and `\/`, and an `=` with an LF or a CRLF straight after it, which is dropped. A `\uXXXX` from D800 to DBFF, with one from DC00 to DFFF straight after it, is one escape for the character that the pair stands for, so `\ud83d\ude80` is 🚀. Half of a pair stays as it's written. Of each kind, what needs no unescaping is reported in preference.

### The plan's order
The plan has a step for each affected asset. A step's `needs_edit` is false if the file only references affected ones, so that mending those clears it. If files lead to each other, no order suits them all, so these rules have exceptions:

1. A step comes after each step whose current file it has a copy of, at any depth, unless that has a copy of it too.
2. It comes after any other step that its copies and references lead to, unless both are marked `in_cycle`. This leaves out a chain through a reference to a retired asset. A copy counts as one of the asset that its finding names, and of any that has those bytes now.
3. It comes after what a retired asset that it references leads to, and after an asset that once had a file that it copies, unless rules 1 to 3 also lead back to it.
4. It comes after each `replace_with` in its findings that has a step, unless the four rules also lead back to it.

Rules 3 and 4 hold through any chain of affected or retired files. `in_cycle` marks a step if the copies and references of rule 2 lead from it to another step and back. The rules cover what has been found so far, so the order may change until the plan is complete.

### Versions
Each version has its `sha256` and `size`, `is_current`, and `uploaded_at`, which is when those bytes were first uploaded under that name. The newest comes first, and ties are in order of `sha256`, so the current one needn't be first. A download's `sha256` gets 400 unless it's 64 hex digits in lower case, and 404 if that asset never had those bytes. Both routes work for a retired asset. To restore a version, download it and upload it again.

A download's status and warning are those of the version that's downloaded. So an earlier version can be `affected` or `unreadable` while its asset is `clear`, and the reverse. Every version of a retired asset is `retired`.

### Archives
A file that starts with the bytes `50 4B 03 04` is a ZIP, and one that starts with `1F 8B 08` is a gzip, whatever its name. A ZIP's entries are those in its central directory, stored or deflated. A gzip has one, named `""`, which is all its members joined. Each entry is searched as a file is, except that a copy may fill it, and is opened too if it's an archive. Entries aren't assets, so retiring an archive doesn't retire them.

A finding's `inside` is the names of the entries to open, outermost first, or `[]`. A name of over 1,024 bytes is given as its first 1,024, and then U+FFFD is put for what isn't UTF-8. Its `offset`, `skip` and `is_escaped` apply to the innermost entry, unpacked. It's in the first entry that has one, in directory order, and an archive's own bytes come after all its entries.

If some of an archive can't be opened, its asset has a `problem`, the first that was met at any depth:
- `encrypted`: an entry needs a password.
- `unsupported`: an entry uses another method, or reading it needs ZIP64.
- `damaged`: it's cut short or malformed, a size or CRC is wrong, or other bytes follow its end.
- `too_large`: it has archives over four deep, counting itself, or over 10,000 entries, or over 128 MiB really comes out. Both totals cover all depths, and once one is passed, no more entries are opened.

The entries that unpack whole are still searched, even if what follows them is wrong. So a gzip or a ZIP with other bytes after its end is `damaged`, and may be affected too. If the asset would have been `clear`, it's `unreadable`, and has to be checked by hand. That lowers `percent_clear`, and its download has a warning, but it isn't a step.

## Looking after the server
**If you're locked out.** Any admin can remove any other, so a stolen login can remove the rest. To get back in, restart the server with a new ADMIN_PASSWORD, and an ADMIN_NAME that no member has and that it has never been started with. Log in as that admin, remove the stolen account and any that it added, and add the others again. A name that was used before doesn't bring its account back.

**Memory.** Give the server at least 1 GB. With 512 MB, one archive within the limits stops the search for the whole store, until it's restarted with more. With 1 GB, that archive was searched. A store with millions of findings needs more for its plan (see Speed).

**Upgrading.** On data from a release whose search saw through less, the server drops that release's findings, and opens and searches every file again by itself. Until that's over, whatever isn't retired or affected is `checking`. The older release won't start on the data afterward, so take a backup first if you may go back.

**If the disk damages the data.** A file whose stored bytes are damaged gets 500 `damaged` when it's downloaded. So does an upload of the same bytes, under any name, and that changes nothing. A search that needs the file can't go on, so nothing is `clear` after the next retirement or upgrade. If findings are damaged, replies that need them get 500 `damaged`, but a download still succeeds, as `checking` and with a warning. If the store's own records are damaged, the server exits with code 4 and doesn't start.

The server doesn't repair damage, and a damaged store may stop taking changes, so recover at once:
- To take a backup, stop the server and copy the whole DATA folder. To recover, stop the server, put that copy in place of the folder, and start it. Then repeat what was done since the backup.
- With no backup, download each version that you can, and note `GET /retirements` and each asset's department. Start a server on an empty DATA folder. Upload each asset's versions, with the current one last and your own good copies for the damaged ones. Then add the retirements and the members again.

## Limits
### A file with the old logo can be called clear
- A logo that was resized or saved again isn't recognized. Nor is a copy without its last newline.
- Only the spellings above are searched for. A logo or its name is missed behind a second layer of escapes, a mail's `=XX` or another named entity such as `&eacute;`. It's also missed in UTF-16, in hex, or in strings that a script joins.
- A name is missed inside base64, with its accents written as separate characters, or with a letter outside ASCII in another case.
- A copy is missed if it has `+` for its spaces, and an escaped copy may be missed if the original has escapes of its own.
- An exact copy is missed if it starts in the middle of an escape that stands for several bytes, since no offset leads there. So `\u0089PNG` doesn't start a PNG, and `%89PNG` does.
- All escapes are undone together. So `src=`, a line break and `Old%20Logo.svg` reads as "srcOld Logo.svg", and is clear. A name that's written plainly there is found.
- An ASCII letter or digit, `-` or `_` beside a name makes it a longer one, so `<!--logo.png-->` isn't a reference.
- Base64 inside base64 is only found if the file between them was uploaded.
- Only ZIP and gzip are opened. A PDF isn't, and nor is an archive that's in base64 or doesn't start its file or entry, or an entry that a ZIP's directory leaves out. A tar in a gzip is searched as bytes.
- A file that only links to an unreadable archive, or holds it in base64, can be clear.

### A file without it can be called affected
- A chance mention is a reference, so "Team Logo.png" refers to "Logo.png". No letter or digit outside ASCII makes a name longer, so 新ロゴ.png reads as a reference to ロゴ.png.
- A retirement covers the asset's earlier versions, even one that was a mistake.
- Pairs that were stored earlier aren't checked again. "Old+Logo.svg" is refused as the successor of "Old Logo.svg", but if an earlier release took it, a page that links to it is affected until another successor is chosen.

### The plan can't order every cycle
- If the rules of its order only make a cycle together, rule 4 gives way, so a page may be edited twice. Say that home.html links to the retired old.html, which links back, and that the successor new.html mentions old.html. Then new.html comes after home.html.
- If several uses of one rule make a cycle together, none of them is promised.
- Crafted archives that hold themselves or each other may come in any order.

### A reply leaves some things out
- The warning is a header, which a client has to show. The download still succeeds.
- No route shows an earlier version's findings. Its warning names the nearest retired asset.
- Entries of one ZIP may share a name, or its first 1,024 bytes, and `inside` doesn't say which is meant.

### Some mistakes aren't refused, and some changes have no route
- `if-match` and `if-none-match` are ignored, so one designer can overwrite another's upload.
- Unknown parameters are ignored, so a download with a misspelled `sha256` gets the current version.
- An upload with no body makes an empty version, even if it only meant to change the department.
- No asset or version is deleted, and nobody has a quota.
- No route changes a role. Remove the member, and add them again.

### A store or an archive can be too large
- The search has no index (see Speed).
- The plan has no pages, and gets 507 at about ten million findings. Each finding repeats its entries' names, so it takes fewer if those are long.
- A plan that takes over 30 s gets 504, as with 15,000 assets that are the logo and 15,000 that hold it.
- An archive has the limits under Archives. ZIP entries that share their packed bytes are opened like any others, so a bomb of them is `too_large`. But an entry is `damaged` if it takes the packed bytes that were read, at all depths, past the file's size plus 128 MiB. Only entries that overlap can do that.

## What's proved, and what's only tested
What's *proved* holds for every input, and `stet prove --thorough` shows that. What's *checked* is tested by the server as it runs, and a request or a change that would break it fails. What's *only tested* has been tried on examples and random inputs, by `stet test --thorough --scripts`.

**Proved of the search:**
- An asset is never called clear if its bytes lead to something retired, through however many stored files and names. Once the search is over, such an asset is called affected, unless it's retired itself. That covers exact copies, base64 copies at any alignment, and references, with or without escapes, in a file or in any entry that was unpacked.
- Nor is an earlier version called clear if its own bytes lead to something retired.
- An asset is only called affected if such a chain is really in the bytes. One with no such chain is clear or unreadable once the search is over, unless it's retired.
- No version of an archive is called clear if opening it meets a problem. Once the search is over, an asset shows just the problem that opening its file meets, and an unreadable one always has one.
- Each finding is true as the client is told it: the bytes of that `sha256`, or that name, are at its `offset`, in an entry that its `inside` names, up to 1,024 bytes of each name, after its `skip`, and behind escapes if it says so. The `sha256` is that of a version of the `asset` that it names.
- A file is only recorded as searched for another file or a name if it really was, or is too small to hold it. The search takes a few files at a time, and while there's work left, it always takes on some of it.
- Opening an archive ends without a panic, whatever its bytes, short of running out of memory or stack. It keeps no more entries and bytes than its two totals allow.

**Proved of the replies:**
- The plan has each affected asset once, and nothing else, and its `unreadable` names just the unreadable ones. It's complete just when the search is over.
- A download has the stored bytes of the version that was asked for, or else of the current one, and a warning header just when that version isn't clear, or its findings couldn't be read. It's only refused as not found if there's no such asset or version.
- Once an upload succeeds, its asset's stored bytes are those that were sent. If that file was stored already, this is checked on each upload, by reading it back.
- An asset's list has each of its versions once, and nothing else, newest first. Each has its stored size and time, and just the current one is marked.
- An upload makes its file a version of that name alone. If it was one already, it keeps its first time.
- Progress has each department that has an asset, and counts that department's own assets by status. A group is at 100% just when each of its assets is clear or retired.
- Every route but logging in and the health check needs a login.

**Proved of every route and job, and checked at each change too:**
- No asset, version or file is removed, and a file's bytes never change.
- The search's records of what to look for, of its findings and of entries' names are only added to.
- A new file starts out unsearched. Its search never goes back, or gets ahead of what there is to look for.
- No member's request can mark a file as searched, or change its findings or problem.

**Checked each time a plan is made:**
- The steps follow the four rules under "The plan's order", for all that has been found so far.
- A step is only marked `in_cycle` if copies and references alone lead from it to another step and back.

A library works out which files lead to each other, and the server checks its answer on every call. These two are proved from that check.

**Where those proofs stop:**
- **It isn't proved that the search ends.** If it runs out of memory or meets damaged data, it tries the same files forever, and nothing is clear meanwhile.
- **It isn't proved that a request gets its answer.** One may panic, or run out of memory or time.
- **A file can be clear if its logo is spelled in a way that isn't searched for.** Limits begins with those ways.
- That an archive is unpacked to the right entries and bytes, and has a problem whenever something is left out, is only tested. The proofs take `archives.open`'s word for it.
- Reading a request and sending a reply are only tested. That includes passing on the name, `sha256` and body that were sent, and working out an upload's digest.
- The proofs trust the store, and take files with the same SHA-256 to be the same. What happens when the disk is damaged is only tested.
- The proofs about chains, findings, problems, successors and a list's current version rest on facts about all the stored rows, in src/coverage.stet. An empty store has those facts, and each change is proved to keep them, but nothing checks them in data that an earlier release saved. That an upgrade drops that release's findings and searches again is only tested.
- Saving what the search has found is proved to keep the findings true and complete, if `sweep.record` saves it and the files were read from the same store. That the search's job works that way is only tested.

**Only checked at each change:**
- Only designers and above change assets, and only brand managers and above change retirements.
- A new file has all of its bytes, a new successor isn't retired, and an unfinished search has a job.
- An admin's change leaves them an admin. That only admins remove members is tested.

**Only tested:**
- The search ends, an asset's findings name all that has to be replaced in it, a copy that needs no unescaping is preferred, and following `needs_edit` clears everything. Random histories are compared with a plain model for these. They have escaped copies and names, wrapped and URL-safe base64, small limits and changes during the search, and each finding's JSON is checked against the bytes.
- A finding is in the right entry, the right problem comes first, and the limit on depth holds. Random histories of nested archives are compared with a plain model, and there are samples from zlib and Python, cut short and with bits changed.
- Valid uploads and retirements are accepted, and invalid ones are refused.
- Using `replace_with` rids a page of the retired asset, after any run of pairings.
- Tests cover which asset a finding names if several have had its file, and which successor is its `replace_with`. They also cover the words of a warning, `x-brand-status`, a download's file name, which `sha256` values get 400, paging, and percentages below 100.
- A simulated server is tried with each role, logging out, removing a member and getting back in. It also meets simultaneous requests, crashes, power failures, a full disk, and damage all over the store's tables.
- An upgrade opens and searches every file again, even across a crash. The tests use stand-ins for the older releases.
- The built server is given a 32 MiB file of base64 and one of escapes, an asset with 2,000 versions, a chain of 200 pages, and a file that has 2,000 names and 2,000 containers. It makes a plan with over a million findings, saves over 64 MiB of findings, and has a bit changed on its disk. It opens archives at and over each total, one whose 10,000 entries overlap, and ones whose entries have the longest names.
- The scripts in slow/ run 120 files with 10,000 findings each, 1,800 pages that all link to each other, and 2,500 versions that hold each other. They take minutes, so `stet test` leaves them out.

## Speed
On four cores, 10,000 files of about 50 KB, of which 1,000 were affected, took a minute to search after a retirement. The plan then took 0.06 s. A clean upload is searched by itself, but an affected one has every file searched for it, which took 4 s there. So does each further level of nesting.

Large files cost more, since each is searched for every affected file. Twelve affected files of 20 MB took 23 s, and twice as many took four times as long. One file of 32 MiB took over two minutes to search for 2,000 small affected ones and their names.

On a site of 1,800 pages that all link to each other, which has 3.2 million findings, the plan took about 4 s, and an asset's findings or a page of the list about 1 s. With ten million findings, those took over 20 s and 5 s, and the server took 3 GB.

A list of a million versions of one asset took 2 s. It has no pages, and by estimate gets 507 at about five million.

An archive is unpacked again each time that it's searched for more files or names, one archive at a time. One that gives 128 MiB took up to 3 s and 400 MB to search for one logo.
