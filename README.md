# Old Logo Finder

An HTTP asset store that finds retired brand files inside other uploads. It looks for exact copies, base64 copies and references by name, and follows them through further files. It returns the order in which to replace things, shows each department's progress, and warns whoever downloads something that's still affected.

## Running it

    stet build
    ADMIN_NAME=ada ADMIN_PASSWORD='a long password' tmp/main

It listens on 127.0.0.1:8080 and keeps its data in data/, unless you set HOST, PORT or DATA. The two ADMIN settings create the first account. In another shell:

    TOKEN=$(curl -s 127.0.0.1:8080/login --json '{"name":"ada","password":"a long password"}' | sed 's/.*"token":"\([^"]*\)".*/\1/')
    api() { path=$1; shift; curl -s -H "Authorization: Bearer $TOKEN" "127.0.0.1:8080$path" "$@"; echo; }

    api '/assets/logo.png?department=Brand' -X PUT --data-binary 'OLD LOGO'
    api '/assets/logo-2027.png?department=Brand' -X PUT --data-binary 'NEW LOGO'
    api '/assets/header.html?department=Web' -X PUT --data-binary '<img src="data:;base64,T0xEIExPR08=">'
    api '/assets/about.html?department=Web' -X PUT --data-binary '<include header.html>'
    api /retirements/logo.png -X PUT --json '{"successor":"logo-2027.png"}'

    sleep 1
    api /plan                          # header.html, and then about.html
    api /progress
    api /assets/about.html/content -i  # has an x-brand-warning header

## Routes
The roles are `staff`, `designer`, `brand_manager` and `admin`, and each may do all that those before it may.

| Route | Role | What it does |
|-|-|-|
| `POST /login` | anyone | Takes `name` and `password`, and returns a bearer `token` |
| `POST /logout` | staff | Ends the session |
| `PUT /me/password` | staff | Takes `old_password` and `password` |
| `POST /members` | admin | Adds an account, from `name`, `password` and `role` |
| `DELETE /members/:name` | admin | Removes one |
| `PUT /assets/:name?department=` | designer | Stores the body, of up to 32 MiB, as a new asset or a new version. A new version may leave out the department |
| `GET /assets?from=&limit=` | staff | Lists assets by name. Pass a page's `next` as `from` |
| `GET /assets/:name` | staff | Shows an asset's `status` and `findings` |
| `GET /assets/:name/content` | staff | Downloads it, with `x-brand-status`, and `x-brand-warning` unless it's clear |
| `PUT /retirements/:name` | brand_manager | Retires an asset, given its `successor` |
| `DELETE /retirements/:name` | brand_manager | Undoes that |
| `GET /retirements` | staff | Lists the pairs |
| `GET /plan` | staff | Lists the affected assets as `steps`, inner ones first |
| `GET /progress` | staff | Counts assets by status, in all and for each department |
| `GET /healthz` | anyone | Says whether the server is up |

An asset's status is `retired`, `affected`, `clear` or `checking`. The search runs in the background, and until it's over, nothing is `clear` and the plan's `is_complete` is false.

A finding names a retired or affected `asset` that's directly in the file, and has `replace_with` if that's retired. Its `kind` says what's at its byte `offset`:
- `exact`: the bytes of that asset's version `sha256`.
- `base64`: the same, once you decode from there on and drop `skip` bytes. Characters that aren't base64 digits, such as line breaks, are passed over.
- `reference`: the asset's name.

If `is_escaped` is true, first undo the URL, XML and JSON escapes from the offset on, such as `%20`, `&#10;` and `\n`.

A step's `needs_edit` is false if the file only references affected ones, so that mending those clears it. `in_cycle` marks steps that lead to each other.

## What's proved, and what's only tested
**Proved:**
- In the search of one file, each finding that isn't escaped is really at its offset. Of the files and names that it's searched for, no exact copy, base64 copy at any alignment or reference is missed, unless it's escaped. What counts as part of a longer name is only tested.
- From an asset that's called clear, no chain of stored findings leads to anything retired, and every stored file is recorded as searched for all of the search's targets.
- The warning that's worked out for a download is missing just when its status is clear.
- A group of assets is at 100% just when each of them is clear or retired.

**Checked each time a plan is made:** the ranks that it's sorted by put an inner file before a larger one that has a copy of it. They put a referenced file first too, or else in one cycle with the file that references it. Finding the cycles is only tested.

**Checked at every change:** only designers and above change assets, only brand managers and above change retirements, and no stored file or version is removed.

**Only tested:**
- That the background search picks the right targets and stores what it finds, that nothing is called affected without cause, and that the plan has every affected asset in order. Random histories are compared with a plain model for these.
- Findings behind escapes, and how findings, warnings and counts are put in replies.
- Roles, simultaneous requests, crashes, power failures and a full disk.
- The built server, with a 32 MiB file and a chain of 200 pages.

## Speed
On four cores, 10,000 files of about 50 KB, of which 1,000 were affected, took a minute to search after a retirement. The plan then took 0.06 s. A clean upload is searched by itself, but an affected one has every file searched for it, which took 4 s there. So does each further level of nesting.
