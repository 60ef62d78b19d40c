// The routes that upload, list and download assets.
import error
import json { Json }
import server/http { Request, Response, SignedIn }
import server/store
import server/verbs { Verbs }
import ./access { Designer }
import ./catalog
import ./labels { Department, Digest, Name, SentDigest }
import ./impact
import ./report { Report }
import ./route_limits
import ./searcher
import ./state { State, database }
import ./versions { History }
import ./warnings { Notice }

const max_file_bytes = 32 << 20

pub fn add_routes(edit router: http.Router<Text>) {
  router.with(http.Options { max_body: max_file_bytes, cpu: 10s }, group => {
    group.write("PUT /assets/:name", upload)
  })

  router.with(route_limits.large_reads, group => {
    group.read("GET /assets", list)
    group.read("GET /assets/:name", show)
    group.read("GET /assets/:name/content", download)

    // This follows no findings, but has no pages, and a version takes up to about 500 bytes.
    group.read("GET /assets/:name/versions", list_versions)
  })
}

data Placement is http.Query { department: Department? }

data Uploaded is Json { name: Text, department: Text, sha256: Digest }

fn upload(
  designer: Designer,
  request: Request,
  name: Name,
  placement: Placement,
  body: http.Body,
) -> Response {
  check_body_is_file(request)
  digest = request.compute(() => labels.digest_of(body.bytes))
  database.write(request, designer.caller, (state, tx) => {
    status: u16 = if state.assets.has(name) { 200 } else { 201 }
    new = catalog.Upload { name, department: placement.department, digest, bytes: body.bytes }
    asset = catalog.upload(edit state, new, tx.now)
    searcher.wake(state, edit tx)
    http.json_of(status, Uploaded { name, department: asset.department, sha256: digest })
  })
}

// The body is stored as it comes, so a fragment, packing or a form's wrapping would spoil the
// asset.
fn check_body_is_file(request: Request) {
  if request.header_bytes("content-range") is not none {
    fail error.bad_request("Send the file's own bytes, whole, with no content-range.")
  }

  codings = request.header_bytes("content-encoding") else []
  if codings.split(',').any(coding => not is_unpacked(coding.trim())) {
    fail error.new(415, "Send the file's own bytes, whole, with no content-encoding.")
  }

  (media_type, _) = (request.header_bytes("content-type") else []).cut(';')
  if media_type.trim().equals_no_case_ascii("multipart/form-data") {
    fail error.new(415, "Send the file's own bytes, whole, and not in a form.")
  }
}

fn is_unpacked(coding: [u8]) -> Bool {
  coding.is_empty() or coding.equals_no_case_ascii("identity")
}

type PageSize = Int where 1 <= it <= 500
data Paging is http.Query { from: Text = "", limit: PageSize = 100 }

data Listing { assets: List<Report>, next: Text? }
Listing is Json { writes_null = true }

// A page ends early once its assets' findings take this much memory.
const max_page_bytes = 32 << 20

fn list(_: SignedIn<Text>, request: Request, paging: Paging) -> Listing {
  database.read(request, state => page_of(state, paging, max_page_bytes))
}

fn page_of(state: State, paging: Paging, max_bytes: Int) -> Listing {
  // A full page also describes the asset that comes next, to learn that there is one.
  names = state.assets.all().page<Text>(paging.from, paging.limit + 1, (name, _) => name).items
  assessed = impact.assess(state, names)
  page = state.assets.all().page<Report>(
    paging.from,
    paging.limit,
    (name, _) => report.describe(state, assessed, name),
    max_bytes,
  )

  Listing { assets: page.items, next: page.next }
}

fn show(_: SignedIn<Text>, request: Request, name: Name) -> Report {
  database.read(request, state => {
    _ = error.found(state.assets.get(name))
    report.describe(state, impact.assess(state, [name]), name)
  })
}

fn list_versions(_: SignedIn<Text>, request: Request, name: Name) -> History {
  database.read(request, state => versions.history(state, name))
}

// An empty `sha256` is refused, since it would otherwise get the current version.
data Choice { sha256: SentDigest? }
Choice is http.Query { null_is_none = false }

fn download(_: SignedIn<Text>, request: Request, name: Name, choice: Choice) -> Response {
  chosen = choice.sha256

  // `database.read` would end the request at a damaged row, with no failure to catch.
  store.read_state(database.state(), state => checked_download(state, name, chosen)) catch e {
    if e.cause is not :damaged { fail e }

    // The damage may be in the findings that the file leads to, and not in its own bytes.
    database.read(request, state => unchecked_download(state, name, chosen))
  }
}

// Whether the asset has the chosen version. With no `chosen` digest, that's its current one.
spec fn has_version(state: State, name: Text, chosen: Digest?) -> Bool {
  state.assets.row(name) is some(asset)
    and state.versions.row((name, chosen else asset.digest)) is not none
}

spec fn is_version(state: State, name: Text, chosen: Digest?, bytes: [u8]) -> Bool {
  has_version(state, name, chosen)
    and state.assets.row(name) is some(asset)
    and bytes == state.bytes(chosen else asset.digest)
}

fn checked_download(state: State, name: Text, chosen: Digest?) -> Response {
  claim succeeds == has_version(state, name, chosen)
  claim before http.user_file_download(_, _, body) { is_version(state, name, chosen, body) }
  claim if succeeds {
    (any Response.header(_, header, _) returned _ {
      identical(header, http.HeaderToSet.of("x-brand-warning"))
    })
      == match chosen {
        some(digest) => impact.version_status_of(state, name, digest) is not :clear
        none => impact.status_of(state, name) is not :clear
      }
  }

  digest = find_version(state, name, chosen)
  proof impact.current_version_has_assets_status(state, name, impact.file_in(state, :name(name)))
  file_response(state, name, digest, warnings.notice_for(state, name, digest))
}

// This reads no findings, and always warns of that.
fn unchecked_download(state: State, name: Text, chosen: Digest?) -> Response {
  claim succeeds == has_version(state, name, chosen)
  claim before http.user_file_download(_, _, body) { is_version(state, name, chosen, body) }
  claim if succeeds {
    any Response.header(_, header, _) returned _ {
      identical(header, http.HeaderToSet.of("x-brand-warning"))
    }
  }

  file_response(state, name, find_version(state, name, chosen), warnings.unchecked())
}

fn find_version(state: State, name: Text, chosen: Digest?) -> Digest {
  asset = error.found(state.assets.get(name))
  digest = chosen else asset.digest
  _ = error.found(state.versions.get((name, digest)))
  digest
}

fn file_response(state: State, name: Text, digest: Digest, notice: Notice) -> Response {
  response = http.user_file_download("application/octet-stream", name, state.read_file(digest))
    .header("x-brand-status", notice.status.name)
  if notice.warning is some(text) { response.header("x-brand-warning", text) } else { response }
}
