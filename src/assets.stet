// The routes that upload, list and download assets.
import error
import json { Json }
import server/http { Request, Response, SignedIn }
import server/verbs { Verbs }
import ./access { Designer }
import ./labels { Department, Digest, Name }
import ./state { Asset, File, database }

const max_file_bytes = 32 << 20

pub fn add_routes(edit router: http.Router<Text>) {
  router.with(http.Options { max_body: max_file_bytes, cpu: 10s }, group => {
    group.write("PUT /assets/:name", upload)
    group.read("GET /assets/:name/content", download)
  })
}

data Placement is http.Query { department: Department? }

data Uploaded is Json { name: Text, department: Text, sha256: Digest }

fn upload(
  designer: Designer,
  request: Request,
  name: Name,
  placement: Placement,
  body: http.Body,
) -> Response {
  digest = request.compute(() => labels.digest_of(body.bytes))
  database.write(request, designer.caller, (state, tx) => {
    earlier = state.assets.get(name)
    chosen = placement.department else earlier?.department
    department = error.check_field("department", chosen, "is needed for a new asset")
    asset = Asset { department, digest, uploaded_at: tx.now }
    if state.assets.has_conflict(name, asset) {
      fail error.conflict(
        "Another asset's name differs from this only in case.",
        code: "name_taken",
      )
    }

    if not state.files.has(digest) {
      state.files.insert(digest, File { size: body.bytes.size })
      state.contents.add(digest, body.bytes)
    }

    state.assets.put(name, asset)
    status: u16 = if earlier is none { 201 } else { 200 }
    http.json_of(status, Uploaded { name, department, sha256: digest })
  })
}

fn download(_: SignedIn<Text>, request: Request, name: Name) -> Response {
  database.read(request, state => {
    asset = error.found(state.assets.get(name))
    http.user_file_download("application/octet-stream", name, state.contents.get(asset.digest))
  })
}
