// Lists the files that an asset has had, as clients see them.
import error
import json { Json }
import ./labels { Digest }
import ./state { State }

// `uploaded_at` is when these bytes were first uploaded under the asset's name.
pub data Version { sha256: Digest, size: Int, uploaded_at: Moment, is_current: Bool }

pub data History is Json { versions: List<Version> }

// The newest comes first, and ties are in order of digest.
pub fn history(state: State, name: Text) -> History {
  asset = error.found(state.assets.get(name))
  rows = state.versions.all().under(name).to_list()
  versions = rows.map((((_, digest), uploaded_at)) => Version {
    sha256: digest,
    size: state.file(digest).size,
    uploaded_at,
    is_current: digest == asset.digest,
  })

  History { versions: versions.sorted_by(it => (-it.uploaded_at.micros(), it.sha256[..])) }
}
