// Lists the files that an asset has had, as clients see them.
import error
import json { Json }
import ./coverage
import ./labels { Digest }
import ./state { State }

// `uploaded_at` is when these bytes were first uploaded under the asset's name.
pub data Version { sha256: Digest, size: Int, uploaded_at: Moment, is_current: Bool }

pub data History is Json { versions: List<Version> }

spec fn Version.is_true(self, state: State, name: Text) -> Bool {
  state.versions.row((name, @sha256)) == some(@uploaded_at)
    and @size == state.bytes(@sha256).size
    and @is_current == (state.assets.row(name)?.digest == @sha256)
}

// The newest comes first, and ties are in order of digest.
spec fn Version.comes_before(self, other: Version) -> Bool {
  @uploaded_at > other.uploaded_at or (@uploaded_at == other.uploaded_at and @sha256 < other.sha256)
}

// Whether these are all the versions that the asset has had, each once, in order.
spec fn are_all_of(state: State, name: Text, versions: [Version]) -> Bool {
  (every version in versions { version.is_true(state, name) })
    and (every digest: Digest {
      if state.versions.row((name, digest)) is not none { versions.any(it => it.sha256 == digest) }
    })
    and every i in 0..versions.size {
      every j in i + 1..versions.size {
        versions[i].sha256 != versions[j].sha256 and versions[i].comes_before(versions[j])
      }
    }
}

pub fn history(state: State, name: Text) -> History {
  claim succeeds == (state.assets.row(name) is not none)
  claim if succeeds { are_all_of(state, name, result.versions) }
  claim if succeeds and coverage.is_well_formed(state) { result.versions.any(it => it.is_current) }

  asset = error.found(state.assets.get(name))
  rows = state.versions.all().under(name).to_list()
  versions = rows.map((((_, digest), uploaded_at)) => Version {
    sha256: digest,
    size: state.file(digest).size,
    uploaded_at,
    is_current: digest == asset.digest,
  })

  History { versions: versions.sorted_by(it => (-it.uploaded_at.micros(), it.sha256[..])) }
}
