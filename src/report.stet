// Describes an asset and what has been found in it, as clients see them.
import json { Json }
import ./catalog
import ./impact { Impact, Status }
import ./labels { Digest }
import ./search { Finding, Target }
import ./state { State }

pub type Kind = exact | base64 | reference

// Something retired or affected that's directly in a file. `sha256` says which version of `asset`
// was copied, and `replace_with` is there if that asset is retired.
pub data Cause {
  asset: Text,
  kind: Kind,
  offset: Int,
  skip: Int?,
  is_escaped: Bool,
  sha256: Digest?,
  replace_with: Text?,
}

pub data Report is Json {
  name: Text,
  department: Text,
  size: Int,
  sha256: Digest,
  uploaded_at: Moment,
  status: Status,
  replace_with: Text?,
  findings: List<Cause>,
}

// The name has to be one of those that were assessed.
pub fn describe(state: State, assessed: Impact, name: Str) -> Report {
  asset = state.asset(name)
  status = assessed.status(state, name)
  Report {
    name,
    department: asset.department,
    size: state.file(asset.digest).size,
    sha256: asset.digest,
    uploaded_at: asset.uploaded_at,
    status,
    replace_with: catalog.replacement(state, name),
    findings: if status is :affected { causes(state, assessed, name) } else { [] },
  }
}

fn causes(state: State, assessed: Impact, name: Str) -> List<Cause> {
  digest = state.asset(name).digest
  var findings = state.findings_in(digest).filter(finding => {
    assessed.tainted.has(finding.target) and finding.target != :name(name)
  })

  // The whole file may be a retired one, under another name.
  if impact.retired_asset(state, :file(digest)) is not none {
    findings.push(Finding { target: :file(digest), form: :exact, offset: 0 })
  }

  findings.sorted_by(finding => finding.offset).map(finding => cause(state, finding))
}

fn cause(state: State, finding: Finding) -> Cause {
  asset = asset_of(state, finding.target)
  Cause {
    asset,
    kind: match finding.form {
      :exact => :exact
      :base64(_) => :base64
      :reference => :reference
    },
    offset: finding.offset,
    skip: if finding.form is :base64(skip) { skip } else { none },
    is_escaped: finding.is_escaped,
    sha256: if finding.target is :file(digest) { digest } else { none },
    replace_with: catalog.replacement(state, asset),
  }
}

// Several assets may have had a file. This prefers one that's retired, and then one that has it
// now.
fn asset_of(state: State, target: Target) -> Text {
  match target {
    :name(name) => name
    :file(digest) => {
      impact.retired_asset(state, target)
        else state.assets.all_with_key(it => it.digest, digest).limit(1).keys().first()
        else state.holders(digest)[0]
    }
  }
}
