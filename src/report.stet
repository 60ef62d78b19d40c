// Describes an asset and what has been found in it, as clients see them.
import json { Json }
import ./catalog
import ./coverage
import ./guarantees
import ./impact { Impact, Status }
import ./labels { Digest }
import ./problems { Problem }
import ./search { Finding, Target }
import ./state { State }
import ./successors

pub type Kind = exact | base64 | reference

// A stored `Finding` as a client is told it, which is what README.md calls a finding. It's of
// something retired or affected that's directly in a file. `sha256` says which version of `asset`
// was copied, and `replace_with` is there if that asset is retired. `inside` is the names of the
// entries to open, outermost first.
pub data ReportedFinding {
  asset: Text,
  kind: Kind,
  inside: List<Text>,
  offset: Int,
  skip: Int?,
  is_escaped: Bool,
  sha256: Digest?,
  replace_with: Text?,
}

// Whether the file with this digest really has what a client is told, where they're told it.
spec fn ReportedFinding.is_true(self, state: State, digest: Digest) -> Bool {
  any finding: Finding {
    @tells(finding)
      and are_names_of(state, digest, finding.inside, @inside)
      and (coverage.is_true(state, digest, finding) or is_whole_file(finding, digest))
  }
}

spec fn ReportedFinding.tells(self, finding: Finding) -> Bool {
  finding.offset == @offset
    and finding.is_escaped == @is_escaped
    and match (@kind, @sha256, @skip) {
      (:reference, none, none) => finding.target == :name(@asset) and finding.form == :reference
      (:exact, some(inner), none) => finding.target == :file(inner) and finding.form == :exact
      (:base64, some(inner), some(skip)) =>
        finding.target == :file(inner) and finding.form == :base64(skip)
      else => false
    }
}

// Whether these are the names that the file's entries with these numbers really have, up to 1,024
// bytes of each.
spec fn are_names_of(state: State, digest: Digest, numbers: [Int], names: [Text]) -> Bool {
  names.size == numbers.size and every i, number in numbers {
    coverage.opened(state, digest).names.get(number) is some(name)
      and names[i] == name.first_items(1_024).utf8_lossy()
  }
}

// Whether each finding is true of the asset's file, and each copy is of a version of the asset that
// it names.
pub spec fn are_true(state: State, name: Text, findings: [ReportedFinding]) -> Bool {
  state.assets.row(name) is some(asset) and every finding in findings {
    finding.is_true(state, asset.digest)
      and if finding.sha256 is some(inner) {
        state.versions.row((finding.asset, inner)) is not none
      }
  }
}

// Whether each `replace_with` is a successor that the asset needs.
pub spec fn name_needed_successors(state: State, name: Text, findings: [ReportedFinding]) -> Bool {
  every finding in findings {
    if finding.replace_with is some(successor) {
      successors.needs_successor(state, name, successor)
    }
  }
}

pub data Report is Json {
  name: Text,
  department: Text,
  size: Int,
  sha256: Digest,
  uploaded_at: Moment,
  status: Status,
  problem: Problem?,
  replace_with: Text?,
  findings: List<ReportedFinding>,
}

// The name has to be one of those that were assessed.
pub fn describe(state: State, assessed: Impact, name: Str) -> Report {
  claim result.name == name and state.assets.row(name)?.digest == result.sha256
  claim if assessed.is_exact(state) { result.status == impact.status_of(state, name) }
  claim result.problem == impact.problem_of(state, name)
  claim if guarantees.is_valid(state) { are_true(state, name, result.findings) }
  claim if guarantees.is_valid(state) { name_needed_successors(state, name, result.findings) }

  asset = state.asset(name)
  status = assessed.status(state, name)
  Report {
    name,
    department: asset.department,
    size: state.file(asset.digest).size,
    sha256: asset.digest,
    uploaded_at: asset.uploaded_at,
    status,
    problem: state.problem(name),
    replace_with: catalog.replacement(state, name),
    findings: if status is :affected { reported_findings(state, assessed, name) } else { [] },
  }
}

fn reported_findings(state: State, assessed: Impact, name: Str) -> List<ReportedFinding> {
  claim if guarantees.is_valid(state) { are_true(state, name, result) }
  claim if guarantees.is_valid(state) and state.retirements.row(name) is none {
    name_needed_successors(state, name, result)
  }

  digest = state.asset(name).digest
  var findings = state.findings_in(digest).filter(finding => {
    assessed.tainted.has(finding.target) and finding.target != :name(name)
  })

  // The whole file may be a retired one, under another name. If it's an archive that holds itself,
  // then that entry comes first.
  if impact.retired_asset(state, :file(digest)) is not none
      and not findings.any(finding => finding.target == :file(digest) and finding.form is :exact) {
    findings.push(Finding { target: :file(digest), form: :exact, offset: 0 })
  }

  findings.sorted_by(finding => finding.offset).map(finding => as_reported(state, digest, finding))
}

spec fn is_whole_file(finding: Finding, digest: Digest) -> Bool {
  finding == Finding { target: :file(digest), form: :exact, offset: 0 }
}

fn as_reported(state: State, file: Digest, finding: Finding) -> ReportedFinding {
  claim result.tells(finding)
    or not (coverage.is_true(state, file, finding) or is_whole_file(finding, file))
  claim if coverage.has_true_opening(state, file) {
    are_names_of(state, file, finding.inside, result.inside)
  }

  claim if coverage.has_true_opening(state, file)
      and (coverage.is_true(state, file, finding) or is_whole_file(finding, file)) {
    result.is_true(state, file)
  }

  claim if coverage.is_well_formed(state) and result.sha256 is some(inner) {
    state.versions.row((result.asset, inner)) is not none
  }

  claim if coverage.is_well_formed(state) and result.replace_with is some(successor) {
    successors.is_replaced_by(state, finding.target, successor)
      or (finding.target is :file(digest) and state.bytes(digest).size == 0)
  }

  asset = asset_of(state, finding.target)
  ReportedFinding {
    asset,
    kind: match finding.form {
      :exact => :exact
      :base64(_) => :base64
      :reference => :reference
    },
    inside: finding.inside.map(number => state.entry_name(file, number).utf8_lossy()),
    offset: finding.offset,
    skip: if finding.form is :base64(skip) { skip } else { none },
    is_escaped: finding.is_escaped,
    sha256: if finding.target is :file(digest) { digest } else { none },
    replace_with: catalog.replacement(state, asset),
  }
}

// Several assets may have had a file. This prefers one that's retired, then one that has it now,
// and then the first to have it, which the others were copies of.
pub fn asset_of(state: State, target: Target) -> Text {
  claim match target {
    :name(name) => result == name
    :file(digest) => if coverage.is_well_formed(state) {
      state.versions.row((result, digest)) is not none
    }
  }

  match target {
    :name(name) => name
    :file(digest) => {
      impact.retired_asset(state, target)
        else state.assets.all_with_key(it => it.digest, digest).limit(1).keys().first()
        else state.first_holder(digest)
    }
  }
}
