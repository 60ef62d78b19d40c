// What to tell someone who downloads a version of an asset.
import ./catalog
import ./impact { Status, Verdict }
import ./labels { Digest }
import ./state { State }

// The warning goes in a header, so its names are percent-encoded, as they are in a path.
pub data Notice { status: Status, warning: Text? }

pub fn notice_for(state: State, name: Text, digest: Digest) -> Notice {
  claim result.status == impact.version_status_of(state, name, digest)
  claim (result.warning is none) == (result.status is :clear)

  Verdict { status, nearest_retired } = impact.assess_version(state, name, digest)
  warning: Text? = match status {
    :retired => "This file is retired. Use {encoded_replacement(state, name)} instead."
    :affected =>
      affected_warning(state, name, digest, nearest_retired else panic("it leads to one"))
    :checking => "The search for retired assets isn't over, so this file may still have one."
    :unreadable => unreadable_warning(state, digest)
    :clear => none
  }

  Notice { status, warning }
}

// For a version whose findings can't be read.
pub fn unchecked() -> Notice {
  warning = "The store is damaged, so this file couldn't be checked for retired assets."
  Notice { status: :checking, warning }
}

// This names just the nearest retired asset, since clients limit the size of a header.
fn affected_warning(state: State, name: Str, digest: Digest, nearest: Str) -> Text {
  warning = "This file still contains or references the retired {nearest.percent_encode()}, "
    + "which {encoded_replacement(state, nearest)} replaces."

  // An asset's findings are those of its current version, so they don't explain an earlier one.
  if digest != state.asset(name).digest { return warning }
  "{warning} See /assets/{name.percent_encode()}"
}

fn unreadable_warning(state: State, digest: Digest) -> Text {
  problem = state.file(digest).problem else panic("an unreadable asset has a problem")
  "Some of this archive couldn't be opened ({problem.name}), so it may still have a retired asset."
}

fn encoded_replacement(state: State, retired: Str) -> Text {
  catalog.replacement_for_retired(state, retired).percent_encode()
}
