// What to tell someone who downloads an asset.
import ./catalog
import ./impact { Impact, Status }
import ./state { State }

// The warning goes in a header, so its names are percent-encoded, as they are in a path.
pub data Notice { status: Status, warning: Text? }

pub fn notice_for(state: State, name: Text) -> Notice {
  claim result.status == impact.status_of(state, name)
  claim (result.warning is none) == (result.status is :clear)

  assessed = impact.assess(state, [name])
  status = assessed.status(state, name)
  warning: Text? = match status {
    :retired => "This file is retired. Use {replacement(state, name)} instead."
    :affected => affected_warning(state, assessed, name)
    :checking => "The search for retired assets isn't over, so this file may still have one."
    :unreadable => unreadable_warning(state, name)
    :clear => none
  }

  Notice { status, warning }
}

// This names just the nearest retired asset, since clients limit the size of a header.
fn affected_warning(state: State, assessed: Impact, name: Str) -> Text {
  nearest = assessed.reached.filter_map(target => impact.retired_asset(state, target))[0]
  "This file still contains or references the retired {nearest.percent_encode()}, "
    + "which {replacement(state, nearest)} replaces. See /assets/{name.percent_encode()}"
}

fn unreadable_warning(state: State, name: Str) -> Text {
  problem = state.problem(name) else panic("an unreadable asset has a problem")
  "Some of this archive couldn't be opened ({problem.name}), so it may still have a retired asset."
}

fn replacement(state: State, retired: Str) -> Text {
  (catalog.replacement(state, retired)
    else panic("a retired asset has a successor")).percent_encode()
}
