// The stored data, and the rules that every change has to pass.
import server/saved_state { Tx }
import server/store
import ./access { Role }
import ./labels { Department, Digest, Name }

// A name that staff download by, and the file that it stands for today.
pub data Asset { department: Department, digest: Digest, uploaded_at: Moment }

pub data AssetIndexes { folded_name: store.Index<Text> }

pub AssetIndexes is store.Indexes<Text, Asset> {
  fn add_keys(edit self, name: Text, _asset: Asset) {
    // References ignore case, so they couldn't tell "Logo.png" from "logo.png".
    @folded_name.add_unique(name.lower_ascii())
  }
}

pub type State {
  pub assets: store.Table<Text, Asset, store.InMemory, AssetIndexes> = store.Table(),
}

pub State is store.Tables

pub const database = saved_state.Database<State>.new()

pub State is saved_state.Stored {
  keeps_members = true

  fn rules(before: State, after: State, edit tx: Tx) {
    // A new table won't compile until it's listed here.
    State { assets } = after

    by_designer = assets.all_changes(before.assets, (_, _, _) => tx.role >= Role.designer.rank)
    tx.guard_rule("only a designer changes an asset", by_designer)
  }
}
