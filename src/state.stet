// The stored data, and the rules that every change has to pass.
import server/saved_state { Tx }
import server/store
import ./access { Role }
import ./contents { Contents }
import ./labels { Department, Digest, Name }

// A name that staff download by, and the file that it stands for today.
pub data Asset { department: Department, digest: Digest, uploaded_at: Moment }

pub data AssetIndexes { folded_name: store.Index<Text> }

pub AssetIndexes is store.Indexes<Text, Asset> {
  fn add_keys(edit self, name: Text, _asset: Asset) {
    // References ignore case, so they couldn't tell "Logo.png" from "logo.png".
    @folded_name.add_unique(name.lower_ascii())
  }
}

// Some bytes that were uploaded, under one name or several. A file is never changed or removed.
pub data File { size: Size }

pub data Retirement { successor: Text, retired_at: Moment }

pub type State {
  pub assets: store.Table<Text, Asset, store.InMemory, AssetIndexes> = store.Table(),
  pub files: store.Table<Digest, File> = store.Table(),
  pub contents: Contents = Contents.new(),

  // Every file that each asset has stood for, by name and digest, and when it was last uploaded.
  pub versions: store.Table<(Text, Digest), Moment> = store.Table(),
  pub retirements: store.Table<Text, Retirement> = store.Table(),
}

pub State is store.Tables

pub const database = saved_state.Database<State>.new()

pub State is saved_state.Stored {
  keeps_members = true

  fn rules(before: State, after: State, edit tx: Tx) {
    // A new table won't compile until it's listed here.
    State { assets, files, contents: _, versions, retirements } = after

    by_designer = assets.all_changes(before.assets, (_, _, _) => tx.role >= Role.designer.rank)
    tx.guard_rule("only a designer changes an asset", by_designer)

    has_file = assets.all_new_values(before.assets, asset => asset.digest, id => files.has(id))
      and files.all_changes(before.files, (_, _, file) => file is not none)
    tx.guard_rule("an asset's file is kept", has_file)

    // Other files may still hold a copy of an earlier version.
    remembered = versions.all_changes(before.versions, (_, _, version) => version is not none)
    tx.guard_rule("no version is forgotten", remembered)

    by_manager = retirements.all_changes(before.retirements, (_, _, _) => {
      tx.role >= Role.brand_manager.rank
    })

    tx.guard_rule("only a brand manager changes a retirement", by_manager)
  }
}
