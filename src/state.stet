// The stored data, and the rules that every change has to pass.
import server/saved_state { Tx }
import server/store
import ./access { Role }
import ./contents { Contents }
import ./findings { Findings }
import ./problems { Problem }
import ./search { Finding, Target }
import ./labels { Department, Digest }
import ./coverage
import ./searcher
import ./sweep

// A name that staff download by, and the file that it stands for today.
pub data Asset { department: Department, digest: Digest, uploaded_at: Moment }

pub data AssetIndexes { folded_name: store.Index<Text>, digest: store.Index<Digest> }

pub AssetIndexes is store.Indexes<Text, Asset> {
  fn add_keys(edit self, name: Text, asset: Asset) {
    // References ignore case, so they couldn't tell "Logo.png" from "logo.png".
    @folded_name.add_unique(name.lower_ascii())
    @digest.add(asset.digest)
  }
}

// Some bytes that were uploaded, under one name or several. They're never changed or removed, and
// have been searched for the first `searched` targets.
// An archive has to be opened even if there are none, to learn whether it has a `problem`.
pub data File {
  size: Size,
  searched: Size = 0,
  needs_opening: Bool = false,
  problem: Problem? = none,
}

// How far its search has come. Opening it comes before the first target.
pub fn File.stage(self) -> Int {
  if @needs_opening { -1 } else { @searched }
}

// An earlier release's search saw through less, so its count and its findings are dropped as the
// store opens. Whenever the search changes, raise this version and rename the table of findings.
pub File is store.Row {
  version = 4
  fn upgrade(take old: FileV3) -> File {
    _ = (old.searched, old.needs_opening, old.problem)
    File { size: old.size, searched: 0, needs_opening: true }
  }
}

data FileV3 {
  size: Size,
  searched: Size = 0,
  needs_opening: Bool = false,
  problem: Problem? = none,
}

pub FileV3 is store.Row {
  version = 3
  fn upgrade(take old: FileV2) -> FileV3 {
    _ = old.searched
    FileV3 { size: old.size, searched: 0, needs_opening: true }
  }
}

data FileV2 { size: Size, searched: Size = 0 }

pub FileV2 is store.Row {
  version = 2
  fn upgrade(take old: FileV1) -> FileV2 {
    _ = old.searched
    FileV2 { size: old.size, searched: 0 }
  }
}

data FileV1 { size: Size, searched: Size = 0 }
pub FileV1 is store.Row

pub data FileIndexes { stage: store.Index<Int> }

pub FileIndexes is store.Indexes<Digest, File> {
  fn add_keys(edit self, _digest: Digest, file: File) { @stage.add(file.stage()) }
}

pub data VersionIndexes { digest: store.Index<Digest> }

pub VersionIndexes is store.Indexes<(Text, Digest), Moment> {
  fn add_keys(edit self, key: (Text, Digest), _uploaded_at: Moment) { @digest.add(key.1) }
}

pub data TargetIndexes { target: store.Index<(Text, Text)> }

pub TargetIndexes is store.Indexes<Int, Target> {
  fn add_keys(edit self, _number: Int, target: Target) { @target.add_unique(target.key()) }
}

pub data Retirement { successor: Text, retired_at: Moment }

pub data RetirementIndexes { successor: store.Index<Text> }

pub RetirementIndexes is store.Indexes<Text, Retirement> {
  fn add_keys(edit self, _name: Text, retirement: Retirement) {
    @successor.add(retirement.successor)
  }
}

pub type State {
  pub assets: store.Table<Text, Asset, store.InMemory, AssetIndexes> = store.Table(),
  pub files: store.Table<Digest, File, store.InMemory, FileIndexes> = store.Table(),
  pub contents: Contents = Contents.new(),

  // Every file that each asset has stood for, by name and digest, and when it was first uploaded.
  pub versions: store.Table<(Text, Digest), Moment, store.InMemory, VersionIndexes> = store.Table(),
  pub retirements: store.Table<Text, Retirement, store.InMemory, RetirementIndexes> = store.Table(),

  // What to search for, numbered from 0, and what has been found in each file. See sweep.stet.
  pub targets: store.Table<Int, Target, store.InMemory, TargetIndexes> = store.Table(),
  pub findings: Findings = Findings.new(),

  // The name of each entry that a finding is inside, by its archive's digest and its number. A long
  // one is cut.
  pub entry_names: store.Table<(Digest, Int), List<u8>, store.OnDisk> = store.Table(),
}

pub State is store.Tables {
  findings as "findings_4"
  entry_names as "entry_names_2"
  removed = ["findings", "findings_2", "findings_3", "entry_names"]
}

pub fn State.asset(self, name: Str) -> Asset {
  @assets.get(name) else panic("a name that's stored is an asset's")
}

pub fn State.file(self, digest: Str) -> File {
  @files.get(digest) else panic("a digest that's stored is a file's")
}

// Returns why some of the asset's file couldn't be opened, once that has been tried.
pub fn State.problem(self, name: Str) -> Problem? { @file(@asset(name).digest).problem }

pub spec fn State.bytes(self, digest: Digest) -> [u8] {
  @contents.bytes(digest, @files.row(digest)?.size else 0)
}

pub fn State.read_file(self, digest: Digest) -> List<u8> {
  claim @files.row(digest) is not none and result == @bytes(digest)

  @contents.get(digest, @file(digest).size)
}

// Returns the names of the assets that stand for this file, or once did.
pub fn State.holders(self, digest: Str) -> List<Text> {
  @versions.all_with_key(it => it.digest, digest).keys().map(key => key.0)
}

pub fn State.first_holder(self, digest: Str) -> Text {
  claim @versions.row((result, digest)) is not none

  versions = @versions.all_with_key(it => it.digest, digest).to_list()
  ((name, _), _) = versions.min_by(it => it.1) else panic("a stored file is an asset's version")
  name
}

pub fn State.findings_in(self, digest: Str) -> List<Finding> { @findings.get(digest) }

pub fn State.entry_name(self, digest: Digest, number: Int) -> List<u8> {
  claim @entry_names.row((digest, number)) == some(result)

  @entry_names.get((digest, number)) else panic("a finding is saved with its entries' names")
}

pub const database = saved_state.Database<State>.new()

pub State is saved_state.Stored {
  keeps_members = true
  keeps_jobs = true

  fn rules(before: State, after: State, edit tx: Tx) {
    // A new table won't compile until it's listed here.
    State { assets, files, contents, versions, retirements, targets, findings, entry_names } = after

    by_designer = assets.all_changes(before.assets, (_, _, _) => tx.role >= Role.designer.rank)
    tx.guard_rule("only a designer changes an asset", by_designer)

    by_manager = retirements.all_changes(before.retirements, (_, _, _) => {
      tx.role >= Role.brand_manager.rank
    })

    tx.guard_rule("only a brand manager changes a retirement", by_manager)

    // Only admins remove members, so this leaves the store with one.
    stays_admin = tx.role < Role.admin.rank or tx.members.get(tx.user_id)?.role == Role.admin.rank
    tx.guard_rule("an admin's change leaves them an admin", stays_admin)

    // Otherwise successors could form a loop, and `catalog.replacement` would never end.
    leads_on = retirements.all_new_values(
      before.retirements,
      it => it.successor,
      successor => { not retirements.has(successor) },
    )

    tx.guard_rule("a new successor isn't retired", leads_on)

    has_file = assets.all_changes(before.assets, (_, _, asset) => {
      asset is some(kept) and files.has(kept.digest)
    })
      and files.all_changes(before.files, (_, was, file) => {
        file is some(kept) and (was is none or was?.size == kept.size)
      })

    kept_has_file = tx.keeps_rule("an asset and its file are kept", has_file)
    proved require kept_has_file

    bytes_stay = contents.has_only_grown(before.contents)
    kept_bytes_stay = tx.keeps_rule("stored bytes are never changed", bytes_stay)
    proved require kept_bytes_stay

    is_whole = files.all_changes(before.files, (digest, was, file) => {
      if was is none and file is some(new) { contents.is_whole(digest, new.size) } else { true }
    })

    tx.guard_rule("a new file has all of its bytes", is_whole)

    // Other files may still hold a copy of an earlier version.
    remembered = versions.all_changes(before.versions, (_, _, version) => version is not none)
    kept_remembered = tx.keeps_rule("no version is forgotten", remembered)
    proved require kept_remembered

    // A file's `searched` counts on the targets' numbers.
    targets_stay = targets.all_old_rows(before.targets, _ => false)
    kept_targets_stay = tx.keeps_rule("a target is never changed", targets_stay)
    proved require kept_targets_stay

    findings_stay = findings.has_only_grown(before.findings)
    kept_findings_stay = tx.keeps_rule("no finding is dropped", findings_stay)
    proved require kept_findings_stay

    names_stay = entry_names.all_old_rows(before.entry_names, _ => false)
    kept_names_stay = tx.keeps_rule("an entry's name is never changed", names_stay)
    proved require kept_names_stay

    // A new file starts at 0. A round can only have looked for targets that were there before it.
    moves_on = files.all_changes(before.files, (_, was, file) => match (was, file) {
      (none, some(new)) => new.searched == 0
      (some(earlier), some(later)) => earlier.searched <= later.searched <= before.targets.size()
      (_, none) => true
    })

    kept_moves_on = tx.keeps_rule("a file's search goes through the targets in order", moves_on)
    proved require kept_moves_on

    // The search's job is made for no user.
    by_search = tx.user_id == ""
      or (files.all_old_rows(before.files, _ => false)
        and findings.is_unchanged(before.findings)
        and entry_names.all_changes(before.entry_names, (_, _, _) => false))
    kept_by_search = tx.keeps_rule("no request records a search", by_search)
    proved require kept_by_search

    // A change that forgot this would leave every asset `checking`.
    goes_on = sweep.is_finished(after) or searcher.has_job(tx)
    tx.guard_rule("an unfinished search has a job", goes_on)

    // These are about rows that the change didn't touch too, so they're proved and never run.
    if not tx.skips_proof {
      proved require if coverage.watches_enough(before) { coverage.watches_enough(after) }
      proved require if coverage.is_well_formed(before) { coverage.is_well_formed(after) }
      proved require coverage.grows_from(after, before)
      proved require tx.user_id == ""
        or every digest: Digest { coverage.has_same_record(after, before, digest) }
    }
  }
}
