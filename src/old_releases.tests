// Stand-ins for the earlier releases, so that upgrade.tests can start the server on their data.
// Each state is what its release stored, as saved/ has it, but with no indexes.
import cores
import error
import server/http { Anyone, NoLimit, Request }
import server/jobs
import server/members
import server/rules
import server/saved_state { Database, Stored, Tx }
import server/store { Table }
import server/verbs { Verbs }
import ./access { Role }
import ./contents { Contents }
import ./problems { Problem }
import ./search { Finding, Form, Target }
import ./state { Asset, Retirement, State }

// Runs an earlier release on its open store, once `add_rows` has filled that.
pub fn run<S: Stored>(database: Database<S>, add_rows: saved_state.Edit<S, ()>) {
  members.add_admin_from_env("ADMIN_NAME", "ADMIN_PASSWORD", database, role: Role.admin.rank)
  database.change(rules.no_caller(), add_rows)
  cores.each(1, _ => {
    http.serve(
      "127.0.0.1",
      8090,
      http.Config {},
      request => members.identify_caller(request, database.members()),
      http.coded_errors,
      router => add_old_routes(edit router, database),
      store: database.upkeep(),
    )
  })
}

data OldRounds {}
OldRounds is jobs.Queue { name = "search_rounds" }

// A stand-in lets members log in. It can't search, so if it has a job, every try of that fails.
fn add_old_routes<S: Stored>(edit router: http.Router<Text>, database: Database<S>) {
  router.with(members.slow, group => {
    group.write("POST /login", (_: Anyone<NoLimit>, request: Request) => {
      members.log_in_by_name(request, database)
    })
  })

  options = jobs.Options { waits: [1s, 5s, 30s], give_up: :not_ever }
  router.background(() => {
    OldRounds {}.run_calls(database, :exact, _ => fail error.other("too large"), options)
  })
}

// No release has changed these tables.
fn copy_catalog(
  state: State,
  edit assets: Table<Text, Asset>,
  edit versions: Table<(Text, Text), Moment>,
  edit retirements: Table<Text, Retirement>,
  edit targets: Table<Int, Target>,
) {
  for (name, asset) in state.assets.all().to_list() { assets.insert(name, asset) }
  for (key, time) in state.versions.all().to_list() { versions.insert(key, time) }
  for (name, pair) in state.retirements.all().to_list() { retirements.insert(name, pair) }
  for (number, target) in state.targets.all().to_list() { targets.insert(number, target) }
}

// Each file is recorded as searched for every target. `make_row` takes its size and that count.
fn copy_files<FileRow: store.Row + Copy + Owned>(
  state: State,
  edit files: Table<Text, FileRow>,
  edit contents: Contents,
  make_row: fn(Size, Size) -> FileRow,
) {
  for (digest, file) in state.files.all().to_list() {
    files.insert(digest, make_row(file.size, state.targets.size()))
    contents.add(digest, state.read_file(digest))
  }
}

// Version 1 is the first release's.
pub data FileV1 { size: Size, searched: Size = 0 }
pub data FindingV1 { target: Target, form: Form, offset: Int, is_escaped: Bool = false }

pub type StateV1 {
  assets: Table<Text, Asset> = Table(),
  files: Table<Text, FileV1> = Table(),
  contents: Contents = Contents.new(),
  versions: Table<(Text, Text), Moment> = Table(),
  retirements: Table<Text, Retirement> = Table(),
  targets: Table<Int, Target> = Table(),
  pub findings: Table<Text, List<FindingV1>> = Table(),
}

pub StateV1 is store.Tables

pub StateV1 is Stored {
  keeps_members = true
  keeps_jobs = true

  fn rules(_before: StateV1, _after: StateV1, edit _tx: Tx) {}
}

pub const database_v1 = Database<StateV1>.new()

pub fn StateV1.copy_from(edit self, state: State) {
  copy_catalog(state, edit @assets, edit @versions, edit @retirements, edit @targets)
  copy_files(state, edit @files, edit @contents, (size, searched) => FileV1 { size, searched })
}

// Version 2 has the same fields, and another name for its table of findings. A stand-in starts on
// an empty disk, so its `upgrade` never runs.
pub data FileV2 { size: Size, searched: Size = 0 }

pub FileV2 is store.Row {
  version = 2
  fn upgrade(take old: Size) -> FileV2 { FileV2 { size: old } }
}

pub type StateV2 {
  assets: Table<Text, Asset> = Table(),
  files: Table<Text, FileV2> = Table(),
  contents: Contents = Contents.new(),
  versions: Table<(Text, Text), Moment> = Table(),
  retirements: Table<Text, Retirement> = Table(),
  targets: Table<Int, Target> = Table(),
  pub findings_2: Table<Text, List<FindingV1>> = Table(),
}

pub StateV2 is store.Tables

pub StateV2 is Stored {
  keeps_members = true
  keeps_jobs = true

  fn rules(_before: StateV2, _after: StateV2, edit _tx: Tx) {}
}

pub const database_v2 = Database<StateV2>.new()

pub fn StateV2.copy_from(edit self, state: State) {
  copy_catalog(state, edit @assets, edit @versions, edit @retirements, edit @targets)
  copy_files(state, edit @files, edit @contents, (size, searched) => FileV2 { size, searched })
}

// Version 3 adds what archives need: a file's problem, a finding's entries, and their names.
pub data FileV3 {
  size: Size,
  searched: Size = 0,
  needs_opening: Bool = false,
  problem: Problem? = none,
}

pub FileV3 is store.Row {
  version = 3
  fn upgrade(take old: FileV2) -> FileV3 { FileV3 { size: old.size, searched: old.searched } }
}

pub type StateV3 {
  assets: Table<Text, Asset> = Table(),
  files: Table<Text, FileV3> = Table(),
  contents: Contents = Contents.new(),
  versions: Table<(Text, Text), Moment> = Table(),
  retirements: Table<Text, Retirement> = Table(),
  targets: Table<Int, Target> = Table(),
  pub findings_3: Table<Text, List<Finding>> = Table(),
  pub entry_names: Table<(Text, Int), List<u8>, store.OnDisk> = Table(),
}

pub StateV3 is store.Tables

pub StateV3 is Stored {
  keeps_members = true
  keeps_jobs = true

  fn rules(_before: StateV3, _after: StateV3, edit _tx: Tx) {}
}

pub const database_v3 = Database<StateV3>.new()

pub fn StateV3.copy_from(edit self, state: State) {
  copy_catalog(state, edit @assets, edit @versions, edit @retirements, edit @targets)
  copy_files(state, edit @files, edit @contents, (size, searched) => FileV3 { size, searched })
}

// Leaves the search unfinished, with a job that keeps failing.
pub fn StateV3.stall(edit self, edit tx: Tx) {
  for digest in @files.all().keys() {
    _ = @files.update(digest, file => { file.searched = 2 })
  }

  OldRounds {}.add(edit tx, "search", "")
}
