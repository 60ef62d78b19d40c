// How far each department has come.
import json { Json }
import ./coverage
import ./impact { Impact, Status }
import ./labels { Department }
import ./state { Asset, State }
import ./sweep

// The assets that have each status. `percent_clear` is of those that aren't retired.
pub data Counts {
  retired: Size = 0,
  affected: Size = 0,
  checking: Size = 0,
  unreadable: Size = 0,
  clear: Size = 0,
  percent_clear: Int,
}

pub data DepartmentProgress { department: Text, assets: Counts }

pub data Progress is Json {
  is_complete: Bool,
  total: Counts,
  departments: List<DepartmentProgress>,
}

pub fn measure(state: State) -> Progress {
  claim result.is_complete == coverage.is_over(state)
  claim result.total.are_of(statuses_in(state, state.assets.entries()))
  claim every row in result.departments {
    row.assets.are_of(
      statuses_in(state, state.assets.entries().filter(it => it.1.department == row.department))
    )
  }

  claim every (_, asset) in state.assets.entries() {
    result.departments.any(row => row.department == asset.department)
  }

  assets = state.assets.all().to_list()
  assessed = impact.assess(state, assets.map(it => it.0))
  Progress {
    is_complete: sweep.is_finished(state),
    total: count(statuses_of(state, assessed, assets)),
    departments: by_department(assets).map(((department, own)) => {
      DepartmentProgress { department, assets: count(statuses_of(state, assessed, own)) }
    }),
  }
}

// Returns each department's assets, in order of department.
fn by_department(assets: [(Text, Asset)]) -> List<(Department, List<(Text, Asset)>)> {
  claim every (department, own) in result {
    own == assets.filter(it => it.1.department == department)
  }

  claim every (_, asset) in assets { result.any(row => row.0 == asset.department) }

  var rows = assets.group_by(it => it.1.department).map((department, own) => (department, own))
  rows.sort_by(row => row.0[..])
  rows
}

spec fn statuses_in(state: State, assets: [(Text, Asset)]) -> [Status] {
  assets.map(it => impact.status_of(state, it.0))
}

fn statuses_of(state: State, assessed: Impact, assets: [(Text, Asset)]) -> List<Status> {
  claim if assessed.is_exact(state) { result == statuses_in(state, assets) }

  assets.map(it => assessed.status(state, it.0))
}

spec fn Counts.are_of(self, statuses: [Status]) -> Bool {
  @retired == statuses.count_of(:retired)
    and @affected == statuses.count_of(:affected)
    and @checking == statuses.count_of(:checking)
    and @unreadable == statuses.count_of(:unreadable)
    and @clear == statuses.count_of(:clear)
    and (@percent_clear == 100) == (@affected + @checking + @unreadable == 0)
}

fn count(statuses: [Status]) -> Counts {
  claim result.are_of(statuses)

  // Nobody is told that they're done while one of their files may be affected.
  claim (result.percent_clear == 100) == statuses.all(status => status is :clear | :retired)

  retired = statuses.count(status => status is :retired)
  affected = statuses.count(status => status is :affected)
  checking = statuses.count(status => status is :checking)
  unreadable = statuses.count(status => status is :unreadable)
  clear = statuses.count(status => status is :clear)
  in_use = affected + checking + unreadable + clear
  percent_clear = if in_use == 0 { 100 } else { clear * 100 / in_use }
  Counts { retired, affected, checking, unreadable, clear, percent_clear }
}
