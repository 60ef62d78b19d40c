// How far each department has come.
import json { Json }
import ./impact { Status }
import ./state { State }
import ./sweep

// The assets that have each status. `percent_clear` is of those that aren't retired.
pub data Counts {
  retired: Size = 0,
  affected: Size = 0,
  checking: Size = 0,
  clear: Size = 0,
  percent_clear: Int,
}

pub data DepartmentProgress { department: Text, assets: Counts }

pub data Progress is Json {
  is_complete: Bool,
  total: Counts,
  departments: List<DepartmentProgress>,
}

pub fn measure(state: State) -> Progress {
  names = state.assets.all().keys()
  assessed = impact.assess(state, names)
  var all = List<Status>(), by_department = Map<Text, List<Status>>()
  for name in names {
    status = assessed.status(state, name)
    all.push(status)
    by_department.get_or_insert(state.asset(name).department, []).push(status)
  }

  departments = by_department.map((department, statuses) => {
    DepartmentProgress { department, assets: count(statuses) }
  })

  Progress {
    is_complete: sweep.is_finished(state),
    total: count(all),
    departments: departments.sorted_by(row => row.department[..]),
  }
}

fn count(statuses: [Status]) -> Counts {
  // Nobody is told that they're done while one of their files may be affected.
  claim (result.percent_clear == 100) == statuses.all(status => status is :clear | :retired)

  retired = statuses.count(status => status is :retired)
  affected = statuses.count(status => status is :affected)
  checking = statuses.count(status => status is :checking)
  clear = statuses.count(status => status is :clear)
  in_use = affected + checking + clear
  percent_clear = if in_use == 0 { 100 } else { clear * 100 / in_use }
  Counts { retired, affected, checking, clear, percent_clear }
}
