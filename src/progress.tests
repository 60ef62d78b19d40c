import ./shelf { put, rebranding, settle }

test "each department's assets are counted by status" {
  progress = measure(rebranding())
  expect progress.is_complete
  expect progress.total == Counts { retired: 1, affected: 3, clear: 2, percent_clear: 40 }
  expect progress.departments.map(row => (row.department, row.assets)) == [
    ("Brand", Counts { retired: 1, affected: 1, clear: 1, percent_clear: 50 }),
    ("Sales", Counts { clear: 1, percent_clear: 100 }),
    ("Web", Counts { affected: 2, percent_clear: 0 }),
  ]
}

test "a mended file counts as clear only once it has been searched" {
  var state = rebranding()
  put(edit state, "header.html", "<header>new.png</header>", "Web")
  expect not measure(state).is_complete
  expect measure(state).departments[2].assets == Counts { checking: 2, percent_clear: 0 }
  settle(edit state)
  expect measure(state).departments[2].assets == Counts { clear: 2, percent_clear: 100 }
}

test "a percentage is rounded down" {
  expect count(List<Status>.filled(999, :clear) + [Status.affected]).percent_clear == 99
  expect count([]).percent_clear == 100
}
