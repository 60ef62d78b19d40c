fn in_order(sizes: [Int], copies: [Link], references: [Link]) -> List<Int> {
  ranked = ranks(sizes, copies, references)
  List.filled_by(sizes.size, node => node).sorted_by(node => ranked[node].key())
}

test "an inner node comes first, even if it's larger" {
  expect in_order([1, 2, 3], [(0, 1)], [(1, 2)]) == [2, 1, 0]
}

test "in a cycle, a copy counts for more than a reference or a size" {
  expect in_order([1, 2], [(0, 1)], [(1, 0)]) == [1, 0]
  expect in_order([2, 1], [(1, 0)], [(0, 1)]) == [0, 1]
}

test "in a cycle of copies, the lighter file comes first" {
  expect in_order([2, 1], [(0, 1), (1, 0)], []) == [1, 0]
  expect in_order([1, 2], [(0, 1), (1, 0)], []) == [0, 1]
}

test "a hint is followed, unless it would make a cycle" {
  (outer, inner) = each((0, 1), (1, 0))
  ranked = match each(0..3) {
    0 => ranks([0; 2], [], [], [(outer, inner)])
    1 => ranks([0; 2], [], [(outer, inner)], [(inner, outer)])
    else => ranks([0; 2], [(outer, inner)], [], [(inner, outer)])
  }

  expect ranked[inner].group < ranked[outer].group
}

test "a hint in a cycle still counts for a node outside that cycle" {
  (outer, inner) = each((0, 1), (1, 0))
  ranked = ranks([0; 4], [], [(outer, 2), (3, 2), (3, inner)], [(2, 3)])
  expect ranked[inner].group < ranked[outer].group
}

test "a link to a successor is followed, unless it would make a cycle with a reference or a hint" {
  (outer, inner) = each((0, 1), (1, 0))
  ranked = match each(0..3) {
    0 => ranks([0; 2], [], [], [], [(outer, inner)])
    1 => ranks([0; 2], [], [], [(outer, inner)], [(inner, outer)])
    else => ranks([0; 2], [], [(outer, inner)], [], [(inner, outer)])
  }

  expect ranked[inner].group < ranked[outer].group
}

test "a node weighs its size, unless it holds one that's as heavy" {
  expect weights_from([30, 20, 10], [(0, 1), (1, 2)]) == [30, 20, 10]
  expect weights_from([10, 20, 30], [(0, 1), (1, 2)]) == [32, 31, 30]
  expect weights_from([1, 5, 7, 2], [(0, 1), (1, 2), (2, 1), (3, 3)]) == [8, 7, 7, 2]
}

type Node = Int where 0 <= it < 5

test "two nodes share a group just if each leads to the other" (links: List<(Node, Node)>) {
  var leads = List.filled_by(5, a => List.filled_by(5, b => a == b))
  for (outer, inner) in links { leads[outer][inner] = true }
  for via in 0..5 {
    for a in 0..5 {
      for b in 0..5 {
        leads[a][b] = leads[a][b] or (leads[a][via] and leads[via][b])
      }
    }
  }

  ranked = ranks([0; 5], [], links.map(((outer, inner)) => (Int(outer), Int(inner))))
  for a in 0..5 {
    for b in 0..5 {
      expect (ranked[a].group == ranked[b].group) == (leads[a][b] and leads[b][a])
    }
  }
}

test "nodes that don't lead to each other aren't taken for a cycle" {
  expect are_cycles([0, 0, 1], [(0, 1), (1, 0), (2, 0)])
  expect not are_cycles([0, 0], [each((0, 1), (1, 0), (0, 0))])
  expect not are_cycles([0, 0, 1], [(0, 1), (1, 2), (2, 0)])
}
