// Orders things so that each comes after what it contains or references, as far as that's possible.
//
// Pages often reference each other, and then no order suits every link. In such a cycle, copies
// still decide. Even copies form a cycle if two assets hold earlier versions of each other, and
// then the lighter file goes first, since a file is lighter than one that has a copy of it.
part proofs/order

import graph { Graph }

// A link from an outer node to an inner one.
pub type Link = (Int, Int)

// Gives each item its position as a number, by which links can refer to it.
pub fn number_each<T: Key + Copy>(items: [T]) -> Map<T, Int> {
  claim are_numbers(items, result)

  var numbers = Map<T, Int>()
  for number, item in items { numbers[item] = number }
  numbers
}

pub spec fn are_numbers<T: Key>(items: [T], numbers: Map<T, Int>) -> Bool {
  every item: T {
    match numbers.get(item) {
      some(number) => items.get(number) == some(item)
      none => not items.has(item)
    }
  }
}

// Nodes have the same group if their copies and references make a cycle. Each field numbers the
// cycles that some of the links make, and groups are compared by their fields in this order.
pub data Group {
  // This counts every link.
  with_successors: Int,

  // This leaves out the successors, so it orders a cycle that only a successor closes.
  with_hints: Int,

  // This counts just copies and references, so it orders a cycle that only a hint closes.
  firm: Int,
}

pub Group is Ordered

// Nodes are in order of their ranks.
pub data Rank { group: Group, copy_group: Int, weight: Int }

pub fn Rank.key(self) -> (Group, Int, Int) { (@group, @copy_group, @weight) }

// Returns a rank for each node, given each one's weight. A hint is a link that gives way in a
// cycle, so it can't cost a copy or a reference its place. A link to a successor gives way to a
// hint too.
pub fn ranks(
  weights: [Int],
  copies: [Link],
  references: [Link],
  hints: [Link] = [],
  successors: [Link] = [],
) -> List<Rank> {
  claim result.size == weights.size
  claim every link in copies + references { result[link.1].group <= result[link.0].group }
  claim every link in copies { result[link.1].copy_group <= result[link.0].copy_group }
  claim every node, weight in weights { result[node].weight == weight }
  claim every link in copies {
    if weights[link.1] < weights[link.0] { result[link.1].key() < result[link.0].key() }
  }

  claim numbers_cycles(
    result.map(rank => rank.group.with_successors),
    copies + references + hints + successors,
  )
  claim numbers_cycles(result.map(rank => rank.group.with_hints), copies + references + hints)
  claim numbers_cycles(result.map(rank => rank.group.firm), copies + references)

  with_successors = cycle_numbers(weights.size, copies + references + hints + successors)
  with_hints = cycle_numbers(weights.size, copies + references + hints)
  firm = cycle_numbers(weights.size, copies + references)
  copy_groups = cycle_numbers(weights.size, copies)
  List.filled_by(weights.size, node => {
    Rank {
      group: Group {
        with_successors: with_successors[node],
        with_hints: with_hints[node],
        firm: firm[node],
      },
      copy_group: copy_groups[node],
      weight: weights[node],
    }
  })
}

// Returns each node's size, raised as far as it takes to be over that of each node that it holds.
// Nodes that hold each other weigh the same.
pub fn weights_from(sizes: [Int], holds: [Link]) -> List<Int> {
  claim result.size == sizes.size
  claim every link in holds { result[link.1] <= result[link.0] }
  claim every part: Part {
    if part.has.size == sizes.size and part.is_closed(holds) {
      every link in holds {
        if result[link.1] == result[link.0] { part.has.get(link.1) == part.has.get(link.0) }
      }
    }
  }

  cycles = cycle_numbers(sizes.size, holds)
  var by_cycle = List.filled(sizes.size, 0)
  for node, size in sizes { by_cycle[cycles[node]] = max(by_cycle[cycles[node]], size) }

  // A link leads to an earlier cycle, whose weight is settled by then.
  in_order = holds.sorted_by(link => cycles[link.0])
  for done, (outer, inner) in in_order {
    invariant every i in 0..done { is_raised(cycles, by_cycle, in_order[i]) }

    (heavy, light) = (cycles[outer], cycles[inner])
    if light != heavy { by_cycle[heavy] = max(by_cycle[heavy], by_cycle[light] + 1) }
  }

  cycles.map(cycle => by_cycle[cycle])
}

spec fn is_raised(cycles: [Int], by_cycle: [Int], link: Link) -> Bool {
  cycles.get(link.0) is some(outer)
    and cycles.get(link.1) is some(inner)
    and (inner == outer
      or (by_cycle.get(inner) is some(light)
        and by_cycle.get(outer) is some(heavy)
        and light < heavy))
}

// Some of the nodes: `has` says of each whether it's among them.
pub spec data Part { has: List<Bool> }

// Whether no link leads out of the part.
pub spec fn Part.is_closed(self, links: [Link]) -> Bool {
  every link in links {
    if @has.get(link.0) == some(true) { @has.get(link.1) == some(true) }
  }
}

// Whether each link leads to a lower number, or to the same one within a cycle. Nodes that share a
// number lead to each other, so a closed part has all of them or none.
pub spec fn numbers_cycles(numbers: [Int], links: [Link]) -> Bool {
  (every link in links {
    0 <= link.0 < numbers.size and 0 <= link.1 < numbers.size and numbers[link.1] <= numbers[link.0]
  })
    and every part: Part {
      if part.has.size == numbers.size and part.is_closed(links) { splits_no_number(numbers, part) }
    }
}

pub spec fn splits_no_number(numbers: [Int], part: Part) -> Bool {
  every a in 0..numbers.size {
    every b in 0..numbers.size {
      if numbers[a] == numbers[b] { part.has.get(a) == part.has.get(b) }
    }
  }
}

fn cycle_numbers(node_count: Size, links: [Link]) -> List<Int> {
  claim result.size == node_count and numbers_cycles(result, links)

  numbers = graph_of(node_count, links).strongly_connected_components().labels.map(it => Int(it))

  // The library proves neither of these of its components.
  if not links.all(((outer, inner)) => numbers[inner] <= numbers[outer]) {
    panic("a link never leads to a later component")
  }

  if not are_cycles(numbers, links) { panic("a component's nodes lead to each other") }
  numbers
}

fn graph_of(node_count: Size, links: [Link]) -> Graph {
  Graph.from_edges(node_count, links) else panic("every link joins two of the nodes")
}

// Whether one node of each number leads to all the others, and they all lead back to it.
fn are_cycles(numbers: [Int], links: [Link]) -> Bool {
  claim every part: Part {
    if result and part.has.size == numbers.size and part.is_closed(links) {
      splits_no_number(numbers, part)
    }
  }

  var roots = List.filled(numbers.size, 0)
  for node, number in numbers { roots[number] = node }
  root_of = numbers.map(number => roots[number])
  within = links.filter(((outer, inner)) => root_of[outer] == root_of[inner])
  back = within.map(((outer, inner)) => (inner, outer))
  prove every part: Part {
    if part.has.size == numbers.size and part.is_closed(links) {
      keeps_marks(within, part, true) and keeps_marks(back, part, false)
    }
  }

  roots_reach_all(root_of, within) and roots_reach_all(root_of, back)
}

fn roots_reach_all(root_of: [Int], links: [Link]) -> Bool {
  proved require every link in links { root_of.get(link.0) == root_of.get(link.1) }
  claim every part: Part, mark: Bool {
    if result and keeps_marks(links, part, mark) {
      every node, root in root_of {
        if part.has.get(root) == some(mark) { part.has.get(node) == some(mark) }
      }
    }
  }

  if not root_of.all(root => root_of[root] == root) { return false }
  reached = graph_of(root_of.size, links).reachable(root_of).map(node => Int(node))
  prove is_search(root_of, links, reached)
  prove every part: Part, mark: Bool, at: Int {
    if 0 <= at < reached.size
        and keeps_marks(links, part, mark)
        and part.has.get(root_of[reached[at]]) == some(mark) {
      part.has.get(reached[at]) == some(mark)
    }
  } by {
    mark_spreads(root_of, links, reached, part, mark, at)
  }

  var is_reached = List.filled(root_of.size, false)
  for node in reached {
    invariant every other, is_so in is_reached {
      if is_so { reached.has(other) }
    }

    is_reached[node] = true
  }

  is_reached.all(it => it)
}
