// Why ranks that follow each link between two nodes also follow the copies, references and waits
// between files and names.
part of ranking

// This is `follows_links` for nodes.
spec fn follows_node_links(state: State, ranks: Map<Node, Rank>) -> Bool {
  every outer: Node, inner: Node {
    if ranks.get(outer) is some(later) and ranks.get(inner) is some(earlier) {
      (if waits.is_reference_link(state, outer, inner) { earlier.group <= later.group })
        and if waits.is_copy_link(state, outer, inner) {
          earlier.group <= later.group and earlier.copy_group <= later.copy_group
        }
    }
  }
}

proof fn links_are_followed(
  state: State,
  assessed: Impact,
  by_node: Map<Node, Rank>,
  ranks: Map<Target, Rank>,
) {
  require assessed.is_exact(state) and follows_node_links(state, by_node)
  require every digest: Digest {
    by_node.has(:copy_of(digest)) == assessed.tainted.has(:file(digest))
  }

  require every target: Target {
    if ranks.get(target) is some(rank) {
      assessed.tainted.has(target) and by_node.get(:itself(target)) == some(rank)
    }
  }

  claim follows_links(state, ranks)

  prove every outer: Target, inner: Target {
    if ranks.get(outer) is some(later)
        and ranks.get(inner) is some(earlier)
        and not waits.is_retired_name(state, outer)
        and waits.has_copy_of(state, outer, inner) {
      earlier.group <= later.group and earlier.copy_group <= later.copy_group
    }
  } by {
    copy_is_linked(state, assessed, by_node, outer, inner)
  }
}

// A file reaches what it has a copy of in two links, by way of the copied file's `copy_of`.
proof fn copy_is_linked(
  state: State,
  assessed: Impact,
  ranks: Map<Node, Rank>,
  outer: Target,
  inner: Target,
) {
  require assessed.is_exact(state) and follows_node_links(state, ranks)
  require every digest: Digest {
    ranks.has(:copy_of(digest)) == assessed.tainted.has(:file(digest))
  }

  require assessed.tainted.has(outer) and ranks.has(:itself(outer)) and ranks.has(:itself(inner))
  require not waits.is_retired_name(state, outer) and waits.has_copy_of(state, outer, inner)
  claim ranks[:itself(inner)].group <= ranks[:itself(outer)].group
    and ranks[:itself(inner)].copy_group <= ranks[:itself(outer)].copy_group

  prove waits.is_copy_link(state, :itself(outer), :itself(inner)) or any digest: Digest {
    ranks.has(:copy_of(digest))
      and waits.is_copy_link(state, :itself(outer), :copy_of(digest))
      and waits.is_copy_link(state, :copy_of(digest), :itself(inner))
  }
}

// This is `follows_waits` for nodes, and for single links.
spec fn has_true_levels(state: State, strength: Strength, ranks: Map<Node, Rank>) -> Bool {
  every outer: Node, inner: Node {
    if ranks.get(outer) is some(later) and ranks.get(inner) is some(earlier) {
      (if waits.is_link(state, strength, outer, inner) {
        level(earlier, strength) <= level(later, strength)
      })
        and if level(earlier, strength) == level(later, strength) {
          waits.is_led_to(state, strength, outer, inner)
        }
    }
  }
}

// Whether these are just the links between the numbered nodes.
spec fn are_links(
  state: State,
  strength: Strength,
  nodes: [Node],
  numbers: Map<Node, Int>,
  numbered: [Link],
) -> Bool {
  (every link in numbered {
    nodes.get(link.0) is some(outer)
      and nodes.get(link.1) is some(inner)
      and waits.is_link(state, strength, outer, inner)
  })
    and every outer: Node, inner: Node {
      if numbers.get(outer) is some(from)
          and numbers.get(inner) is some(to)
          and waits.is_link(state, strength, outer, inner) {
        numbered.has((from, to))
      }
    }
}

proof fn levels_are_true(
  state: State,
  strength: Strength,
  nodes: [Node],
  numbers: Map<Node, Int>,
  numbered: [Link],
  ranks: [Rank],
  by_node: Map<Node, Rank>,
) {
  require every node in nodes { waits.is_tainted_node(state, node) }
  require are_links(state, strength, nodes, numbers, numbered)
  require ranks.size == nodes.size
  require order.numbers_cycles(ranks.map(rank => level(rank, strength)), numbered)
  require every node: Node {
    if by_node.get(node) is some(rank) {
      numbers.get(node) is some(at) and nodes.get(at) == some(node) and ranks[at] == rank
    }
  }

  claim has_true_levels(state, strength, by_node)

  prove every outer: Node, inner: Node {
    if by_node.has(outer)
        and by_node.has(inner)
        and level(by_node[outer], strength) == level(by_node[inner], strength) {
      waits.is_led_to(state, strength, outer, inner)
    }
  } by {
    a_level_is_a_cycle(
      state,
      strength,
      nodes,
      numbered,
      ranks.map(rank => level(rank, strength)),
      numbers[outer],
      numbers[inner],
    )
  }
}

// What a node leads to is a closed part, so it has all the nodes of its level.
proof fn a_level_is_a_cycle(
  state: State,
  strength: Strength,
  nodes: [Node],
  numbered: [Link],
  levels: [Int],
  from: Int,
  to: Int,
) {
  require every node in nodes { waits.is_tainted_node(state, node) }
  require every link in numbered {
    nodes.get(link.0) is some(outer)
      and nodes.get(link.1) is some(inner)
      and waits.is_link(state, strength, outer, inner)
  }

  require levels.size == nodes.size and order.numbers_cycles(levels, numbered)
  require 0 <= from < nodes.size and 0 <= to < nodes.size and levels[from] == levels[to]
  claim waits.is_led_to(state, strength, nodes[from], nodes[to])

  start = nodes[from]
  part = order.Part { has: nodes.map(node => waits.is_led_to(state, strength, start, node)) }
  waits.route_leads(state, strength, Route { nodes: [start] }, start, start)
  prove every link in numbered {
    if waits.is_led_to(state, strength, start, nodes[link.0]) {
      waits.is_led_to(state, strength, start, nodes[link.1])
    }
  } by {
    waits.route_goes_on(state, strength, start, nodes[link.0], nodes[link.1])
  }

  prove part.is_closed(numbered)
  prove order.splits_no_number(levels, part)
}

spec fn ranks_tainted_nodes(state: State, assessed: Impact, by_node: Map<Node, Rank>) -> Bool {
  assessed.is_exact(state)
    and reaches_each_asset(state, assessed)
    and (every target: Target { by_node.has(:itself(target)) == assessed.tainted.has(target) })
    and (every digest: Digest {
      by_node.has(:copy_of(digest)) == assessed.tainted.has(:file(digest))
    })
    and every strength: Strength { has_true_levels(state, strength, by_node) }
}

proof fn waits_are_followed(
  state: State,
  assessed: Impact,
  by_node: Map<Node, Rank>,
  ranks: Map<Target, Rank>,
) {
  require ranks_tainted_nodes(state, assessed, by_node)
  require every target: Target {
    if ranks.get(target) is some(rank) { by_node.get(:itself(target)) == some(rank) }
  }

  claim follows_waits(state, ranks)

  prove every strength: Strength, route: Route, outer: Text, inner: Text {
    if ranks.get(:name(outer)) is some(later)
        and ranks.get(:name(inner)) is some(earlier)
        and state.assets.row(inner) is not none
        and waits.is_route(
          state,
          strength,
          route.nodes,
          :itself(:name(outer)),
          :itself(:name(inner)),
        ) {
      is_no_later(earlier, later, strength)
    }
  } by {
    levels_fall_along(state, assessed, by_node, strength, route.nodes, :itself(:name(outer)), inner)
  }
}

proof fn levels_fall_along(
  state: State,
  assessed: Impact,
  by_node: Map<Node, Rank>,
  strength: Strength,
  route: [Node],
  outer: Node,
  inner: Text,
) {
  require ranks_tainted_nodes(state, assessed, by_node) and state.assets.row(inner) is not none
  require waits.is_route(state, strength, route, outer, :itself(:name(inner)))
    and by_node.has(outer)
  decreases route.size
  claim by_node.get(:itself(:name(inner))) is some(earlier)
    and is_no_later(earlier, by_node[outer], strength)

  if route.size > 1 {
    next = route[1]

    // A name on the way is an asset's, since it's the last or it leads on.
    prove if next is :itself(:name(name)) { state.assets.row(name) is not none }

    prove by_node.has(next)
    prove waits.is_link(state, :successor, outer, next)
    prove strength is :successor or waits.is_link(state, :hint, outer, next)
    prove is_no_later(by_node[next], by_node[outer], strength)
    levels_fall_along(state, assessed, by_node, strength, route[1..], next, inner)
  }
}
