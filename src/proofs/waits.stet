// Why a step comes after each one that it waits for, unless they wait for each other.
part of plan

// The number in a rank's group that counts the waits of this strength and all stronger ones.
spec fn level(rank: Rank, strength: Strength) -> Int {
  match strength {
    :successor => rank.group.with_successors
    :hint => rank.group.with_hints
    :firm => rank.group.firm
  }
}

// A wait counts at its own level, and at each one that's compared before that.
spec fn is_no_later(earlier: Rank, later: Rank, strength: Strength) -> Bool {
  earlier.group.with_successors <= later.group.with_successors
    and (strength is :successor or earlier.group.with_hints <= later.group.with_hints)
    and level(earlier, strength) <= level(later, strength)
}

spec fn reaches_each_asset(state: State, assessed: Impact) -> Bool {
  every name: Text {
    if state.assets.row(name) is not none { assessed.reached.has(:name(name)) }
  }
}

// Whether no wait leads to a later level, and assets share one only if they wait for each other.
spec fn follows_waits(state: State, ranks: Map<Target, Rank>) -> Bool {
  every strength: Strength, outer: Text, inner: Text {
    if ranks.get(:name(outer)) is some(later)
        and ranks.get(:name(inner)) is some(earlier)
        and state.assets.row(inner) is not none {
      if waits_for(state, strength, outer, inner) {
        is_no_later(earlier, later, strength)
      } else {
        level(earlier, strength) != level(later, strength)
      }
    }
  }
}

// The same for nodes, and for single links.
spec fn has_true_levels(state: State, strength: Strength, ranks: Map<Node, Rank>) -> Bool {
  every outer: Node, inner: Node {
    if ranks.get(outer) is some(later) and ranks.get(inner) is some(earlier) {
      (if waits.is_link(state, strength, outer, inner) {
        level(earlier, strength) <= level(later, strength)
      })
        and if level(earlier, strength) == level(later, strength) {
          waits.is_led_to(state, strength, outer, inner)
        }
    }
  }
}

// Whether these are just the links between the numbered nodes.
spec fn are_links(
  state: State,
  strength: Strength,
  nodes: [Node],
  numbers: Map<Node, Int>,
  numbered: [Link],
) -> Bool {
  (every link in numbered {
    nodes.get(link.0) is some(outer)
      and nodes.get(link.1) is some(inner)
      and waits.is_link(state, strength, outer, inner)
  })
    and every outer: Node, inner: Node {
      if numbers.get(outer) is some(from)
          and numbers.get(inner) is some(to)
          and waits.is_link(state, strength, outer, inner) {
        numbered.has((from, to))
      }
    }
}

proof fn levels_are_true(
  state: State,
  strength: Strength,
  nodes: [Node],
  numbers: Map<Node, Int>,
  numbered: [Link],
  ranks: [Rank],
  by_node: Map<Node, Rank>,
) {
  require every node in nodes { waits.is_tainted_node(state, node) }
  require are_links(state, strength, nodes, numbers, numbered)
  require ranks.size == nodes.size
  require order.numbers_cycles(ranks.map(rank => level(rank, strength)), numbered)
  require every node: Node {
    if by_node.get(node) is some(rank) {
      numbers.get(node) is some(at) and nodes.get(at) == some(node) and ranks[at] == rank
    }
  }

  claim has_true_levels(state, strength, by_node)

  prove every outer: Node, inner: Node {
    if by_node.has(outer)
        and by_node.has(inner)
        and level(by_node[outer], strength) == level(by_node[inner], strength) {
      waits.is_led_to(state, strength, outer, inner)
    }
  } by {
    a_level_is_a_cycle(
      state,
      strength,
      nodes,
      numbered,
      ranks.map(rank => level(rank, strength)),
      numbers[outer],
      numbers[inner],
    )
  }
}

// What a node leads to is a closed part, so it has all the nodes of its level.
proof fn a_level_is_a_cycle(
  state: State,
  strength: Strength,
  nodes: [Node],
  numbered: [Link],
  levels: [Int],
  from: Int,
  to: Int,
) {
  require every node in nodes { waits.is_tainted_node(state, node) }
  require every link in numbered {
    nodes.get(link.0) is some(outer)
      and nodes.get(link.1) is some(inner)
      and waits.is_link(state, strength, outer, inner)
  }

  require levels.size == nodes.size and order.numbers_cycles(levels, numbered)
  require 0 <= from < nodes.size and 0 <= to < nodes.size and levels[from] == levels[to]
  claim waits.is_led_to(state, strength, nodes[from], nodes[to])

  start = nodes[from]
  part = order.Part { has: nodes.map(node => waits.is_led_to(state, strength, start, node)) }
  waits.route_leads(state, strength, Route { nodes: [start] }, start, start)
  prove every link in numbered {
    if waits.is_led_to(state, strength, start, nodes[link.0]) {
      waits.is_led_to(state, strength, start, nodes[link.1])
    }
  } by {
    waits.route_goes_on(state, strength, start, nodes[link.0], nodes[link.1])
  }

  prove part.is_closed(numbered)
  prove order.splits_no_number(levels, part)
}

spec fn ranks_tainted_nodes(state: State, assessed: Impact, by_node: Map<Node, Rank>) -> Bool {
  assessed.is_exact(state)
    and reaches_each_asset(state, assessed)
    and (every target: Target { by_node.has(:itself(target)) == assessed.tainted.has(target) })
    and (every digest: Digest {
      by_node.has(:copy_of(digest)) == assessed.tainted.has(:file(digest))
    })
    and every strength: Strength { has_true_levels(state, strength, by_node) }
}

proof fn waits_are_followed(
  state: State,
  assessed: Impact,
  by_node: Map<Node, Rank>,
  ranks: Map<Target, Rank>,
) {
  require ranks_tainted_nodes(state, assessed, by_node)
  require every target: Target {
    if ranks.get(target) is some(rank) { by_node.get(:itself(target)) == some(rank) }
  }

  claim follows_waits(state, ranks)

  prove every strength: Strength, route: Route, outer: Text, inner: Text {
    if ranks.get(:name(outer)) is some(later)
        and ranks.get(:name(inner)) is some(earlier)
        and state.assets.row(inner) is not none
        and waits.is_route(
          state,
          strength,
          route.nodes,
          :itself(:name(outer)),
          :itself(:name(inner)),
        ) {
      is_no_later(earlier, later, strength)
    }
  } by {
    levels_fall_along(state, assessed, by_node, strength, route.nodes, :itself(:name(outer)), inner)
  }
}

proof fn levels_fall_along(
  state: State,
  assessed: Impact,
  by_node: Map<Node, Rank>,
  strength: Strength,
  route: [Node],
  outer: Node,
  inner: Text,
) {
  require ranks_tainted_nodes(state, assessed, by_node) and state.assets.row(inner) is not none
  require waits.is_route(state, strength, route, outer, :itself(:name(inner)))
    and by_node.has(outer)
  decreases route.size
  claim by_node.get(:itself(:name(inner))) is some(earlier)
    and is_no_later(earlier, by_node[outer], strength)

  if route.size > 1 {
    next = route[1]

    // A name on the way is an asset's, since it's the last or it leads on.
    prove if next is :itself(:name(name)) { state.assets.row(name) is not none }

    prove by_node.has(next)
    prove waits.is_link(state, :successor, outer, next)
    prove strength is :successor or waits.is_link(state, :hint, outer, next)
    prove is_no_later(by_node[next], by_node[outer], strength)
    levels_fall_along(state, assessed, by_node, strength, route[1..], next, inner)
  }
}

proof fn a_shared_group_is_a_cycle(state: State, ranks: Map<Target, Rank>, ranked: [(Text, Rank)]) {
  require follows_waits(state, ranks)
  require every (name, rank) in ranked {
    ranks.get(:name(name)) == some(rank) and state.assets.row(name) is not none
  }

  claim every i in 0..ranked.size {
    every j in 0..ranked.size {
      if ranked[i].1.group == ranked[j].1.group {
        wait_for_each_other(state, ranked[i].0, ranked[j].0)
      }
    }
  }
}

proof fn a_needed_successor_is_waited_for(state: State) {
  claim every name: Text, successor: Text {
    if report.needs_successor(state, name, successor) and is_step(state, successor) {
      waits_for(state, :successor, name, successor)
    }
  } by {
    (outer, inner) = (Node.itself(:name(name)), Node.itself(:name(successor)))
    waits.route_leads(state, :successor, Route { nodes: [outer, inner] }, outer, inner)
  }
}
