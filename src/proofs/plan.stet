// Why ranks that follow each link put the plan's steps in order, however long a chain is.
part of plan

spec fn is_ranking(state: State, assessed: Impact, ranks: Map<Target, Rank>) -> Bool {
  assessed.is_exact(state)
    and ranking.follows_links(state, ranks)
    and ranking.follows_nesting(state, ranks)
    and every target: Target { ranks.has(target) == assessed.tainted.has(target) }
}

proof fn steps_are_ranked(state: State, assessed: Impact, ranks: Map<Target, Rank>) {
  require is_ranking(state, assessed, ranks)
  claim every outer: Text, inner: Text { is_ranked_right(state, ranks, outer, inner) } by {
    prove every chain: Chain {
      if waits.is_dependency(state, chain.targets, outer, inner)
          and ranks.get(:name(outer)) is some(later)
          and ranks.get(:name(inner)) is some(earlier) {
        earlier.group <= later.group
      }
    } by {
      dependency_ranks_no_later(state, assessed, ranks, chain.targets, outer, inner)
    }

    prove every chain: Chain {
      if is_step(state, outer)
          and is_step(state, inner)
          and waits.is_embedding(state, chain.targets, outer, inner)
          and ranks.get(:name(outer)) is some(later)
          and ranks.get(:name(inner)) is some(earlier) {
        is_before(state, earlier, later, outer, inner)
      }
    } by {
      copy_ranks_first(state, assessed, ranks, chain.targets, outer, inner)
    }
  }
}

spec fn is_ranked_right(state: State, ranks: Map<Target, Rank>, outer: Text, inner: Text) -> Bool {
  if ranks.get(:name(outer)) is some(later) and ranks.get(:name(inner)) is some(earlier) {
    (if depends_on(state, outer, inner) { earlier.group <= later.group })
      and if is_step(state, outer) and is_step(state, inner) and embeds(state, outer, inner) {
        is_before(state, earlier, later, outer, inner)
      }
  }
}

spec fn is_before(state: State, earlier: Rank, later: Rank, outer: Text, inner: Text) -> Bool {
  earlier.group <= later.group
    and earlier.copy_group <= later.copy_group
    and (earlier.weight < later.weight or embeds(state, inner, outer))
}

proof fn dependency_ranks_no_later(
  state: State,
  assessed: Impact,
  ranks: Map<Target, Rank>,
  chain: [Target],
  outer: Text,
  inner: Text,
) {
  require is_ranking(state, assessed, ranks) and waits.is_dependency(state, chain, outer, inner)
  require ranks.has(:name(outer)) and ranks.has(:name(inner))
  claim ranks[:name(inner)].group <= ranks[:name(outer)].group

  last = chain[chain.size - 1]
  prove every digest: Text {
    if impact.leads_to(state, last, :file(digest)) and impact.is_tainted(state, :file(digest)) {
      impact.is_tainted(state, last)
    }
  } by {
    impact.taint_spreads(state, last, :file(digest))
  }

  ranks_fall_along(state, assessed, ranks, chain)
}

proof fn copy_ranks_first(
  state: State,
  assessed: Impact,
  ranks: Map<Target, Rank>,
  chain: [Target],
  outer: Text,
  inner: Text,
) {
  require is_ranking(state, assessed, ranks)
  require is_step(state, outer)
    and is_step(state, inner)
    and waits.is_embedding(state, chain, outer, inner)
  require ranks.has(:name(outer)) and ranks.has(:name(inner))
  claim is_before(state, ranks[:name(inner)], ranks[:name(outer)], outer, inner)

  // The file that holds the copy has a link of its own to the inner asset's name.
  (holder, copied) = (chain[chain.size - 2], chain[chain.size - 1])
  impact.taint_comes_from_inside(state, :name(inner))
  impact.taint_spreads(state, holder, copied)
  prove waits.has_copy_of(state, holder, :name(inner))
  ranks_fall_along(state, assessed, ranks, [Target.name(outer)] + chain[..chain.size - 1])
  weights_fall_along(state, assessed, ranks, chain)
  if ranks[copied].weight == ranks[chain[0]].weight {
    embedding_goes_back(state, Chain { targets: chain }, outer, inner)
  }
}

proof fn ranks_fall_along(
  state: State,
  assessed: Impact,
  ranks: Map<Target, Rank>,
  chain: [Target],
) {
  require is_ranking(state, assessed, ranks) and impact.is_chain(state, chain)
  require every target in chain { not waits.is_retired_name(state, target) }
  require assessed.reached.has(chain[0]) and impact.is_tainted(state, chain[chain.size - 1])
  decreases chain.size
  claim ranks.get(chain[0]) is some(first)
    and ranks.get(chain[chain.size - 1]) is some(last)
    and last.group <= first.group
    and if (every i in 1..chain.size { chain[i] is :file(_) }) {
      last.copy_group <= first.copy_group
    }

  if chain.size > 1 {
    ranks_fall_along(state, assessed, ranks, chain[1..])
    impact.taint_spreads(state, chain[0], chain[1])
  }
}

proof fn weights_fall_along(
  state: State,
  assessed: Impact,
  ranks: Map<Target, Rank>,
  chain: [Target],
) {
  require is_ranking(state, assessed, ranks) and impact.is_chain(state, chain)
  require every target in chain { target is :file(_) }
  require assessed.reached.has(chain[0]) and impact.is_tainted(state, chain[chain.size - 1])
  decreases chain.size
  claim ranks.get(chain[0]) is some(first)
    and ranks.get(chain[chain.size - 1]) is some(last)
    and last.weight <= first.weight
    and if last.weight == first.weight {
      nesting.holds(
        state,
        impact.file_in(state, chain[chain.size - 1]),
        impact.file_in(state, chain[0]),
      )
    }

  if chain.size > 1 {
    weights_fall_along(state, assessed, ranks, chain[1..])
    impact.taint_spreads(state, chain[0], chain[1])
    (first, next, last) = (
      impact.file_in(state, chain[0]),
      impact.file_in(state, chain[1]),
      impact.file_in(state, chain[chain.size - 1]),
    )
    if ranks[chain[chain.size - 1]].weight == ranks[chain[0]].weight {
      nesting.holding_adds_up(state, last, next, first)
    }
  }
}

// If the inner file holds the outer one, then either they're one file or there's a chain back.
proof fn embedding_goes_back(state: State, chain: Chain, outer: Text, inner: Text) {
  require waits.is_embedding(state, chain.targets, outer, inner)
  require nesting.holds(
    state,
    impact.file_in(state, :name(inner)),
    impact.file_in(state, :name(outer)),
  )
  claim embeds(state, inner, outer)
}

proof fn a_shared_group_is_a_cycle(state: State, ranks: Map<Target, Rank>, ranked: [(Text, Rank)]) {
  require ranking.follows_waits(state, ranks)
  require every (name, rank) in ranked {
    ranks.get(:name(name)) == some(rank) and state.assets.row(name) is not none
  }

  claim every i in 0..ranked.size {
    every j in 0..ranked.size {
      if ranked[i].1.group == ranked[j].1.group {
        wait_for_each_other(state, ranked[i].0, ranked[j].0)
      }
    }
  }
}

proof fn a_needed_successor_is_waited_for(state: State) {
  claim every name: Text, successor: Text {
    if successors.needs_successor(state, name, successor) and is_step(state, successor) {
      waits_for(state, :successor, name, successor)
    }
  } by {
    (outer, inner) = (Node.itself(:name(name)), Node.itself(:name(successor)))
    waits.route_leads(state, :successor, Route { nodes: [outer, inner] }, outer, inner)
  }
}
