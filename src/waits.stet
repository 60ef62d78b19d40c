// What it means for one asset to wait for another. The plan's claims are stated in these terms, and
// ranking.stet works out an order that suits them. There's no code here.
import ./impact { Chain }
import ./labels { Digest }
import ./report
import ./search { Target }
import ./state { State }
import ./successors

// Whether a chain of copies leads from one asset's current file to the other's.
pub spec fn embeds(state: State, outer: Text, inner: Text) -> Bool {
  opaque
  any chain: Chain { is_embedding(state, chain.targets, outer, inner) }
}

pub spec fn is_embedding(state: State, chain: [Target], outer: Text, inner: Text) -> Bool {
  impact.is_chain(state, chain)
    and chain.size > 1
    and (every target in chain { target is :file(_) })
    and impact.leads_to(state, :name(outer), chain[0])
    and impact.leads_to(state, :name(inner), chain[chain.size - 1])
}

// Whether a chain of copies and references leads from one asset to the other's name, or to a copy
// of it that has to be replaced, without going through a retired name.
pub spec fn depends_on(state: State, outer: Text, inner: Text) -> Bool {
  opaque
  any chain: Chain { is_dependency(state, chain.targets, outer, inner) }
}

pub spec fn is_dependency(state: State, chain: [Target], outer: Text, inner: Text) -> Bool {
  impact.is_chain(state, chain)
    and (every target in chain { not is_retired_name(state, target) })
    and chain[0] == :name(outer)
    and (chain[chain.size - 1] == :name(inner)
      or has_copy_of(state, chain[chain.size - 1], :name(inner)))
}

pub spec fn has_copy_of(state: State, outer: Target, inner: Target) -> Bool {
  match inner {
    :file(_) => impact.leads_to(state, outer, inner) and impact.is_tainted(state, inner)
    :name(name) => outer is :file(_) and any digest: Text {
      impact.leads_to(state, outer, :file(digest))
        and impact.is_tainted(state, :file(digest))
        and is_source(state, name, digest)
    }
  }
}

pub spec fn is_retired_name(state: State, target: Target) -> Bool {
  target is :name(_) and impact.is_retired(state, target)
}

// What's ranked. That's files as well as names, since a chain may go through a version that no
// asset has now. A file's containers reach its assets through one `copy_of`, since there may be
// thousands of each, and so millions of pairs.
pub type Node = itself(Target) | copy_of(Digest)

// Copies and references are firm. A weaker wait gives way in a cycle.
pub type Strength = firm | hint | successor

pub spec fn is_link(state: State, strength: Strength, outer: Node, inner: Node) -> Bool {
  is_copy_link(state, outer, inner)
    or is_reference_link(state, outer, inner)
    or (strength is not :firm and is_hint(state, outer, inner))
    or (strength is :successor and is_successor_link(state, outer, inner))
}

pub spec fn is_copy_link(state: State, outer: Node, inner: Node) -> Bool {
  match (outer, inner) {
    (:itself(:name(name)), :itself(file)) =>
      impact.leads_to(state, :name(name), file) and not is_retired_name(state, :name(name))
    (:itself(:file(container)), :copy_of(digest)) =>
      impact.leads_to(state, :file(container), :file(digest))
    (:copy_of(digest), :itself(:file(copied))) => copied == digest
    (:copy_of(digest), :itself(:name(name))) => is_source(state, name, digest)
    else => false
  }
}

// Whether the asset has this file now, or is the one that a finding of the file names.
spec fn is_source(state: State, name: Text, digest: Text) -> Bool {
  impact.leads_to(state, :name(name), :file(digest))
    or name == report.asset_of(state, :file(digest))
}

pub spec fn is_reference_link(state: State, outer: Node, inner: Node) -> Bool {
  outer is :itself(file)
    and inner is :itself(:name(name))
    and impact.leads_to(state, file, :name(name))
}

// A retired name leads to its file, and a copy to each asset that has ever had that file.
pub spec fn is_hint(state: State, outer: Node, inner: Node) -> Bool {
  match (outer, inner) {
    (:itself(name), :itself(file)) =>
      is_retired_name(state, name) and impact.leads_to(state, name, file)
    (:copy_of(digest), :itself(:name(name))) => state.versions.row((name, digest)) is not none
    else => false
  }
}

pub spec fn is_successor_link(state: State, outer: Node, inner: Node) -> Bool {
  outer is :itself(:name(name))
    and inner is :itself(:name(successor))
    and successors.needs_successor(state, name, successor)
}

pub spec data Route { nodes: List<Node> }

// Whether a chain of waits leads from one asset to the other, with none weaker than `strength`.
pub spec fn waits_for(state: State, strength: Strength, outer: Text, inner: Text) -> Bool {
  is_led_to(state, strength, :itself(:name(outer)), :itself(:name(inner)))
}

pub spec fn wait_for_each_other(state: State, one: Text, other: Text) -> Bool {
  waits_for(state, :firm, one, other) and waits_for(state, :firm, other, one)
}

pub spec fn is_led_to(state: State, strength: Strength, outer: Node, inner: Node) -> Bool {
  opaque
  any route: Route { is_route(state, strength, route.nodes, outer, inner) }
}

pub spec fn is_route(
  state: State,
  strength: Strength,
  route: [Node],
  outer: Node,
  inner: Node,
) -> Bool {
  route.size > 0
    and route[0] == outer
    and route[route.size - 1] == inner
    and every i in 1..route.size {
      is_link(state, strength, route[i - 1], route[i]) and is_tainted_node(state, route[i])
    }
}

pub spec fn is_tainted_node(state: State, node: Node) -> Bool {
  match node {
    :itself(target) => impact.is_tainted(state, target)
    :copy_of(digest) => impact.is_tainted(state, :file(digest))
  }
}

pub proof fn route_leads(state: State, strength: Strength, route: Route, outer: Node, inner: Node) {
  require is_route(state, strength, route.nodes, outer, inner)
  claim is_led_to(state, strength, outer, inner)
}

pub proof fn route_goes_on(
  state: State,
  strength: Strength,
  start: Node,
  outer: Node,
  inner: Node,
) {
  require is_led_to(state, strength, start, outer)
  require is_link(state, strength, outer, inner) and is_tainted_node(state, inner)
  claim is_led_to(state, strength, start, inner)

  prove every route: Route {
    if is_route(state, strength, route.nodes, start, outer) {
      is_led_to(state, strength, start, inner)
    }
  } by {
    route_leads(state, strength, Route { nodes: route.nodes + [inner] }, start, inner)
  }
}
