// Ranks the retired and affected files and names for the plan. It makes the graph of the links that
// waits.stet defines, and order.stet ranks that graph's nodes.
part proofs/ranking

import ./impact { Impact }
import ./labels { Digest }
import ./nesting
import ./order { Link, Rank }
import ./report
import ./search { Target }
import ./state { State }
import ./successors
import ./waits { Node, Route, Strength, waits_for }

pub fn rank_tainted(state: State, assessed: Impact) -> Map<Target, Rank> {
  proved require assessed.is_exact(state) and reaches_each_asset(state, assessed)
  claim every target: Target { result.has(target) == assessed.tainted.has(target) }
  claim follows_links(state, result) and follows_waits(state, result)
  claim follows_nesting(state, result)

  targets = assessed.tainted.keys()
  weights = nesting.weigh(state, Set.of(targets.map(target => impact.file_of(state, target))))
  by_node = rank_nodes(state, nodes_for(targets), weights)
  ranks = own_ranks(targets, by_node)
  proof links_are_followed(state, assessed, by_node, ranks)
  proof waits_are_followed(state, assessed, by_node, ranks)
  ranks
}

// Whether no link leads to a later group, and no copy to a later copy group, except from a retired
// name.
pub spec fn follows_links(state: State, ranks: Map<Target, Rank>) -> Bool {
  every outer: Target, inner: Target {
    if ranks.get(outer) is some(later)
        and ranks.get(inner) is some(earlier)
        and not waits.is_retired_name(state, outer) {
      (if impact.leads_to(state, outer, inner) { earlier.group <= later.group })
        and if waits.has_copy_of(state, outer, inner) {
          earlier.group <= later.group and earlier.copy_group <= later.copy_group
        }
    }
  }
}

// Whether a name weighs what its file does, and a copied file less than its container, unless it
// holds that too.
pub spec fn follows_nesting(state: State, ranks: Map<Target, Rank>) -> Bool {
  every outer: Target, inner: Target {
    if ranks.get(outer) is some(later)
        and ranks.get(inner) is some(earlier)
        and inner is :file(copied)
        and impact.leads_to(state, outer, inner) {
      match outer {
        :name(_) => earlier.weight == later.weight
        :file(container) => earlier.weight < later.weight
          or (earlier.weight == later.weight and nesting.holds(state, copied, container))
      }
    }
  }
}

// Whether no wait leads to a later level, and assets share one only if they wait for each other.
pub spec fn follows_waits(state: State, ranks: Map<Target, Rank>) -> Bool {
  every strength: Strength, outer: Text, inner: Text {
    if ranks.get(:name(outer)) is some(later)
        and ranks.get(:name(inner)) is some(earlier)
        and state.assets.row(inner) is not none {
      if waits_for(state, strength, outer, inner) {
        is_no_later(earlier, later, strength)
      } else {
        level(earlier, strength) != level(later, strength)
      }
    }
  }
}

// The number in a rank's group that counts the waits of this strength and all stronger ones.
spec fn level(rank: Rank, strength: Strength) -> Int {
  match strength {
    :successor => rank.group.with_successors
    :hint => rank.group.with_hints
    :firm => rank.group.firm
  }
}

// A wait counts at its own level, and at each one that's compared before that.
spec fn is_no_later(earlier: Rank, later: Rank, strength: Strength) -> Bool {
  earlier.group.with_successors <= later.group.with_successors
    and (strength is :successor or earlier.group.with_hints <= later.group.with_hints)
    and level(earlier, strength) <= level(later, strength)
}

pub spec fn reaches_each_asset(state: State, assessed: Impact) -> Bool {
  every name: Text {
    if state.assets.row(name) is not none { assessed.reached.has(:name(name)) }
  }
}

fn own_ranks(targets: [Target], by_node: Map<Node, Rank>) -> Map<Target, Rank> {
  claim every target: Target { result.has(target) == targets.has(target) }
  claim every target: Target {
    if result.get(target) is some(rank) { by_node.get(:itself(target)) == some(rank) }
  }

  var ranks = Map<Target, Rank>()
  for target in targets { ranks[target] = by_node[:itself(target)] }
  ranks
}

fn nodes_for(targets: [Target]) -> List<Node> {
  claim every target: Target { result.has(:itself(target)) == targets.has(target) }
  claim every digest: Digest { result.has(:copy_of(digest)) == targets.has(:file(digest)) }

  targets.map(target => Node.itself(target)) + copies_of(targets)
}

fn copies_of(targets: [Target]) -> List<Node> {
  claim every node: Node {
    result.has(node) == (node is :copy_of(digest) and targets.has(:file(digest)))
  }

  targets.filter_map(target => if target is :file(digest) { Node.copy_of(digest) } else { none })
}

fn rank_nodes(state: State, nodes: [Node], weights: Map<Digest, Int>) -> Map<Node, Rank> {
  proved require every node in nodes { waits.is_tainted_node(state, node) }
  claim every node: Node { result.has(node) == nodes.has(node) }
  claim follows_node_links(state, result)
  claim every target: Target {
    if result.get(:itself(target)) is some(rank) {
      weights.get(impact.file_in(state, target)) == some(rank.weight)
    }
  }

  claim every strength: Strength { has_true_levels(state, strength, result) }

  numbers = order.number_each(nodes)
  replacements = successors.replacements(state)
  copies = links(state, replacements, nodes, numbers, :copied)
  references = links(state, replacements, nodes, numbers, :reference)
  hints = links(state, replacements, nodes, numbers, :hint)
  successor_links = links(state, replacements, nodes, numbers, :successor)
  ranks = order.ranks(
    nodes.map(node => weight_of(state, weights, node)),
    copies,
    references,
    hints,
    successor_links,
  )
  prove every outer: Node, inner: Node {
    if numbers.get(outer) is some(from) and numbers.get(inner) is some(to) {
      (if waits.is_copy_link(state, outer, inner) { copies.has((from, to)) })
        and if waits.is_reference_link(state, outer, inner) { references.has((from, to)) }
    }
  }

  prove are_links(state, :firm, nodes, numbers, copies + references)
  prove are_links(state, :hint, nodes, numbers, copies + references + hints)
  spec all_links = copies + references + hints + successor_links
  prove are_links(state, :successor, nodes, numbers, all_links)

  var by_node = Map<Node, Rank>()
  for node, number in numbers { by_node[node] = ranks[number] }
  prove every node: Node {
    by_node.get(node) == numbers.get(node).map(number => ranks[number])
  }

  proof levels_are_true(state, :firm, nodes, numbers, copies + references, ranks, by_node)
  proof levels_are_true(state, :hint, nodes, numbers, copies + references + hints, ranks, by_node)
  proof levels_are_true(state, :successor, nodes, numbers, all_links, ranks, by_node)
  by_node
}

type LinkKind = copied | reference | hint | successor

spec fn is_link_of_kind(state: State, kind: LinkKind, outer: Node, inner: Node) -> Bool {
  match kind {
    :copied => waits.is_copy_link(state, outer, inner)
    :reference => waits.is_reference_link(state, outer, inner)
    :hint => waits.is_hint(state, outer, inner)
    :successor => waits.is_successor_link(state, outer, inner)
  }
}

// Links each node to those of its inner ones that are numbered too.
fn links(
  state: State,
  replacements: Map<Target, Text>,
  nodes: [Node],
  numbers: Map<Node, Int>,
  kind: LinkKind,
) -> List<Link> {
  proved require successors.are_replacements(state, replacements)
  claim every from, outer in nodes {
    every inner: Node {
      if numbers.get(inner) is some(to) and is_link_of_kind(state, kind, outer, inner) {
        result.has((from, to))
      }
    }
  }

  claim every link in result {
    nodes.get(link.0) is some(outer) and any inner: Node {
      numbers.get(inner) == some(link.1) and is_link_of_kind(state, kind, outer, inner)
    }
  }

  var found = List<Link>()
  for from, outer in nodes {
    inners = match kind {
      :copied => copied_in(state, outer)
      :reference => named_in(state, outer)
      :hint => hints_for(state, outer)
      :successor => successors_for(state, replacements, outer)
    }

    found.append(inners.filter_map(inner => (from, try numbers.get(inner))))
  }

  found
}

fn named_in(state: State, outer: Node) -> List<Node> {
  claim every inner: Node {
    result.has(inner) == waits.is_reference_link(state, outer, inner)
  }

  :itself(target) = outer else return []
  impact.inner_targets(state, target)
    .filter(inner => inner is :name(_))
    .map(name => Node.itself(name))
}

// A copy of any version of an asset has to be replaced by the mended one, so that goes first.
fn copied_in(state: State, outer: Node) -> List<Node> {
  claim every inner: Node { result.has(inner) == waits.is_copy_link(state, outer, inner) }

  match outer {
    :itself(:name(name)) if state.retirements.has(name) => []
    :itself(:name(name)) => [:itself(:file(state.asset(name).digest))]
    :itself(file) => copies_of(impact.inner_targets(state, file))
    :copy_of(digest) => {
      var sources = state.assets.all_with_key(it => it.digest, digest).keys()
      sources.push(report.asset_of(state, :file(digest)))
      var inners = sources.map(name => Node.itself(:name(name)))
      inners.push(:itself(:file(digest)))
      inners
    }
  }
}

// Returns what had better come first, though it needn't. A reference to a retired asset is replaced
// whatever that asset holds, and an asset that once had a copied file may never have been copied.
fn hints_for(state: State, outer: Node) -> List<Node> {
  claim every inner: Node { result.has(inner) == waits.is_hint(state, outer, inner) }

  match outer {
    :itself(:name(name)) if state.retirements.has(name) => [
      :itself(:file(state.asset(name).digest)),
    ]
    :itself(_) => []
    :copy_of(digest) => state.holders(digest).map(name => Node.itself(:name(name)))
  }
}

// Only an asset waits for a successor. Nobody edits a retired file or an earlier version, so a wait
// of theirs could only make a false cycle.
fn successors_for(state: State, replacements: Map<Target, Text>, outer: Node) -> List<Node> {
  proved require successors.are_replacements(state, replacements)
  claim every inner: Node {
    result.has(inner) == waits.is_successor_link(state, outer, inner)
  }

  :itself(:name(name)) = outer else return []
  successors.needed_successors(state, replacements, name)
    .map(successor => Node.itself(:name(successor)))
}

fn weight_of(state: State, weights: Map<Digest, Int>, node: Node) -> Int {
  claim if node is :itself(target) { weights.get(impact.file_in(state, target)) == some(result) }

  match node {
    :itself(target) => weights[impact.file_of(state, target)]
    :copy_of(digest) => weights[digest]
  }
}
