// Orders things so that each comes after what it contains or references, as far as that's possible.
//
// Pages often reference each other, and then no order suits every link. In such a cycle, copies
// still decide. Even copies form a cycle if two assets hold earlier versions of each other, and
// then the smaller file goes first, since a file is smaller than one that has a copy of it.
import graph { Graph }

// A link from an outer node to an inner one.
pub type Link = (Int, Int)

// Nodes have the same group if their copies and references make a cycle. Its first number counts
// hints as links too, and its second orders the nodes of a cycle that only a hint closes.
pub type Group = (Int, Int)

// Nodes are in order of their ranks.
pub data Rank { group: Group, copy_group: Int, size: Int }

pub fn Rank.key(self) -> (Group, Int, Int) { (@group, @copy_group, @size) }

// Returns a rank for each node, given each one's size. A hint is a link that gives way in a cycle,
// so it can't cost a copy or a reference its place.
pub fn ranks(sizes: [Int], copies: [Link], references: [Link], hints: [Link] = []) -> List<Rank> {
  claim result.size == sizes.size
  claim every link in copies + references { result[link.1].group <= result[link.0].group }
  claim every link in copies { result[link.1].copy_group <= result[link.0].copy_group }
  claim every node, size in sizes { result[node].size == size }
  claim every link in copies {
    if sizes[link.1] < sizes[link.0] { result[link.1].key() < result[link.0].key() }
  }

  with_hints = cycle_numbers(sizes.size, copies + references + hints)
  groups = cycle_numbers(sizes.size, copies + references)
  copy_groups = cycle_numbers(sizes.size, copies)
  List.filled_by(sizes.size, node => {
    Rank {
      group: (with_hints[node], groups[node]),
      copy_group: copy_groups[node],
      size: sizes[node],
    }
  })
}

// Numbers the nodes so that a link leads to a lower number, or to the same one within a cycle.
fn cycle_numbers(node_count: Size, links: [Link]) -> List<u32> {
  claim result.size == node_count
  claim every link in links {
    0 <= link.0 < node_count and 0 <= link.1 < node_count and result[link.1] <= result[link.0]
  }

  linked = Graph.from_edges(node_count, links) else panic("every link joins two of the nodes")
  numbers = copy linked.strongly_connected_components().labels

  // The library doesn't prove this of its components.
  if not links.all(((outer, inner)) => numbers[inner] <= numbers[outer]) {
    panic("a link never leads to a later component")
  }

  numbers
}
