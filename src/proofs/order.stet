// Why a search from one node of each number shows that its nodes lead to each other.
part of order

// Whether each link from a node with this mark leads to another with it.
spec fn keeps_marks(links: [Link], part: Part, mark: Bool) -> Bool {
  every link in links {
    if part.has.get(link.0) == some(mark) { part.has.get(link.1) == some(mark) }
  }
}

// Whether each node that was reached is its own root, or has a link from an earlier one.
spec fn is_search(root_of: [Int], links: [Link], reached: [Int]) -> Bool {
  every at, node in reached {
    0 <= node < root_of.size
      and (root_of[node] == node or any earlier in 0..at { links.has((reached[earlier], node)) })
  }
}

proof fn mark_spreads(
  root_of: [Int],
  links: [Link],
  reached: [Int],
  part: Part,
  mark: Bool,
  at: Int,
) {
  require every link in links { root_of.get(link.0) == root_of.get(link.1) }
  require is_search(root_of, links, reached) and keeps_marks(links, part, mark)
  require 0 <= at < reached.size and part.has.get(root_of[reached[at]]) == some(mark)
  decreases at
  claim part.has.get(reached[at]) == some(mark)

  prove every earlier in 0..at {
    if links.has((reached[earlier], reached[at])) { part.has.get(reached[earlier]) == some(mark) }
  } by {
    mark_spreads(root_of, links, reached, part, mark, earlier)
  }
}
