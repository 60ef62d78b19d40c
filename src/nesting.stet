// Weighs files so that each is heavier than those that it has a copy of. Their sizes would do,
// except that an archive may be smaller than what it holds, and a crafted one may even hold itself.
import ./impact { Chain }
import ./labels { Digest }
import ./order { Link }
import ./search { Target }
import ./state { State }

// Whether these are one file, or a chain of copies leads from the outer one to the inner.
pub spec fn holds(state: State, outer: Digest, inner: Digest) -> Bool {
  opaque
  any chain: Chain { is_copy_chain(state, chain.targets, outer, inner) }
}

pub spec fn is_copy_chain(state: State, chain: [Target], outer: Digest, inner: Digest) -> Bool {
  impact.is_chain(state, chain)
    and (every target in chain { target is :file(_) })
    and chain[0] == :file(outer)
    and chain[chain.size - 1] == :file(inner)
}

// Whether a copied file is lighter than its container, or else weighs the same and holds it too.
pub spec fn are_weights(state: State, weights: Map<Digest, Int>) -> Bool {
  every outer: Digest, inner: Digest {
    if weights.has(outer)
        and weights.has(inner)
        and impact.leads_to(state, :file(outer), :file(inner)) {
      is_lighter(state, weights, outer, inner)
    }
  }
}

pub spec fn is_lighter(
  state: State,
  weights: Map<Digest, Int>,
  outer: Digest,
  inner: Digest,
) -> Bool {
  weights.get(outer) is some(heavy)
    and weights.get(inner) is some(light)
    and (light < heavy or (light == heavy and holds(state, inner, outer)))
}

pub fn weigh(state: State, files: Set<Digest>) -> Map<Digest, Int> {
  claim every digest: Digest { result.has(digest) == files.has(digest) }
  claim are_weights(state, result)

  digests = files.keys()
  numbers = order.number_each(digests)
  links = copies(state, digests, numbers)
  weights = order.weights_from(digests.map(digest => state.file(digest).size), links)
  var by_digest = Map<Digest, Int>()
  for digest, number in numbers { by_digest[digest] = weights[number] }
  prove every digest: Digest {
    by_digest.get(digest) == numbers.get(digest).map(number => weights[number])
  }

  prove every link in links {
    if weights[link.1] == weights[link.0] { holds(state, digests[link.1], digests[link.0]) }
  } by {
    held_files_are_closed(state, digests, links, digests[link.1])
  }

  by_digest
}

spec fn are_copies(state: State, digests: [Digest], links: [Link]) -> Bool {
  every link in links {
    digests.get(link.0) is some(outer)
      and digests.get(link.1) is some(inner)
      and impact.leads_to(state, :file(outer), :file(inner))
  }
}

// Links each file to those of the others that it has a copy of.
fn copies(state: State, digests: [Digest], numbers: Map<Digest, Int>) -> List<Link> {
  proved require order.are_numbers(digests, numbers)
  claim are_copies(state, digests, result)
  claim every from, outer in digests {
    every inner: Digest {
      if numbers.get(inner) is some(to) and impact.leads_to(state, :file(outer), :file(inner)) {
        result.has((from, to))
      }
    }
  }

  var links = List<Link>()
  for from, outer in digests {
    links.append(impact.inner_targets(state, :file(outer)).filter_map(target => {
      :file(inner) = target else return none
      (from, try numbers.get(inner))
    }))
  }

  links
}

spec fn held_by(state: State, digests: [Digest], outer: Digest) -> order.Part {
  order.Part { has: digests.map(inner => holds(state, outer, inner)) }
}

proof fn held_files_are_closed(state: State, digests: [Digest], links: [Link], start: Digest) {
  require are_copies(state, digests, links)
  claim holds(state, start, start) and held_by(state, digests, start).is_closed(links)

  holds_itself(state, start)
  prove every link in links {
    if holds(state, start, digests[link.0]) { holds(state, start, digests[link.1]) }
  } by {
    (outer, inner) = (digests[link.0], digests[link.1])
    chain_holds(state, Chain { targets: [:file(outer), :file(inner)] }, outer, inner)
    holding_adds_up(state, start, outer, inner)
  }
}

proof fn holds_itself(state: State, digest: Digest) {
  claim holds(state, digest, digest)

  chain_holds(state, Chain { targets: [:file(digest)] }, digest, digest)
}

proof fn chain_holds(state: State, chain: Chain, outer: Digest, inner: Digest) {
  require is_copy_chain(state, chain.targets, outer, inner)
  claim holds(state, outer, inner)
}

pub proof fn holding_adds_up(state: State, outer: Digest, middle: Digest, inner: Digest) {
  require holds(state, outer, middle) and holds(state, middle, inner)
  claim holds(state, outer, inner)

  prove every first: Chain, second: Chain {
    if is_copy_chain(state, first.targets, outer, middle)
        and is_copy_chain(state, second.targets, middle, inner) {
      holds(state, outer, inner)
    }
  } by {
    chain_holds(state, Chain { targets: first.targets + second.targets[1..] }, outer, inner)
  }
}
