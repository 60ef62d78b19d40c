// Weighs files so that each is heavier than those that it has a copy of. Their sizes would do,
// except that an archive may be smaller than what it holds, and a crafted one may even hold itself.
import ./impact { Chain }
import ./labels { Digest }
import ./order { Link }
import ./search { Target }
import ./state { State }

// Whether these are one file, or a chain of copies leads from the outer one to the inner.
pub spec fn holds(state: State, outer: Digest, inner: Digest) -> Bool {
  opaque
  any chain: Chain { is_copy_chain(state, chain.targets, outer, inner) }
}

pub spec fn is_copy_chain(state: State, chain: [Target], outer: Digest, inner: Digest) -> Bool {
  impact.is_chain(state, chain)
    and (every target in chain { target is :file(_) })
    and chain[0] == :file(outer)
    and chain[chain.size - 1] == :file(inner)
}

// Whether a copied file is lighter than its container, or else weighs the same and holds it too.
pub spec fn are_weights(state: State, weights: Map<Digest, Int>) -> Bool {
  every outer: Digest, inner: Digest {
    if weights.has(outer)
        and weights.has(inner)
        and impact.leads_to(state, :file(outer), :file(inner)) {
      is_lighter(state, weights, outer, inner)
    }
  }
}

pub spec fn is_lighter(
  state: State,
  weights: Map<Digest, Int>,
  outer: Digest,
  inner: Digest,
) -> Bool {
  weights.get(outer) is some(heavy)
    and weights.get(inner) is some(light)
    and (light < heavy or (light == heavy and holds(state, inner, outer)))
}

pub fn weigh(state: State, files: Set<Digest>) -> Map<Digest, Int> {
  claim every digest: Digest { result.has(digest) == files.has(digest) }
  claim are_weights(state, result)

  digests = files.keys()
  var numbers = Map<Digest, Int>()
  for number, digest in digests { numbers[digest] = number }
  weights = order.weights_from(
    digests.map(digest => state.file(digest).size),
    copies(state, digests, numbers),
  )
  var by_digest = Map<Digest, Int>()
  for digest, number in numbers { by_digest[digest] = weights[number] }
  by_digest
}

fn copies(state: State, digests: [Digest], numbers: Map<Digest, Int>) -> List<Link> {
  var links = List<Link>()
  for outer, digest in digests {
    links.append(impact.inner_targets(state, :file(digest)).filter_map(target => {
      :file(inner) = target else return none
      (outer, try numbers.get(inner))
    }))
  }

  links
}
