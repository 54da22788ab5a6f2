// Laws about saving a set as pairs, and loading it.
import ../arcs { ArcSet, Circle }

// So no two sets of a circle save alike, and the full circle never comes back as the empty set.
pub proof fn a_saved_set_loads_as_itself(set: ArcSet) {
  claim ArcSet.of_pairs(set.circle, set.pairs()) == set

  if ArcSet.of_pairs(set.circle, set.pairs()) is some(loaded) {
    arcs.sets_with_the_same_ticks_are_equal(loaded, set)
  }
}

pub proof fn order_and_repeats_never_change_a_loaded_set(
  circle: Circle,
  a: [(Int, Int)],
  b: [(Int, Int)],
) {
  require every pair in a { b.has(pair) }
  require every pair in b { a.has(pair) }
  claim ArcSet.of_pairs(circle, a) == ArcSet.of_pairs(circle, b)

  if ArcSet.of_pairs(circle, a) is some(one) and ArcSet.of_pairs(circle, b) is some(other) {
    arcs.sets_with_the_same_ticks_are_equal(one, other)
  }
}
