// Laws about what a set holds, and the arcs that it lists.
import ../arcs { Arc, ArcSet, Circle }

pub proof fn no_set_is_both_empty_and_full(set: ArcSet) {
  claim not (set.is_empty() and set.is_full())
}

pub proof fn no_fewer_arcs_make_the_same_set(circle: Circle, given: [Arc]) {
  require every arc in given { arc.first.circle == circle }
  claim ArcSet.of(circle, given).arcs().size <= given.size

  set = ArcSet.of(circle, given)
  if not set.is_full() {
    prove every arc in set.arcs() { set.holds(arc.first.tick) }

    // A listed arc starts just after a gap, so one of the given arcs has to start there too.
    prove every arc in set.arcs() {
      any other in given { other.first.tick == arc.first.tick }
    }

    pigeonhole(set.arcs(), arc => arc.first.tick, given.map(arc => arc.first.tick))
  }
}
