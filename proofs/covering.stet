// Laws about covering arcs.
import ../arcs { Arc, Position, Turn }

pub proof fn order_and_repeats_never_change_a_covering_arc(a: [Position], b: [Position]) {
  require every position in a { b.has(position) and position.circle == a[0].circle }
  require every position in b { a.has(position) }
  claim Arc.covering(a) == Arc.covering(b)
}

pub proof fn no_gap_is_wider_than_the_one_left_out(positions: [Position], gap: Arc) {
  require positions.size > 0
  require every position in positions {
    position.circle == gap.first.circle and not gap.contains(position)
  }

  claim Arc.covering(positions) is some(arc) and gap.size() <= gap.first.circle.period - arc.size()

  // The rest of the circle is an arc that holds them all.
  rest = gap.end().through(gap.first.rotated(Turn(-1)))
  prove rest.covers(positions)
}
