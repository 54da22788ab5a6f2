// Laws that relate several calls. This file is only here for its proofs, and users can't import it.
import ./arcs { Position, Turn }

pub proof fn no_turn_is_shorter_than_the_shortest(start: Position, turn: Turn) {
  claim Int(start.turn_to(start.rotated(turn), :shortest)).abs() <= max(Int(turn), -Int(turn))
}
