#!/bin/sh
# Shows that a user's program can't mix up positions, turns and bare numbers, or change a value's
# parts. These mistakes mustn't compile, so no ordinary test can hold them.
set -eu

mkdir -p tmp
program=tmp/misuse.stet
trap 'rm -f "$program"' EXIT
status=0

# Checks a program that has this one statement, and leaves the compiler's words in $report.
compiles() {
  cat > "$program" <<END
import arcs

pub const untyped_tick = 90
pub const typed_tick: Int = 90

pub fn attempt(
  edit position: arcs.Position,
  edit arc: arcs.Arc,
  edit set: arcs.ArcSet,
  turn: arcs.Turn,
) {
  $1
}
END
  report=$(stet check "$program" 2>&1)
}

complain() {
  printf '%s\n%s\n\n' "$1" "$report" >&2
  status=1
}

accepted() {
  compiles "$1" || complain "This should compile: $1"
}

# It takes the error's code, so that a slip in the statement can't pass for a refusal.
refused() {
  if compiles "$2" || ! printf '%s\n' "$report" | grep -q "^$program:[0-9:]* error: $1:"; then
    complain "This should be refused with $1: $2"
  fi
}

# Only a turn rotates.
accepted '_ = (position.rotated(turn), set.rotated(arcs.Turn(position.tick)))'
refused type-mismatch '_ = position.rotated(position.tick)'
refused type-mismatch '_ = position.rotated(position)'
refused type-mismatch '_ = set.rotated(position.tick)'

# Stet treats a constant that has no type as a literal, so that does pass for a turn.
accepted '_ = (position.rotated(90), position.rotated(untyped_tick))'
refused type-mismatch '_ = position.rotated(typed_tick)'

# A turn isn't a place.
accepted '_ = set.contains(set.circle.at(Int(turn)))'
refused type-mismatch '_ = set.circle.at(turn)'
refused type-mismatch '_ = set.circle.at(position.turn_to(position, :forward))'
refused type-mismatch '_ = set.contains(turn)'

# A count is neither a turn nor a place, and what it gives is a turn.
accepted '_ = set.turn_to_use_up(position, Int(turn)).map(found => position.rotated(found))'
refused type-mismatch '_ = set.turn_to_use_up(position, turn)'
refused type-mismatch '_ = set.turn_to_use_up(position, position)'
refused type-mismatch '_ = set.turn_to_use_up(position, 1).map(found => set.circle.at(found))'

# Turns can be added and put in order, and positions can't.
accepted '_ = turn + turn < turn'
refused distinct-mixed '_ = turn + position.tick'
refused no-operator '_ = position + position'
refused not-comparable '_ = position < arc.first'

# A value's parts can be read, but not changed.
accepted '_ = (position.tick, position.circle, arc.first, arc.last, set.circle)'
refused private-field 'position.tick = 0'
refused private-field 'position.circle = set.circle'
refused private-field 'arc.first = position'
refused private-field 'arc.last = position'
refused private-field 'set.circle = position.circle'

exit "$status"
