// Exact positions, turns and sets of arcs on a circle of any period, for headings, hues, times of
// day and anything else that wraps.
//
// A circle is a ring of whole ticks, numbered from 0. "Forward" is the way that the numbers grow.
// Values from circles of different periods can't be combined, and a call that mixes them panics.

pub module

must not panic

import ./proofs/laws  // No code uses these. Importing them ships them with the package.
import ./spans { Span }

part positions, one_arc, covering, sets, searches, counting, pairs
part proofs/lemmas/sets, proofs/lemmas/counting
