// The laws that relate several calls, by subject. Nothing in this folder is ever run.
//
// A file of laws has to be listed here, or `stet add` won't copy it, and `stet prove deps` won't
// prove it for a user.

import ./positions  // The shortest turn, and interpolating there and back.
import ./covering   // The order of the positions, and the gap that's left out.
import ./sets       // Empty and full sets, and the fewest arcs.
import ./rotation   // Rotating before or after intersecting, searching or counting.
import ./pairs      // Saving and loading, and the order of the pairs.
