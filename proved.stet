// What's proved of the package as a whole. This module is only here for its proofs, and users can't
// import it. When you add a public call:
// - Make it in `make_each_call`, in proved/key_types.stet, so that its claims are proved with Text
//   or Int on either side.
// - Make it in proved/panics_and_allocation.stet, under claims that it ends and never panics, and
//   that it never allocates if that's so.
// - Put any law that ties it to other calls in proved/laws.stet.
// - Make it in `works`, in test/importer.sh, to test that a program which uses it can be released.
import json
import ./twoway { Change, Composition, IllegalStep, Pairs, Refused, Step, TwoWayMap, reverse_steps }

part proved/key_types, proved/laws, proved/panics_and_allocation

// This covers the whole package. In twoway.stet, it would have every importer repeat the proofs.
must not panic
