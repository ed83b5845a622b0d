// This file is only here for its proofs, and users can't import it.

import ./allpairs { Plan }
import ./covers/field { Field }
import ./covers/search

// For these worker counts, `Plan.new` can't panic, or start either search for a cover. The loops
// that it runs instead are in functions that claim to terminate.
//
// test/every_count.stet and test/perfect_covers.sh try all of the allowed counts that are left.
pub fn plan_with_ruler(item_count: Int, worker_count: Int) -> Plan {
  require worker_count > 64
  require worker_count != worker_count.isqrt() * worker_count.isqrt() + worker_count.isqrt() + 1

  claim Field.of never called and search.marks never called
  claim never panics except ["deep recursion"]  // The only recursion is under `search.marks`.

  Plan.new(item_count, worker_count)
}
