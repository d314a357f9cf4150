// Proves that asking about someone else's thermometer reveals nothing. No code calls this.
import error
import server/http { SignedIn }
import ./certificates
import ./current
import ./paging { Wanted }
import ./readings
import ./state { State }
import ./thermometers

// These are all that a run and the GET routes under /thermometers/:id read from the store. Add a
// claim for each new one.
//
// A customer gets the very same refusal whether the thermometer is another's, the lab's or
// nobody's, and whatever readings and certificates it has.
pub proof fn strangers_get_a_bare_404(
  state: State,
  caller: SignedIn<Text>,
  id: Str,
  wanted: Wanted,
  certificate: Str,
) {
  // This doesn't call `access` or `roles`, or a mistake there would change the rule too.
  require caller.role == 0
  require not (state.thermometers.row(id) is some(row) and row.owner == caller.id)

  claim thermometers.describe(state, caller, id) fails refusal and is_bare(refusal)
  claim readings.page_of(state, caller, id, wanted) fails refusal and is_bare(refusal)
  claim current.serial_and_snapshot(state, caller, id) fails refusal and is_bare(refusal)
  claim certificates.page_of(state, caller, id, wanted) fails refusal and is_bare(refusal)
  claim certificates.find(state, caller, id, certificate) fails refusal and is_bare(refusal)
}

spec fn is_bare(refusal: error.Error) -> Bool { identical(refusal, error.not_found()) }
