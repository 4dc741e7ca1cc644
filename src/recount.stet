// Whether a count is older than its design's evidence. A plan applies today's evidence to every day
// since the count, so after a change it can't tell which boxes were really filled.
import time
import ./fields { Code }
import ./promises { offer_for }
import ./state { Listing, ListingKey, State }

// Returns when this claim's evidence in this market last changed, or none if no time was kept.
pub fn last_change(state: State, claim_id: Code, market: Code) -> Moment? {
  claim if result is some(last) { promises.is_change_time(state, claim_id, market, last) }
  claim every moment: Moment {
    if promises.is_change_time(state, claim_id, market, moment) {
      result is some(last) and moment <= last
    }
  }

  var last = state.unlinked.get((claim_id, market))
  for row in state.links.all().under((claim_id, market)) {
    invariant if last is some(found) { promises.is_change_time(state, claim_id, market, found) }
    invariant state.unlinked.row((claim_id, market)) is not some(moment)
      or (last is some(found) and moment <= found)
    invariant every recipe: Code {
      every id: Code {
        state.links.row((claim_id, market, recipe, id)) is not some(link)
          or _rest.rows_left().get((claim_id, market, recipe, id)) is not none
          or (last is some(found)
            and link.linked_at <= found
            and if state.studies.row(id)?.saved_at is some(moment) { moment <= found })
      }
    }

    (_, _, _, study_id) = row.key()
    linked_at = row.value().linked_at
    saved_at =
      state.studies.read(study_id, study => study.saved_at) else panic("a link's study exists")
    last = max(last else linked_at, max(linked_at, saved_at else linked_at))
  }

  last
}

pub fn is_needed(state: State, key: ListingKey, listing: Listing) -> Bool {
  claim if offer_for(state, key, listing) is some(offer) {
    result == promises.needs_recount(state, offer)
  }

  design = state.designs.get(key.0) else panic("a listing's design exists")
  design.claims.any(claim_id => {
    last_change(state, claim_id, key.1) is some(last) and time.date(last) > listing.stock.counted_on
  })
}
