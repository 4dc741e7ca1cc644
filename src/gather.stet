// Collects from the stored rows all that one plan depends on. Nothing is cached, so a plan can't
// lag behind a change to a study or a recipe.
import ./evidence { Subject, Support }
import ./fields { Code }
import ./schedule { Lead, Package }
import ./state { Design, Listing, State }
import ./stops { Case, PrintedClaim }

// A reviewer has linked this study for just this claim, market and recipe. The study covers that
// recipe, and is valid on just these days.
spec fn rests_on(state: State, given: Support, study_id: Code) -> Bool {
  Subject { claim_id, market, recipe } = given.subject
  state.links.row((claim_id, market, recipe, study_id)) is not none
    and state.studies.row(study_id) is some(study)
    and study.recipes.has(recipe)
    and given.valid.first == study.valid_from.day_number()
    and given.valid.last == study.valid_through.day_number()
}

spec fn is_on_record(state: State, given: Support) -> Bool {
  any study_id: Code { rests_on(state, given, study_id) }
}

fn supports_for(state: State, claim_id: Code, market: Code) -> List<Support> {
  claim every given in result { is_on_record(state, given) }

  var found = List<Support>()
  for (linked_claim, linked_market, recipe, study_id) in state.links.all()
      .under((claim_id, market))
      .keys() {
    invariant every given in found { is_on_record(state, given) }

    study = state.studies.get(study_id) else panic("a link's study exists")
    subject = Subject { claim_id: linked_claim, market: linked_market, recipe }
    given = evidence.support(subject, study) else panic("a link's study covers its recipe")
    prove rests_on(state, given, study_id)
    found.push(given)
  }

  found
}

fn case_for(state: State, design: Design, market: Code) -> Case {
  claim result.market == market and result.claims.map(printed => printed.id) == design.claims
  claim every given in result.supports { is_on_record(state, given) }

  var claims = List<PrintedClaim>(), supports = List<Support>()
  for at, id in design.claims {
    invariant claims.map(printed => printed.id) == design.claims[..at]
    invariant every given in supports { is_on_record(state, given) }

    stored = state.claims.get(id) else panic("a design's claims exist")
    claims.push(PrintedClaim { id, study_days: stored.study_days })
    supports.append(supports_for(state, id, market))
  }

  Case { claims, market, supports }
}

pub fn package(state: State, design_id: Code, market: Code, listing: Listing) -> Package {
  claim result.case.market == market
  claim every given in result.case.supports { is_on_record(state, given) }
  claim state.designs.row(design_id) is some(design)
    and result.case.claims.map(printed => printed.id) == design.claims
    and state.products.row(design.product)?.recipes == result.changes
    and result.lead.print_days == design.print_days
    and result.lead.fill_days == design.fill_days
  claim result.lead.ship_days == listing.ship_days and result.lead.shelf_days == listing.shelf_days

  design = state.designs.get(design_id) else panic("a listing's design exists")
  product = state.products.get(design.product) else panic("a design's product exists")
  lead = Lead {
    print_days: design.print_days,
    fill_days: design.fill_days,
    ship_days: listing.ship_days,
    shelf_days: listing.shelf_days,
  }

  Package { case: case_for(state, design, market), changes: product.recipes, lead }
}
