// What an answer has to mean, in terms of the stored records alone. Only claims use this module, so
// keep it apart from the code that it judges.
import ./fields { Code }
import ./state { State }

// A reviewer has linked a study for just this claim, market and recipe. The study covers that
// recipe, and is valid on this day.
pub spec fn is_supported(
  state: State,
  claim_id: Code,
  market: Code,
  recipe: Code,
  day: Int,
) -> Bool {
  any study_id: Code {
    state.links.row((claim_id, market, recipe, study_id)) is not none
      and state.studies.row(study_id) is some(study)
      and study.recipes.has(recipe)
      and study.valid_from.day_number() <= day <= study.valid_through.day_number()
  }
}
