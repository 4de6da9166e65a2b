// Leaves out the additions that are too small to bother with.
import ./job { Job }
import ./recipe { Recipe, can_blend }

// Whether the fill still works once top-up gas has taken the place of all but this much helium and
// oxygen, in tenths of a bar.
spec fn works_with(job: Job, recipe: Recipe, helium: Int, oxygen: Int) -> Bool {
  kept = recipe.kept.units
  can_blend(job, kept, helium, oxygen, job.fill_pressure.units - kept - helium - oxygen)
}

// Whether `left` is all of an addition, or none of one that's below the `skip` figure.
spec fn is_whole_or_skipped(job: Job, planned: Int, left: Int) -> Bool {
  left == planned or (left == 0 and planned < job.panel.skip.units)
}

// Puts top-up gas in the place of helium or oxygen that's below the panel's `skip` figure, unless
// the fill would then miss the tolerance, or a step would end above its supply.
pub fn skip_small_additions(job: Job, recipe: Recipe) -> Recipe {
  proved require recipe.is_right_for(job)

  claim result.is_right_for(job) and result.kept == recipe.kept
  claim is_whole_or_skipped(job, recipe.helium.units, result.helium.units)
  claim is_whole_or_skipped(job, recipe.oxygen.units, result.oxygen.units)

  // No other choice of small gases to skip works and leaves less oxygen, or as much and less
  // helium.
  claim every helium: Int, oxygen: Int {
    if is_whole_or_skipped(job, recipe.helium.units, helium)
        and is_whole_or_skipped(job, recipe.oxygen.units, oxygen)
        and works_with(job, recipe, helium, oxygen) {
      result.oxygen.units < oxygen
        or (result.oxygen.units == oxygen and result.helium.units <= helium)
    }
  }

  helium = if recipe.helium < job.panel.skip { 0 } else { recipe.helium }
  oxygen = if recipe.oxygen < job.panel.skip { 0 } else { recipe.oxygen }

  // The two are tried together first, since skipping helium makes up for some skipped oxygen. Then
  // the oxygen is tried before the helium, which keeps the helium closest.
  choices = [
    recipe.topped_up_from(helium, oxygen),
    recipe.topped_up_from(recipe.helium, oxygen),
    recipe.topped_up_from(helium, recipe.oxygen),
  ]

  choices.first_where(choice => choice.works_for(job)) else recipe
}
