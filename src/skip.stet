// Leaves out the additions that are too small to bother with.
import ./job { Job }
import ./recipe { Recipe }

// Puts top-up gas in the place of helium or oxygen that's below the panel's `skip` figure, unless
// the fill would then miss the tolerance, or a step would end above its supply.
pub fn skip_small_additions(job: Job, recipe: Recipe) -> Recipe {
  helium = if recipe.helium < job.panel.skip { 0 } else { recipe.helium }
  oxygen = if recipe.oxygen < job.panel.skip { 0 } else { recipe.oxygen }

  // The two are tried together first, since skipping helium makes up for some skipped oxygen. Then
  // the oxygen is tried before the helium, which keeps the helium closest.
  choices = [
    recipe.topped_up_from(helium, oxygen),
    recipe.topped_up_from(recipe.helium, oxygen),
    recipe.topped_up_from(helium, recipe.oxygen),
  ]

  choices.first_where(choice => choice.works_for(job)) else recipe
}
