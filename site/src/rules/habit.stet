// When the rounds that went one way outnumber the others by too many for chance.
pub type Habit = faithful | caricature | toned_down | unclear

// If each round went either way by chance, the lead's variance would be the two counts together. A
// habit needs a lead whose square is more than `variances` times that.
pub fn clear_leader(exaggerated: Int, toned_down: Int, variances: Int) -> Habit? {
  lead = exaggerated - toned_down
  if lead * lead <= variances * (exaggerated + toned_down) { return none }
  if lead > 0 { Habit.caricature } else { Habit.toned_down }
}
