// The warning that goes with advice to adjust a head, in the recommendation and in the comparison.
import ../rules/adjusting { clearly_differs }
import ../rules/limits { Machine }

// There's none for a head that clearly differs.
pub fn luck_warning(machine: Machine, index: Size) -> Text? {
  curve = try machine.get(index)
  if clearly_differs(machine, index) { return none }
  "Head {curve.number}'s difference may be luck. Weigh again first."
}
