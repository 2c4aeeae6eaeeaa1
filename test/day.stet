// Runs three rounds of the delivery planner's day on a map of a million nodes. Its three million
// distances have to add up to what they did before the package was tuned.

import ../bench/planner { plan_day }

data WrongSum { sum: Int }

fn main() {
  sum = plan_day(span: 20, rounds: 3)
  if sum != 43_580_858_410_878 { fail WrongSum { sum } }
}
