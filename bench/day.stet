// Times a delivery planner's day on a made-up map. `day 20 30` has a million nodes and 30 rounds of
// traffic. The sum that it prints covers every distance, so two builds can be compared by it.

import ./planner { plan_day }

fn main() -> u8 {
  [first, second] = Env.args() else return usage()
  (span, rounds) = (first.to_int() else return usage(), second.to_int() else return usage())
  if not 2 <= span <= 100 or rounds < 0 { return usage() }
  Console.print("sum {plan_day(span, rounds)}")
  0
}

fn usage() -> u8 {
  Log.line("usage: day SPAN ROUNDS, where SPAN is from 2 to 100")
  2
}
