// Applies tables that tolerate small excesses for a long time and large ones briefly.
//
// A level is a whole number in a unit of your choice, such as milliamps or percent of a rating.

pub module

must only panic explicitly

import ./src/curve { Curve }

pub type Step = curve.Step
pub type Recovery = curve.Recovery
pub type InvalidTable = curve.InvalidTable

// How long each level is permitted, how fast tolerance comes back, and what to do once it has all
// been used. The outcome is any value of yours, and the package only hands it back.
pub type Table<Outcome: Owned + Copy> { curve: Curve, pub readonly outcome: Outcome }

// The steps may come in any order, but a higher level can't be permitted for longer than a lower.
pub fn Table.new(steps: [Step], recovery: Recovery, take outcome: Outcome) -> Table<Outcome>
    fails InvalidTable {
  claim if succeeds {
    every step in steps { result.permitted(step.level) == step.permitted }
  }

  Table { curve: Curve.new(steps, recovery), outcome }
}

// Returns how long a steady level is permitted from fresh, or none if it's below every step.
pub fn Table.permitted(self, level: Int) -> Duration? { @curve.permitted(level) }
