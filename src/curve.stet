// The numbers in a table: how long each level is permitted, and how fast tolerance comes back.

// A step covers the levels from its own up to, but not including, the next step's. A permitted
// duration of 0s trips at once.
pub data Step { level: Int, permitted: Duration }

// Below the lowest step, `percent` of the whole tolerance comes back, evenly, in every `per`. With
// a percent of 0, none ever does.
pub data Recovery { percent: Int, per: Duration }

// Why a table was refused. The number is the level of the step that's at fault.
pub type InvalidTable =
  | no_steps
  | negative_duration(Int)
  | repeated_level(Int)
  | longer_than_lower_level(Int)
  | invalid_recovery

pub InvalidTable is Shown {
  fn text(self) -> Text {
    match self {
      :no_steps => "a table needs at least one step"
      :negative_duration(level) => "level {level} is permitted for a negative time"
      :repeated_level(level) => "level {level} is listed more than once"
      :longer_than_lower_level(level) => "level {level} is permitted for longer than a lower level"
      :invalid_recovery => "recovery needs a percent of 0 or more, per a time of more than 0s"
    }
  }
}

pub type Curve { pub readonly steps: List<Step>, pub readonly recovery: Recovery }
  claim @recovery.percent >= 0 and @recovery.per > 0s
  claim every step in @steps { step.permitted >= 0s }
  claim every high in 0..@steps.size {
    every low in 0..high { is_above(@steps[high], @steps[low]) }
  }

spec fn is_above(high: Step, low: Step) -> Bool {
  high.level > low.level and high.permitted <= low.permitted
}

// The steps are at different levels, and the higher isn't permitted for longer.
spec fn are_compatible(a: Step, b: Step) -> Bool { is_above(a, b) or is_above(b, a) }

spec fn are_all_compatible(steps: [Step]) -> Bool {
  opaque

  every j in 0..steps.size {
    every i in 0..j { are_compatible(steps[i], steps[j]) }
  }
}

pub spec fn is_valid_table(steps: [Step], recovery: Recovery) -> Bool {
  recovery.percent >= 0
    and recovery.per > 0s
    and steps.size > 0
    and (every step in steps { step.permitted >= 0s })
    and are_all_compatible(steps)
}

// The steps may come in any order.
pub fn Curve.new(steps: [Step], recovery: Recovery) -> Curve fails InvalidTable {
  claim succeeds == is_valid_table(steps, recovery)
  claim if succeeds {
    is_permutation(result.steps, steps) and result.recovery == recovery
  }

  if steps.is_empty() { fail :no_steps }
  if recovery.percent < 0 or recovery.per <= 0s { fail :invalid_recovery }
  if steps.first_where(step => step.permitted < 0s) is some(step) {
    fail :negative_duration(step.level)
  }

  rising = steps.sorted_by(step => step.level)
  for index in 1..rising.size {
    (below, step) = (rising[index - 1], rising[index])
    if step.level == below.level { fail :repeated_level(step.level) }
    if step.permitted > below.permitted { fail :longer_than_lower_level(step.level) }
  }

  prove are_all_compatible(rising)
  Curve { steps: rising, recovery }
}

// Returns how long a steady level is permitted from fresh, or none if it's below every step.
pub fn Curve.permitted(self, level: Int) -> Duration? {
  claim (result is none) == every step in @steps { level < step.level }
  claim every step in @steps {
    if step.level == level { result == step.permitted }
  }

  // Between steps, it's the shortest duration of those that the level has reached.
  claim if result is some(permitted) {
    permitted >= 0s
      and (any step in @steps { step.level <= level and step.permitted == permitted })
      and every step in @steps {
        if step.level <= level { permitted <= step.permitted }
      }
  }

  reached = @steps.partition_point(step => step.level <= level)
  if reached == 0 { none } else { @steps[reached - 1].permitted }
}

// Returns the level of the lowest step above `level`, if there is one.
pub fn Curve.next_level(self, level: Int) -> Int? {
  claim if result is some(next) { next > level }
  claim every step in @steps {
    step.level <= level or result is some(next) and next <= step.level
  }

  @steps.get(@steps.partition_point(step => step.level <= level))?.level
}
