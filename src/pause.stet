// A pause is time at one level outside a job: a wait before it, or a rest after each run. This has
// what the two share, and src/plan.stet says where each starts and has to end.

import big { Integer }
import ./curve { Curve }
import ./effect { Effect }
import ./ends { longest }
import ./job { Job }
import ./scale { Scale, lesser }
import ./usage { Usage }

// A range of lengths for a pause, which includes both ends.
pub data Lengths { shortest: Duration, longest: Duration }

pub spec fn includes(lengths: Lengths?, length: Duration) -> Bool {
  lengths is some(range) and range.shortest <= length <= range.longest
}

// One table's view of a job, and of a pause at a level that it permits for `permitted`.
pub data Pause { scale: Scale, effect: Effect, permitted: Duration? }

// Returns none if the level trips the table at once, since then no length is safe.
pub fn Pause.new(curve: Curve, usage: Usage, job: Job, permitted: Duration?) -> Pause? {
  if permitted == 0s { return none }

  scale = Scale.new(curve, usage, job, permitted)
  effect = Effect.new(scale, curve, job)
  Pause { scale, effect, permitted }
}

// Returns the lengths at which a pause that starts with `used` doesn't trip the table, and leaves
// less than `ceiling` used.
pub fn Pause.safe_lengths(self, used: Integer, ceiling: Integer) -> Lengths? {
  proved require used.value() >= 0 and @scale.suits(@permitted)
  proved require if @permitted is some(limit) { limit > 0s }

  if ceiling.is_zero() { return none }

  if @permitted is some(limit) {
    // An overload only uses more, so it has to end before it reaches the ceiling or the whole.
    room = lesser(@scale.whole, ceiling).sub(used)
    if room.sign() <= 0 { return none }
    Lengths { shortest: 0s, longest: @scale.time_to_use(room, limit) - 1us }
  } else {
    // Coming down to the ceiling isn't enough, so one more part has to come back.
    owed = used.sub(ceiling).add_int(1)
    Lengths { shortest: try @scale.time_to_regain(owed), longest }
  }
}

// Returns the shortest length that's safe for every table, given those that are safe for each.
pub fn shortest_for_all(tables: Size, safe_for: pure fn(Size) -> Lengths?) -> Duration? {
  var common = Lengths { shortest: 0s, longest }
  for table in 0..tables {
    invariant every length: Duration {
      if length >= 0s {
        includes(common, length) == every done in 0..table { includes(safe_for(done), length) }
      }
    }

    safe = try safe_for(table)
    common.shortest = max(common.shortest, safe.shortest)
    common.longest = min(common.longest, safe.longest)
  }

  if common.shortest <= common.longest { common.shortest } else { none }
}
