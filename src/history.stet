// What the spec says of one table after a whole run of samples, and why a meter agrees with it.

part proofs/history

import ./curve { Curve }
import ./meter { Meter }
import ./share { Share, same_after, same_are_whole_together, same_is_transitive }

pub data Sample { at: Duration, level: Int }

// What's used at `time`, if the last sample's level holds until then.
pub spec fn used_at(curve: Curve, samples: [Sample], time: Duration) -> Share {
  last = samples.last() else return Share.nothing()
  used_at(curve, samples[..samples.size - 1], last.at)
    .after(time.micros() - last.at.micros(), curve.permitted(last.level), curve.recovery)
}

// Whether there has been an instant, up to `time`, when the table was overloaded and had used all
// of its tolerance. Only the samples from position `armed` on count, since a rearm forgets the
// others.
pub spec fn has_run_out(curve: Curve, samples: [Sample], armed: Int, time: Duration) -> Bool {
  last = samples.last() else return false
  armed < samples.size
    and (has_run_out(curve, samples[..samples.size - 1], armed, min(time, last.at))
      or last.at <= time
        and curve.permitted(last.level) is not none
        and used_at(curve, samples, time).is_whole())
}

// The meter has the usage and the trip time that these samples call for.
pub spec fn follows(meter: Meter, curve: Curve, samples: [Sample], armed: Int) -> Bool {
  opaque

  last = samples.last() else return identical(meter, Meter.fresh())
  meter.since <= last.at
    and meter.permitted == curve.permitted(last.level)
    and (every time: Duration {
      if last.at <= time {
        meter.share_at(curve, time).is_same(used_at(curve, samples, time))
      }
    })
    and every time: Duration {
      meter.has_tripped(time) == has_run_out(curve, samples, armed, time)
    }
}
