// A job to ask about before it runs.

import ./ends { longest, max_micros }

// A level that's held for a length of time. A length of 0s counts as a sample of no length does, so
// it still trips a step of 0s.
pub data Stage { level: Int, length: Duration }

// Why a job was refused. The number is the position of the stage that's at fault.
pub type InvalidJob = negative_length(Size) | no_length | too_long

pub InvalidJob is Shown {
  fn text(self) -> Text {
    match self {
      :negative_length(stage) => "stage {stage} has a negative length"
      :no_length => "a job has to last more than 0s"
      :too_long => "a job can't last more than the largest duration"
    }
  }
}

// Stages that follow each other with no gap, such as a start and then a run.
pub type Job { pub readonly stages: List<Stage>, pub readonly length: Duration }
  claim every stage in @stages { stage.length >= 0s }
  claim @length > 0s and @length.micros() == micros_in(@stages)

pub spec fn micros_in(stages: [Stage]) -> Int { stages.sum(stage => stage.length.micros()) }

pub fn Job.new(stages: [Stage]) -> Job fails InvalidJob {
  claim succeeds
    == ((every stage in stages { stage.length >= 0s }) and 0 < micros_in(stages) <= max_micros)
  claim if succeeds { result.stages == stages }

  if stages.find_where(stage => stage.length < 0s) is some(position) {
    fail :negative_length(position)
  }

  var length = 0s
  for stage in stages {
    // A sum of Durations would be clamped, and so hide a job that's too long.
    if stage.length > longest - length { fail :too_long }
    length += stage.length
  }

  if length == 0s { fail :no_length }
  Job { stages: copy stages, length }
}
