import overload { InvalidJob, Stage }
import ./helpers { job_of, longest }

test "a job keeps its stages, even those of 0s, and adds up their lengths" {
  job = job_of([(900, 0s), (600, 8s), (90, 112s)])
  expect job.length == 2m
  expect job.stages.size == 3 and job.stages[0] == Stage { level: 900, length: 0s }
}

test "a job of no length is refused" {
  expect job_of([]) fails :no_length
  expect job_of([(600, 0s)]) fails :no_length
}

test "a stage of negative length is refused, whatever the total" {
  expect job_of([(600, each(5s, 1s, 0s, longest)), (0, -1s)]) fails :negative_length(1)
}

test "a job may last the largest duration, and no longer" {
  expect job_of([(600, longest - 1us), (0, 1us)]).length == longest
  expect job_of([(600, longest), (0, 1us)]) fails :too_long
  expect job_of(List.filled(100, (0, longest))) fails :too_long
}

test "a refused job says why" {
  expect "{InvalidJob.negative_length(1)}" == "stage 1 has a negative length"
  expect "{InvalidJob.no_length}" == "a job has to last more than 0s"
  expect "{InvalidJob.too_long}" == "a job can't last more than the largest duration"
}
