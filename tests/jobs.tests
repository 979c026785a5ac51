import overload { InvalidJob, Stage }
import ./helpers { job_of, longest }

test "a job keeps its stages, even those of 0s, and adds up their lengths" {
  job = job_of([(0s, 900), (8s, 600), (112s, 90)])
  expect job.length == 2m
  expect job.stages.size == 3 and job.stages[0] == Stage { level: 900, length: 0s }
}

test "a job of no length is refused" {
  expect job_of([]) fails :no_length
  expect job_of([(0s, 600)]) fails :no_length
}

test "a stage of negative length is refused, whatever the total" {
  expect job_of([(each(5s, 1s, 0s, longest), 600), (-1s, 0)]) fails :negative_length(1)
}

test "a job may last the largest duration, and no longer" {
  expect job_of([(longest - 1us, 600), (1us, 0)]).length == longest
  expect job_of([(longest, 600), (1us, 0)]) fails :too_long
  expect job_of(List.filled(100, (longest, 0))) fails :too_long
}

test "a refused job says why" {
  expect "{InvalidJob.negative_length(1)}" == "stage 1 has a negative length"
  expect "{InvalidJob.no_length}" == "a job has to last more than 0s"
  expect "{InvalidJob.too_long}" == "a job can't last more than the largest duration"
}
