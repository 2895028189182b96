// Plans at more than the usual effort, which takes too long for a test that isn't optimized.
import phases { default_effort }
import /tests/jobs { Batch, Job }

fn check_full_supply() {
  job = Job(
    [
      Batch { count: 72, watts: 575, level: 1 },
      Batch { count: 459, watts: 150, level: 2 },
      Batch { count: 534, watts: 130, level: 3 },
      Batch { count: 120, watts: 575, level: 3 },
    ],
    [200; 3],
  )

  for times in [1, 2, 10] {
    left_out = job.left_out(job.plan(times * default_effort))
    placed = job.records.sum(record => record.watts) - left_out.sum()
    if placed != 138_000 or left_out[..2].sum() > 0 {
      panic("{times} times the effort placed {placed} W, and left out {left_out}")
    }
  }
}

fn check_four_priorities() {
  job = Job(
    [
      Batch { count: 34, watts: 650, level: 1 },
      Batch { count: 64, watts: 130, level: 1 },
      Batch { count: 51, watts: 300, level: 2 },
      Batch { count: 17, watts: 300, level: 3 },
      Batch { count: 145, watts: 130, level: 3 },
      Batch { count: 94, watts: 130, level: 4 },
      Batch { count: 16, watts: 1200, level: 4 },
    ],
    [100; 3],
  )

  (usual, longer) = (job.left_out(job.plan()), job.left_out(job.plan(10 * default_effort)))
  if usual[..2].sum() > 0 or usual[2] != 690 { panic("the usual effort left out {usual}") }
  if longer[..2].sum() > 0 or longer[2] > 690 { panic("ten times the effort left out {longer}") }
}

fn check_more_effort_helps() {
  job = Job(
    [
      Batch { count: 149, watts: 1100, level: 1 },
      Batch { count: 70, watts: 1600, level: 1 },
      Batch { count: 10, watts: 100, level: 9 },
    ],
    [400; 3],
  )

  if job.left_out(job.plan(10 * default_effort))[0] > 0 {
    panic("ten times the effort left out some of priority 1")
  }
}

fn main() {
  check_more_effort_helps()
  check_full_supply()
  check_four_priorities()
}
