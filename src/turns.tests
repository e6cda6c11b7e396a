import tasks

type Broke { job: Int }

test "each job is done once, however the threads take turns" {
  count = each(0, 1, 9)
  simulate(() => {
    done = share(count, 3, () => List<Int>(), (edit jobs, job) => jobs.push(job))
    expect 1 <= done.size <= 3
    expect done.flatten().sorted() == List.filled_by(count, job => job)
  })
}

test "the failure is the first job's, even if a later one fails sooner" {
  simulate(() => {
    expect share(
      9,
      4,
      () => 0,
      (edit _, job) => {
        if job == 2 { _ = tasks.sleep(1s) }
        if job >= 2 { fail Broke { job } }
      },
    ) fails Broke { job: 2 }
  })
}
