import sim

test "each job runs once, and the results are in order, however the cores take turns" {
  count = each(0, 1, 9)
  simulate(() => {
    squares = map(
      count,
      () => 0,
      (edit _, job) => {
        _ = tasks.sleep(Duration.from_ms(job * 7 % 5))
        job * job
      },
    )

    expect squares == List.filled_by(count, job => job * job)
  })
}

data Broke { job: Int }

test "a job's failure is passed on" {
  expect map(
    9,
    () => 0,
    (edit _, job) => if job == 5 { fail Broke { job } } else { job },
  ) fails Broke { job: 5 }
}
