test "a random signal that happens to be the class's is passed over" (job: Job, seed: u32) {
  truth = Attempt(job, seed).truth()
  told = Entry { job, answer: 1, truth, grade: :misled, misled_by: [] }
  expect Attempt.first(job, Int(seed), seed, [told]).truth() != truth
}

// The search for another signal isn't proved to end.
test "every signal has a next one, for which its answer is over 5% out" (
  job: Job,
  first_seed: u32,
  next_seed: u32,
) {
  told = Attempt(job, first_seed)
  for seed in [first_seed, next_seed] {
    truth = told.next(seed).truth()
    expect 20 * (told.truth() - truth).abs() > truth
  }
}

test "a signal is passed over if it would only accept the answer as it was printed" {
  // The debrief prints 10.672 V as 10.7 V. Against 11.243 V, those are 5.1% and 4.8% low.
  (told, near) = (Attempt(:motor, 7), Attempt(:motor, 571))
  expect (told.truth(), near.truth()) == (10_672_000, 11_243_000)
  expect told.next(571).truth() != near.truth()
}
