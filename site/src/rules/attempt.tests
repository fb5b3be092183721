test "a random signal that happens to be the class's is passed over" (job: Job, seed: u32) {
  truth = Attempt(job, seed).truth()
  told = Entry { job, answer: 1, truth, grade: :misled, misled_by: [] }
  expect Attempt.first(job, Int(seed), seed, [told]).truth() != truth
}
