test "a group larger than the table adds the step for each extra person" {
  limits = Limits { by_size: [1000, 1500], each_extra_person: 400 }
  expect [1, 2, 3, 5].map(size => limits.for_size(size)) == [100_000, 150_000, 190_000, 270_000]
}
