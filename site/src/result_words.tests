import ../../share/samples { paper_of, usual }

test "the heading names the job by its winning answers, in order" {
  expect words_for(Tally(usual(), [paper_of(1, 2, 1, 2)])).heading
    == ["Install panels", "13.2 kW", "No battery"]
  expect words_for(Tally(usual(), [])).heading == ["Nothing was decided"]
}
