import ./presets { Preset }

test "a plain doodle keeps the tolerance, brought within the slider's ends" {
  plain = Shared { drawn: Preset.star.doodle(), tinkering: none }
  expect [0, 29, 30, 143, 4000, 4713, 9000].map(limit => plain.machine(limit).tolerance)
    == [30, 30, 30, 143, 4000, 4000, 4000]
}
