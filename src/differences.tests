test "the widest shift doesn't overflow" {
  expect arrival_shift(Time { minute: Int.min_value() }, Time { minute: Int.max_value() })
    == :by(0xffff_ffff_ffff_ffff)
}
