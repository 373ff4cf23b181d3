test count_to_best {
  [], 0.0                           => 0
  [9.0, 9.0, -1.0, 2.0, -20.0], 0.0 => 2
  [9.0, 9.0, -1.0, 2.0, -20.0], 8.0 => 0
  [9.0, F64.nan(), 9.0], 0.0        => 0
  [9.0, F64.infinity(), 9.0], 0.0   => 0
}
