test frames_in {
  -5, 100  => 1
  0, 100   => 1
  149, 100 => 1
  150, 100 => 2
  151, 101 => 1
  152, 101 => 2
  249, 100 => 2
}
