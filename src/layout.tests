test fit {
  1, 80, 50   => 80
  1, 80, 20   => 50
  1, 300, 90  => 160
  1, 80, 9    => 22
  1, 80, 8    => 20
  1, 80, 7    => 20
  1, 80, -2   => 20
  1, 19, 2    => 19
  1, 1, 0     => 1

  // A picture 52 wide takes 21 rows, and its label another.
  4, 200, 44  => 52
  4, 200, 43  => 50
  4, 200, 20  => 47
  4, 200, 21  => 48
  4, 80, 18   => 20
  8, 2000, 65 => 160
  2, 15, 4    => 15
}

test "fitting the largest space doesn't overflow" {
  expect fit(1, Int.max_value(), Int.max_value()) == 160
  expect fit(1, Int.max_value(), 1) == 20
}

test fit_row {
  1, 80 => 80
  2, 80 => 39
  3, 80 => 25
  4, 80 => 20
  8, 80 => 20
  2, 60 => 29
  3, 60 => 20
  2, 10 => 10
}

test per_row {
  30, 61  => 1
  30, 62  => 2
  30, 93  => 2
  30, 94  => 3
  160, 80 => 1
  1, 1    => 1
}

test text_rows {
  "abc", 4         => 1
  "abcd", 4        => 1
  "abcde", 4       => 2
  "abcde\n\nab", 2 => 5
}
