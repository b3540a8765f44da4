test parse {
  "2"                         => 12000
  "1.5"                       => 9000
  ".25"                       => 1500
  "1/3"                       => 2000
  "1 1/2"                     => 9000
  "1½"                        => 9000
  "2 ¼"                       => 13500
  "0"                         => none
  "1/0"                       => none
  "1/7"                       => none
  "-1"                        => none
  "2-3"                       => none
  "1,5"                       => none
  "1.2.3"                     => none
  "2 14"                      => none
  ""                          => none
  "9999999999999999"          => none
  "0.00000000000000000000001" => none
}

test as_fraction {
  6000   => "1"
  600000 => "100"
  2000   => "1/3"
  16500  => "2 3/4"
  600    => "0.1"
  1      => "0.001"
}

expect as_decimal(7500) == "1.25"
expect times(2000, 3 * one) == one and times(1, 1) == 1 and times(Int.max_value(), 2 * one) is none

test "an amount that's written is read back no smaller, and hardly larger" (parts: u32) {
  amount = Int(parts) + 1
  for text in [as_fraction(amount), as_decimal(amount)] {
    expect parse(text) is some(read_back) and amount <= read_back < amount + one / 1000
  }
}
