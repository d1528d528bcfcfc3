import ./fixtures { chart_of, chest, inch, measures_of }

fn wash(before: Str, after: Str) -> Wash {
  Wash { sample: Sample { size: 1, label: "1" }, before: inch(before), after: inch(after) }
}

test "a sample is paired only with itself" {
  measures = measures_of(chart_of(chest()), "S 19, M 20, M 20 1/8", "M 19 1/2, L 20")
  expect find_washes(measures) == [wash("20", "19 1/2")]
}

test "a loss of exactly the limit is allowed" {
  expect not wash("20", "19.4").exceeds(3)
  expect wash("20", "19.3999").exceeds(3)
  expect not wash("20", "21").exceeds(0)
  expect not wash("20", "10").exceeds(none)
}

expect wash("20", "19.3999").percent_lost() == 3.01
expect wash("20", "18 3/4").percent_lost() == 6.25

test "the typical wash is the median share, whatever the sizes" {
  (little, usual, much) = (wash("100", "99"), wash("10", "9.8"), wash("20", "19"))
  expect typical_wash([much, little, usual]) == usual
  expect typical_wash([much, usual]) == usual
  expect typical_wash([]) is none
}

test "a larger size may lose more inches without shrinking differently" {
  expect not wash("40", "38").differs_from(wash("20", "19"), inch("0"))
  expect not wash("40", "37 7/8").differs_from(wash("20", "19"), inch("1/8"))
  expect wash("40", each("37 3/4", "38 1/4")).differs_from(wash("20", "19"), inch("1/8"))
}

expect "{Share { before: inch("20"), after: inch("19") }.allow_for(inch("1/2"))}" == "10/19"
expect "{Share { before: inch("20"), after: inch("16") }.allow_for(inch("-1"))}" == "-1 1/4"
