test "bounds, worked by hand" {
  // Of 8 bits, 5 are zeros. The 3 ones can keep at most 3 of those from following a zero.
  expect Margins { total: 8, zero_before: 5, zero_after: 5 }.bounds() == Bounds { low: 2, high: 5 }
  expect Margins { total: 9, zero_before: 2, zero_after: 4 }.bounds() == Bounds { low: 0, high: 2 }
}

test "a pattern that always has the same bit on one side leaves no choice" {
  expect Margins { total: 2, zero_before: 1, zero_after: 1 }.leaves_choice()
  same = each(0, 5)
  expect not Margins { total: 5, zero_before: same, zero_after: 2 }.leaves_choice()
  expect not Margins { total: 5, zero_before: 2, zero_after: same }.leaves_choice()
}
