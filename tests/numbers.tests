import examiner { Distance }
import math

test "whole numbers add up without overflow" {
  expect Distance.plus(Int.max_value(), Int.max_value()) == 0xffff_ffff_ffff_fffe
  expect Distance.plus(Int.min_value(), Int.min_value()) == -0x1_0000_0000_0000_0000
}

test "floats add up to the largest float that isn't above their true sum" (a: F64, b: F64) {
  if not (a + b).is_finite() { return }
  sum = Distance.plus(a, b)
  expect math.exact_sum([a, b, -sum]) >= 0.0
  expect math.exact_sum([a, b, -sum.nextafter(F64.infinity())]) < 0.0
}

test "only an infinite leg makes an infinite sum" {
  largest = F64.max_value()
  expect Distance.plus(0.1, 0.2) == 0.3
  expect Distance.plus(largest, largest) == largest
  expect Distance.plus(F64.infinity(), each(-1.0, 0.0, F64.infinity())) == F64.infinity()
}
