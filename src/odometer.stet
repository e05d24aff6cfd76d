// Counts through every list of digits in a base, with the last digit changing fastest.

pub spec fn is_in_base(digits: [Int], base: Int) -> Bool {
  every digit in digits { 0 <= digit < base }
}

// Counting hasn't gone past the target: where they first differ, if they do, its digit is greater.
pub spec fn will_reach(digits: [Int], target: [Int]) -> Bool {
  digits.size == target.size and every at in 0..digits.size {
    digits[at] <= target[at] or any i in 0..at { digits[i] != target[i] }
  }
}

// Moves on to the next list. Returns false if this was the last.
pub fn advance(edit digits: [Int], base: Int) -> Bool {
  proved require is_in_base(digits, base)
  claim is_in_base(digits, base)

  // No list is skipped.
  claim every target: List<Int> {
    if is_in_base(target, base) and will_reach(old digits, target) and old digits != target {
      result and will_reach(digits, target)
    }
  } by {
    first_difference(old digits, target)
  }

  rising = digits.find_last_where(digit => digit < base - 1) else return false
  digits[rising] += 1
  for at in rising + 1..digits.size { digits[at] = 0 }
  true
}

proof fn first_difference(a: [Int], b: [Int]) {
  claim if a.size == b.size and a != b {
    any at in 0..a.size {
      a[at] != b[at] and every i in 0..at { a[i] == b[i] }
    }
  }
}

test "it visits each list once, in order" {
  var digits = [0, 0], seen = ""
  loop {
    seen.add("{digits[0]}{digits[1]} ")
    if not advance(edit digits, 3) { break }
  }

  expect seen == "00 01 02 10 11 12 20 21 22 "
}
