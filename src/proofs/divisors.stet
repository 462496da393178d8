// Facts about divisors, which show that `prime_factors` leaves none out.
part of circle

proof fn quotient_divides(part: Int, whole: Int) {
  require divides(part, whole)
  claim divides(whole / part, whole) and whole / part * part == whole
  claim whole / (whole / part) == part and (part == 1 or whole / part < whole)
}

proof fn divides_through(a: Int, b: Int, c: Int) {
  require divides(a, b), divides(b, c)
  claim divides(a, c)
}

proof fn one_factor_is_small(a: Int, b: Int, root: Int) {
  require a > 0, b > 0, root >= 0, a * b < (root + 1) * (root + 1)
  claim a <= root or b <= root
}

// Whether a number has no factor from 2 up to, but not including, a limit.
spec fn is_rough(number: Int, limit: Int) -> Bool {
  every small in 2..limit { not divides(small, number) }
}

// This is Euclid's lemma, for a factor that has nothing in common with `a`.
proof fn divides_other_factor(part: Int, a: Int, b: Int) {
  require a > 0, b > 0, divides(part, a * b), is_rough(part, a + 1)
  claim divides(part, b)
  decreases a

  if a > 1 {
    prove not divides(a, part)
    divides_other_factor(part, part % a, b)
  }
}

spec fn has_factor(number: Int, primes: [Int]) -> Bool {
  any prime in primes { divides(prime, number) }
}

// Whether each of a number's divisors, from 2 up to a limit, has one of the primes as a factor.
spec fn covers(primes: [Int], number: Int, limit: Int) -> Bool {
  every part in 2..limit {
    if divides(part, number) { has_factor(part, primes) }
  }
}

// Whether `rest` has lost its factors below `gone`, and kept all those from `kept` on.
spec fn is_rest(rest: Int, number: Int, gone: Int, kept: Int) -> Bool {
  divides(rest, number) and is_rough(rest, gone) and every part in 1..=number {
    if divides(part, number) and is_rough(part, kept) { divides(part, rest) }
  }
}

proof fn rest_is_divided(rest: Int, number: Int, divisor: Int) {
  require divisor >= 2, is_rest(rest, number, divisor, divisor + 1), rest % divisor == 0
  claim is_rest(rest / divisor, number, divisor, divisor + 1)

  quotient_divides(divisor, rest)

  prove every part in 1..=number {
    if divides(part, number) and is_rough(part, divisor + 1) { divides(part, rest / divisor) }
  } by {
    divides_other_factor(part, divisor, rest / divisor)
  }
}

proof fn is_rough_or_covered(primes: [Int], number: Int, part: Int, limit: Int) {
  require covers(primes, number, limit), divides(part, number)
  claim is_rough(part, limit) or has_factor(part, primes)
}

proof fn covers_one_more(before: [Int], after: [Int], number: Int, rest: Int, divisor: Int) {
  require divisor >= 2, covers(before, number, divisor), is_rest(rest, number, divisor, divisor)
  require after == if rest % divisor == 0 { before + [divisor] } else { before }
  claim covers(after, number, divisor + 1)

  if divides(divisor, number) { is_rough_or_covered(before, number, divisor, divisor) }
}

proof fn covers_all(before: [Int], after: [Int], number: Int, rest: Int, root: Int) {
  require root >= 1, number < (root + 1) * (root + 1)
  require covers(before, number, root + 1), is_rest(rest, number, root + 1, root + 1)
  require after == if rest > 1 { before + [rest] } else { before }
  claim covers(after, number, number + 1)

  prove every part in 2..number + 1 {
    if divides(part, number) { has_factor(part, after) }
  } by {
    is_rough_or_covered(before, number, part, root + 1)
    if not has_factor(part, before) {
      quotient_divides(part, rest)
      one_factor_is_small(rest / part, part, root)
    }
  }
}

proof fn fits_in_block(size: Int, block_size: Int, common: Int) {
  require size >= 1, block_size >= 1, 8 * block_size % size == 0
  require common == if size % 8 == 0 { 8 } else if size % 4 == 0 { 4 } else { 2 - size % 2 }
  claim 1 <= size / common <= block_size and 8 * (size / common) % size == 0
  claim every fewer in 1..size / common { 8 * fewer % size != 0 }

  (part, times) = (size / common, 8 * block_size / size)
  prove size == common * part and 8 * block_size == times * size and times >= 1
}
