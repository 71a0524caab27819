// Why listing only the pairs that share a place gives the same numbers as listing them all.

part of renumbering

// Whether these are the pairs that share a place, in the rule's order.
spec fn Overlay.has_sharing_pairs(self, pairs: [Pair]) -> Bool {
  (every pair in pairs {
    @shape.has(pair.part)
      and @map.has(pair.number)
      and @shared_places(pair.part, pair.number, @shape.size) > 0
  })
    and (every place in 0..@shape.size {
      any pair in pairs { @is_shared(place, pair.part, pair.number) }
    })
    and every at, pair in pairs {
      every earlier in pairs[..at] {
        @position(earlier.part, earlier.number) <= @position(pair.part, pair.number)
      }
    }
}

spec fn Matching.extends(self, before: Matching) -> Bool {
  every part, number in before.numbers { @numbers.get(part) == number }
}

// Whether only these pairs were added, and each lost only to what was there before it.
spec fn Matching.follows_offers(self, before: Matching, pairs: [Pair]) -> Bool {
  @extends(before)
    and (every part, number in @numbers {
      before.numbers.has(part) or any pair in pairs { pair.part == part and pair.number == number }
    })
    and every at, pair in pairs {
      before.numbers.has(pair.part) or before.taken.has(pair.number) or any winner in 0..=at {
        (pairs[winner].part == pair.part or pairs[winner].number == pair.number)
          and @numbers.get(pairs[winner].part) == pairs[winner].number
      }
    }
}

// Whether the pairs that were still free went by the lower number, and then the lower part.
spec fn Matching.pairs_up_in_order(self, before: Matching, shape: [Int], part_count: Int) -> Bool {
  @extends(before)
    and (every part, number in @numbers {
      before.numbers.has(part) or (shape.has(part) and 0 <= number < part_count)
    })
    and every part in shape {
      every number in 0..part_count {
        before.numbers.has(part) or before.taken.has(number) or any winner in shape {
          @numbers.get(winner) is some(given)
            and ((winner == part and given <= number) or (given == number and winner <= part))
        }
      }
    }
}

proof fn pair_is_settled(
  problem: Problem,
  overlay: Overlay,
  pairs: [Pair],
  with_homes: Matching,
  with_shares: Matching,
  matching: Matching,
  numbers: [Int],
  part: Int,
  number: Int,
) {
  spec shape = overlay.shape

  require overlay.weights == problem.weights,
    shape.size == problem.weights.size,
    numbers.size == shape.size
  require every lowest in shape { shape.get(lowest) == lowest }
  require every numbered, given in with_homes.numbers {
    any home in problem.homes { shape[home.place] == numbered and home.part == given }
  }

  require overlay.has_sharing_pairs(pairs), with_shares.follows_offers(with_homes, pairs)
  require matching.pairs_up_in_order(with_shares, shape, problem.part_count)
  require every place, lowest in shape { matching.numbers.get(lowest) == numbers[place] }
  require shape.has(part), 0 <= number < problem.part_count

  claim overlay.is_settled(problem, numbers, part, number)

  if with_homes.numbers.has(part) or with_homes.taken.has(number) {
    prove any home in problem.homes { shape[home.place] == part or numbers[home.place] == number }
    return
  }

  prove every pair in pairs { shape.get(pair.part) == pair.part }
  prove every numbered, given in with_shares.numbers { numbers.get(numbered) == given }
  if pairs.find_where(pair => pair.part == part and pair.number == number) is some(at) {
    prove any winner in pairs[..at + 1] {
      (winner.part == part or winner.number == number) and numbers[winner.part] == winner.number
    }

    return
  }

  // It shares nothing, so it comes after every pair that does.
  prove overlay.position(part, number) == (0, 0, number, part)
  prove every place, given in numbers {
    overlay.shared_weight(shape[place], given, shape.size) >= 0
      and overlay.shared_places(shape[place], given, shape.size) >= 0
  }

  if with_shares.numbers.has(part) or with_shares.taken.has(number) {
    prove any numbered, given in with_shares.numbers {
      (numbered == part or given == number) and not with_homes.numbers.has(numbered)
    }
  } else {
    prove any winner in shape {
      (winner == part and numbers[winner] <= number)
        or (numbers[winner] == number and winner <= part)
    }
  }
}
