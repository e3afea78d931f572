// What `rank` and `plan` share: layouts are listed best first, and those that tie share a rank.

// What one layout achieves.
pub trait Standing {
  layout_name(self) -> Text

  // Whether the layout is of any use. If not, it wins nothing, even with rank 1.
  tells_apart(self) -> Bool

  // The order is consistent, so layouts that tie with a third tie with each other.
  spec is_better(self, other: Self) -> Bool
    claim not (result and other.is_better(self))
    claim every third: Self {
      if result { @is_better(third) or third.is_better(other) }
    }

  beats(self, other: Self) -> Bool
    claim result == @is_better(other)
}

pub spec fn is_best_first<T: Standing>(listed: [T]) -> Bool {
  every later in 0..listed.size {
    every earlier in 0..later { not listed[later].is_better(listed[earlier]) }
  }
}

// Layouts that tie share a rank, and the next rank counts them all.
pub fn rank_numbers<T: Standing>(listed: [T]) -> List<Int> {
  proved require is_best_first(listed)
  claim result.size == listed.size
  claim every at, rank in result {
    rank == 1 + listed.count(other => other.is_better(listed[at]))
  }

  var ranks = List<Int>(), rank = 1
  for at, own in listed {
    invariant ranks.size == at and 1 <= rank <= max(at, 1)
    invariant every index in 0..listed.size {
      at == 0 or listed[index].is_better(listed[at - 1]) == (index < rank - 1)
    }

    if at > 0 and listed[at - 1].beats(own) { rank = at + 1 }
    prove every index in 0..listed.size { listed[index].is_better(own) == (index < rank - 1) }
    proof counts_those_better(listed, own, rank - 1)

    ranks.push(rank)
  }

  ranks
}

proof fn counts_those_better<T: Standing>(listed: [T], own: T, end: Int) {
  require 0 <= end <= listed.size
  require every at, other in listed { other.is_better(own) == (at < end) }
  claim listed.count(other => other.is_better(own)) == end
}
