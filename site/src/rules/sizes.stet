// The tank sizes that are being compared, their prices, and the one that's being looked at.
import json { Json }
import ./money { Shillings }
import ./tank { Capacity, Day, Run, Start, Tank, Tap }

// More than this wouldn't fit on one chart.
pub const max_count = 6

pub type Refusal = already_there | too_many

pub type Sizes {
  pub readonly all: List<Capacity>,
  pub readonly chosen: Capacity,
  pub readonly prices: Map<Capacity, Shillings> = Map(),
}
  claim @all.size <= max_count and @all.has(@chosen)
  // allow(slow-guard): There are at most six sizes.
  claim every later in 0..@all.size {
    every earlier in 0..later { @all[earlier] < @all[later] }
  }
  // A size that's removed leaves no price behind.
  // allow(slow-guard): There are at most six sizes.
  claim every size, _ in @prices { @all.has(size) }

pub Sizes is Json

// These are common sizes of plastic tank in Kenya.
pub fn Sizes.new() -> Sizes {
  Sizes { all: [5000, 10_000, 16_000, 24_000], chosen: 10_000 }
}

// The new size becomes the chosen one, and has no price yet.
pub fn Sizes.add(edit self, capacity: Capacity) {
  claim if fails { identical(self, old self) } else { @chosen == capacity }
  claim fails == (old @all.has(capacity) or old @all.size == max_count)
  claim if succeeds {
    is_permutation(@all, old @all + [capacity]) and not @prices.has(capacity)
  }

  claim @prices == old @prices

  if @all.has(capacity) { fail Refusal.already_there }
  if @all.size == max_count { fail Refusal.too_many }
  @all.insert(@all.find_where(other => other > capacity) else @all.size, capacity)
  @chosen = capacity
}

// The last size can't be removed.
pub fn Sizes.remove(edit self, capacity: Capacity) {
  claim every size: Capacity {
    @all.has(size) == (old @all.has(size) and (size != capacity or old @all.size == 1))
  }

  claim old @chosen == capacity or @chosen == old @chosen
  claim every size in @all { @prices.get(size) == (old @prices).get(size) }

  at = @all.find(capacity) else return
  if @all.size == 1 { return }
  _ = @all.remove(at)
  _ = @prices.swap_remove(capacity)
  if not @all.has(@chosen) { @chosen = @all[min(at, @all.size - 1)] }
}

pub fn Sizes.choose(edit self, capacity: Capacity) {
  claim @all == old @all and @prices == old @prices
  claim @chosen == capacity or (@chosen == old @chosen and not @all.has(capacity))

  if @all.has(capacity) { @chosen = capacity }
}

// Another tab may have removed the size since its field was drawn.
pub fn Sizes.set_price(edit self, capacity: Capacity, price: Shillings?) {
  claim @all == old @all and @chosen == old @chosen
  claim every size in @all {
    @prices.get(size) == if size == capacity { price } else { (old @prices).get(size) }
  }

  if price is some(known) and @all.has(capacity) {
    @prices[capacity] = known
  } else {
    _ = @prices.swap_remove(capacity)
  }
}

// The next size up from the chosen one, or twice the chosen one if that's the largest.
pub fn Sizes.step_up(self) -> Capacity {
  claim result >= @chosen
  claim result > @chosen or @chosen == tank.max_capacity
  claim every size in @all { size <= @chosen or size >= result }
  claim if any size in @all { size > @chosen } {
    @all.has(result)
  } else {
    result == min(@chosen * 2, tank.max_capacity)
  }

  @all.first_where(other => other > @chosen) else min(@chosen * 2, tank.max_capacity)
}

// Every size is given the same days, start and tap. They go from the smallest to the largest.
pub fn Sizes.simulate(self, days: [Day], start: Start, tap: Tap) -> List<Run> {
  @all.map(capacity => tank.simulate(days, Tank { capacity, start, tap }))
}
