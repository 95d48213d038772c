// The cans in which a family fetches the water that its tank can't give.

pub const liters = 20

// A can that's only partly needed still has to be fetched.
pub fn count_for(amount: Int) -> Int {
  claim (result - 1) * 20 < amount <= result * 20

  amount.ceil_div(liters)
}

expect count_for(40) == 2 and count_for(41) == 3
