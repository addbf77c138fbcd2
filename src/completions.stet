// Counts the markers that were sent to the guard or to one device, and the ones that it has
// completed. Its register has only 32 bits, so each reading is widened to a count here, and the
// rest of the driver compares counts, which don't wrap.

const modulus = 1 << 32

// Both counts start at the register's first value, so a count's low bits are its marker's number.
pub type Completions {
  pub readonly issued: Int,
  pub readonly confirmed: Int,
  pub readonly first: ProofOnly<u32>,
} where 0 <= confirmed <= issued
  claim @first <= @confirmed
  claim every method { @first == old @first }

// How many markers there are up to the one with this count.
pub spec fn Completions.up_to(self, count: Int) -> Int { count - @first }

pub spec fn Completions.answered(self) -> Int { @up_to(@confirmed) }

// Whether these are the numbers that were issued: each one after the register's first value, with
// none left out or repeated. So the hardware's progress can be told from its register.
pub spec fn Completions.has_issued(self, numbers: [u32]) -> Bool {
  opaque
  numbers.size == @issued - @first
    and every at, number in numbers { number == (@first + at + 1) % modulus }
}

pub fn Completions.new(register: u32) -> Completions {
  claim result.issued == register and result.confirmed == register and result.first == register

  Completions { issued: register, confirmed: register, first: proof_only(register) }
}

// Counts one more marker, and returns the number that it has to carry.
pub fn Completions.issue(edit self) -> u32 {
  claim @issued == old @issued + 1 and @confirmed == old @confirmed
  claim result == @issued % modulus

  @issued += 1
  u32.wrap(@issued)
}

// Takes a reading of the register, and returns how many more markers it confirms. A number that no
// outstanding marker carries confirms nothing.
pub fn Completions.observe(edit self, register: u32) -> Int {
  claim @issued == old @issued and @confirmed == old @confirmed + result and result >= 0
  claim result == 0 or @confirmed % modulus == register

  // If the hardware has really reached `done`, this never gets ahead of it. It catches up exactly,
  // unless the register has gone all the way around since the last reading.
  claim every done in old @confirmed..=@issued {
    if done % modulus == register {
      @confirmed == done or (@confirmed < done and done - old @confirmed >= modulus)
    }
  }

  // A number from the past confirms nothing, unless an outstanding marker carries it again.
  claim every past in max(0, @issued - modulus + 1)..=old @confirmed {
    if past % modulus == register { result == 0 }
  }

  advance = Int(register -% u32.wrap(@confirmed))
  if advance > @issued - @confirmed { return 0 }
  @confirmed += advance
  advance
}
