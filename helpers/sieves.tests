// Tests with names, for the numbers that helpers/candidates.stet makes.

import ../screening { Plan, Rule }

// Each test rejects its number's multiples.
pub table Sieve | divisor: Int {
  two           | 2
  three         | 3
  five          | 5
  seven         | 7
}

pub fn passes(sieve: Sieve, candidate: Int) -> Bool { candidate % sieve.divisor != 0 }

pub fn name_of(sieve: Sieve) -> Text { sieve.name }

// Returns a plan whose rules allow just this order.
pub fn in_a_row(sieves: [Sieve]) -> Plan<Sieve> {
  Plan.new(sieves, List.filled_by(sieves.size - 1, at => Rule {
    first: sieves[at],
    then: sieves[at + 1],
  }))
}

pub fn chain() -> Plan<Sieve> { in_a_row([:two, :three, :five]) }
