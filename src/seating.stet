// Who sits where, and whose turn it is to share a fork.

// The diners, in order around the table.
pub table Diner | title: Str {
  aristotle     | "Aristotle"
  beauvoir      | "Beauvoir"
  confucius     | "Confucius"
  descartes     | "Descartes"
  epicurus      | "Epicurus"
}

pub fn Diner.next(self) -> Diner { Diner.all[(Int(self) + 1) % Diner.all.size] }

// The fork between a diner, who speaks first when it's shared, and the next one.
pub data Fork { opener: Diner }

pub fn Fork.replier(self) -> Diner { @opener.next() }

// Five diners make two pairs, so in each round two forks are shared and one diner just eats.
pub data Round { leader: Diner = :aristotle }

pub fn Round.forks(self) -> [Fork; 2] {
  [Fork { opener: @leader }, Fork { opener: @leader.next().next() }]
}

pub fn Round.next(self) -> Round { Round { leader: @leader.next() } }

pub spec fn shares(fork: Fork, diner: Diner) -> Bool {
  diner == fork.opener or diner == fork.replier()
}

pub spec fn are_partners(round: Round, a: Diner, b: Diner) -> Bool {
  a != b and any fork in round.forks() { shares(fork, a) and shares(fork, b) }
}

pub proof fn partners_are_neighbors(round: Round, a: Diner, b: Diner) {
  require are_partners(round, a, b)
  claim (Int(a) - Int(b)).abs() is 1 | 4
}

pub proof fn nobody_has_two_partners(round: Round, diner: Diner, a: Diner, b: Diner) {
  require are_partners(round, diner, a), are_partners(round, diner, b)
  claim a == b
}

test "any three rounds in a row use every fork" {
  round = Round { leader: each(Diner.all) }
  fork = Fork { opener: each(Diner.all) }
  expect [round, round.next(), round.next().next()].any(later => later.forks().has(fork))
}
