// Short ways for tests to write statements.
import ./logic { Kind, Statement, Term }

pub const ducks = Kind(0)
pub const bishops = Kind(1)
pub const teapots = Kind(2)
pub const spies = Kind(3)
pub const poets = Kind(4)
pub const dad = Term(5)
pub const mum = Term(6)

pub fn all_are(subject: Kind, predicate: Kind) -> Statement {
  Statement(:all_are, subject, predicate)
}

pub fn none_are(subject: Kind, predicate: Kind) -> Statement {
  Statement(:none_are, subject, predicate)
}

pub fn some_are(subject: Kind, predicate: Kind) -> Statement {
  Statement(:some_are, subject, predicate)
}

pub fn some_are_not(subject: Kind, predicate: Kind) -> Statement {
  Statement(:some_are_not, subject, predicate)
}

pub fn is_a(individual: Term, kind: Kind) -> Statement { Statement(:is_a, individual, kind) }

pub fn is_not_a(individual: Term, kind: Kind) -> Statement {
  Statement(:is_not_a, individual, kind)
}
