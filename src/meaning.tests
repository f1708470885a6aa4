// A slow, plain model of what statements about four kinds and two individuals mean. It knows no
// syllogisms, and instead tries all sixteen sorts of thing, each of which has one bit for each kind
// that it belongs to.
import ./logic { Form, Kind, Statement, Term }

pub const kind_count = 4
pub const individuals = [Term(4), Term(5)]

// The subject is a position among the kinds, or the individuals if the form calls for one.
pub fn numbered(form: Form, subject: Int, predicate: Int) -> Statement {
  term = if is_singular(form) { individuals[subject % individuals.size] } else { Kind(subject) }
  Statement(form, term, Kind(predicate))
}

fn is_singular(form: Form) -> Bool { form is :is_a | :is_not_a }

fn is_a(thing: Int, kind: Kind) -> Bool { ((thing >> Int(kind)) & 1) == 1 }

// Whether the thing is one that a "some" statement asks for, or an "all" or a "no" rules out.
fn is_at_issue(thing: Int, statement: Statement) -> Bool {
  is_a(thing, statement.subject)
    and is_a(thing, statement.predicate) == (statement.form is :some_are | :none_are)
}

// Each individual has to be one thing that's allowed, which may or may not be the other.
pub fn are_consistent(premises: [Statement]) -> Bool {
  banned = premises.filter(each => each.form is :all_are | :none_are)
  wanted = premises.filter(each => each.form is :some_are | :some_are_not)
  things = List.filled_by(1 << kind_count, i => Int(i))
  allowed = things.filter(thing => not banned.any(statement => is_at_issue(thing, statement)))
  wanted.all(statement => allowed.any(thing => is_at_issue(thing, statement)))
    and individuals.all(individual => allowed.any(thing => could_be(thing, individual, premises)))
}

fn could_be(thing: Int, individual: Term, premises: [Statement]) -> Bool {
  premises.all(
    each => each.subject != individual or is_a(thing, each.predicate) == (each.form is :is_a)
  )
}

table opposite(form: Form) -> Form {
  :all_are      => :some_are_not
  :none_are     => :some_are
  :some_are     => :none_are
  :some_are_not => :all_are
  :is_a         => :is_not_a
  :is_not_a     => :is_a
}

pub fn entail(premises: [Statement], conclusion: Statement) -> Bool {
  not are_consistent(premises + [Statement { ..conclusion, form: opposite(conclusion.form) }])
}

// Whether the philosophers should be able to prove it. They don't say everything that follows from
// a contradiction, nor that all ducks are ducks, nor all that's true of a kind with no members.
pub fn is_worth_proving(premises: [Statement], conclusion: Statement) -> Bool {
  if not (entail(premises, conclusion) and are_consistent(premises)) { return false }
  if conclusion.subject == conclusion.predicate { return conclusion.form != :all_are }
  not [conclusion.subject, conclusion.predicate].any(
    term => not individuals.has(term) and entail(premises, Statement(:none_are, term, term))
  )
}

pub fn say_the_same(a: Statement, b: Statement) -> Bool {
  a == b or (a.form is :some_are | :none_are and a == Statement(b.form, b.predicate, b.subject))
}

pub fn every_statement() -> List<Statement> {
  var statements = List<Statement>()
  for form in Form.all {
    for subject in 0..(if is_singular(form) { individuals.size } else { kind_count }) {
      for predicate in 0..kind_count { statements.push(numbered(form, subject, predicate)) }
    }
  }

  statements
}

// The rules as a textbook gives them: each one's name, its premises and its conclusion. "S+P"
// says that the individual S is a P, and "S-P" denies it.
const textbook = [
  ("Barbara", "MaP SaM", "SaP"),
  ("Celarent", "MeP SaM", "SeP"),
  ("Darii", "MaP SiM", "SiP"),
  ("Ferio", "MeP SiM", "SoP"),
  ("Baroco", "PaM SoM", "SoP"),
  ("Bocardo", "MoP MaS", "SoP"),
  ("the meaning of \"some\"", "SiP", "SiS"),
  ("the meaning of \"some\"", "SoP", "SiS"),
  ("application", "S+M MaP", "S+P"),
  ("exclusion", "S+M MeP", "S-P"),
  ("contraposition", "S-M PaM", "S-P"),
  ("example", "M+S M+P", "SiP"),
  ("counterexample", "M+S M-P", "SoP"),
]

// `choices` says what S, M and P stand for.
fn filled_in(pattern: Str, choices: [Int]) -> Statement {
  terms =
    [pattern[0], pattern[2]].map(letter => choices["SMP".find(letter) else panic("not a term")])
  form: logic.Form = match pattern[1] {
    'a' => :all_are
    'e' => :none_are
    'i' => :some_are
    'o' => :some_are_not
    '+' => :is_a
    else => :is_not_a
  }

  numbered(form, terms[0], terms[1])
}

fn are_among(statements: [Statement], others: [Statement]) -> Bool {
  statements.all(statement => others.any(other => say_the_same(statement, other)))
}

// The names of the rules that draw the conclusion from just these grounds.
pub fn rules_that_give(conclusion: Statement, grounds: [Statement]) -> List<Text> {
  var names = List<Text>()
  for (name, premises, pattern) in textbook {
    for choice in 0..kind_count.pow(3) {
      choices = [1, kind_count, kind_count.pow(2)].map(place => choice / place % kind_count)
      if not say_the_same(filled_in(pattern, choices), conclusion) { continue }
      needed = premises.words().map(premise => filled_in(premise, choices))
      if are_among(needed, grounds) and are_among(grounds, needed) { names.push(name) }
    }
  }

  names
}
