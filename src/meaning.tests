// A slow, plain model of what statements about four kinds mean. It knows no syllogisms, and instead
// tries all sixteen sorts of thing, each of which has one bit for each kind that it belongs to.
import ./logic { Kind, Statement }

pub const kind_count = 4

fn is_a(thing: Int, kind: Kind) -> Bool { ((thing >> Int(kind)) & 1) == 1 }

pub fn is_particular(statement: Statement) -> Bool { statement.form is :some_are | :some_are_not }

// Whether the thing is one that a "some" statement asks for, or an "all" or a "no" rules out.
fn is_at_issue(thing: Int, statement: Statement) -> Bool {
  is_a(thing, statement.subject)
    and is_a(thing, statement.predicate) == (statement.form is :some_are | :none_are)
}

fn is_possible(wanted: [Statement], banned: [Statement]) -> Bool {
  things = List.filled_by(1 << kind_count, i => Int(i))
  allowed = things.filter(thing => not banned.any(statement => is_at_issue(thing, statement)))
  wanted.all(statement => allowed.any(thing => is_at_issue(thing, statement)))
}

pub fn are_consistent(premises: [Statement]) -> Bool {
  is_possible(premises.filter(is_particular), premises.filter(each => not is_particular(each)))
}

pub fn entail(premises: [Statement], conclusion: Statement) -> Bool {
  var wanted = premises.filter(is_particular)
  var banned = premises.filter(each => not is_particular(each))
  if is_particular(conclusion) { banned.push(conclusion) } else { wanted.push(conclusion) }
  not is_possible(wanted, banned)
}

// Whether the philosophers should be able to prove it. They don't say everything that follows from
// a contradiction, nor that all ducks are ducks, nor all that's true of a kind with no members.
pub fn is_worth_proving(premises: [Statement], conclusion: Statement) -> Bool {
  if not (entail(premises, conclusion) and are_consistent(premises)) { return false }
  if conclusion.subject == conclusion.predicate { return conclusion.form != :all_are }
  not [conclusion.subject, conclusion.predicate].any(
    kind => entail(premises, Statement(:none_are, kind, kind))
  )
}

pub fn say_the_same(a: Statement, b: Statement) -> Bool {
  a == b or (a.form is :some_are | :none_are and a == Statement(b.form, b.predicate, b.subject))
}

pub fn every_statement() -> List<Statement> {
  var statements = List<Statement>()
  for form in logic.Form.all {
    for subject in 0..kind_count {
      for predicate in 0..kind_count {
        statements.push(Statement(form, Kind(subject), Kind(predicate)))
      }
    }
  }

  statements
}

// The rules as a textbook gives them: each one's name, its premises and its conclusion.
const textbook = [
  ("Barbara", "MaP SaM", "SaP"),
  ("Celarent", "MeP SaM", "SeP"),
  ("Darii", "MaP SiM", "SiP"),
  ("Ferio", "MeP SiM", "SoP"),
  ("Baroco", "PaM SoM", "SoP"),
  ("Bocardo", "MoP MaS", "SoP"),
  ("the meaning of \"some\"", "SiP", "SiS"),
  ("the meaning of \"some\"", "SoP", "SiS"),
]

// `kinds` says what S, M and P stand for.
fn filled_in(pattern: Str, kinds: [Kind]) -> Statement {
  terms = [pattern[0], pattern[2]].map(letter => kinds["SMP".find(letter) else panic("not a term")])
  form: logic.Form = match pattern[1] {
    'a' => :all_are
    'e' => :none_are
    'i' => :some_are
    else => :some_are_not
  }

  Statement(form, terms[0], terms[1])
}

fn are_among(statements: [Statement], others: [Statement]) -> Bool {
  statements.all(statement => others.any(other => say_the_same(statement, other)))
}

// The names of the rules that draw the conclusion from just these grounds.
pub fn rules_that_give(conclusion: Statement, grounds: [Statement]) -> List<Text> {
  var names = List<Text>()
  for (name, premises, pattern) in textbook {
    for choice in 0..kind_count.pow(3) {
      kinds = [1, kind_count, kind_count.pow(2)].map(place => Kind(choice / place % kind_count))
      if not say_the_same(filled_in(pattern, kinds), conclusion) { continue }
      needed = premises.words().map(premise => filled_in(premise, kinds))
      if are_among(needed, grounds) and are_among(grounds, needed) { names.push(name) }
    }
  }

  names
}
