// Statements about kinds of things and about individuals, what they mean, and the rules for drawing
// conclusions from them.

// A kind of thing, such as ducks, or an individual, such as Dad. The logic never needs its name.
pub type Term = distinct Int
pub type Kind = Term

pub type Form = all_are | none_are | some_are | some_are_not | is_a | is_not_a

pub const forms_about_kinds: [Form; 4] = [:all_are, :none_are, :some_are, :some_are_not]

pub fn Form.is_about_an_individual(self) -> Bool { self is :is_a | :is_not_a }

// "Ducks exist" is "some ducks are ducks", and "there are no ducks" is "no ducks are ducks". The
// form says whether the subject is a kind or an individual.
pub data Statement { form: Form, subject: Term, predicate: Kind }

pub fn Statement.new(form: Form, subject: Term, predicate: Kind) -> Statement {
  Statement { form, subject, predicate }
}

// A way that things might be. Each thing is given by the kinds that it belongs to. An individual is
// the thing at one position, which another individual may be too.
pub spec data World { things: List<Set<Kind>>, individuals: Map<Term, Int> }

spec fn belongs(individual: Term, kind: Kind, world: World) -> Bool {
  world.individuals.get(individual) is some(at)
    and 0 <= at < world.things.size
    and world.things[at].has(kind)
}

pub spec fn is_true(statement: Statement, world: World) -> Bool {
  Statement { form, subject, predicate } = statement
  match form {
    :all_are => every thing in world.things { not thing.has(subject) or thing.has(predicate) }
    :none_are => every thing in world.things { not (thing.has(subject) and thing.has(predicate)) }
    :some_are => any thing in world.things { thing.has(subject) and thing.has(predicate) }
    :some_are_not => any thing in world.things { thing.has(subject) and not thing.has(predicate) }
    :is_a => belongs(subject, predicate, world)
    :is_not_a => not belongs(subject, predicate, world)
  }
}

pub fn Statement.is_about_an_individual(self) -> Bool { @form.is_about_an_individual() }

pub fn Statement.asserts_existence(self) -> Bool { @form is :some_are | :some_are_not }

// Whether this is like "all ducks are ducks", which needs no proof.
pub fn Statement.is_truism(self) -> Bool {
  claim every world: World {
    if result { is_true(self, world) }
  }

  @form == :all_are and @subject == @predicate
}

// Swaps the two kinds if that says the same thing, as in "no ducks are bishops".
pub fn Statement.reworded(self) -> Statement {
  claim every world: World { is_true(result, world) == is_true(self, world) }

  if @form is :none_are | :some_are { Statement(@form, @predicate, @subject) } else { self }
}

// The one wording that stands for both wordings of a statement in a Map or a Set.
pub fn Statement.key(self) -> Statement {
  claim result == self or result == @reworded()

  if Int(@subject) <= Int(@predicate) { self } else { @reworded() }
}

pub proof fn wordings_share_a_key(a: Statement, b: Statement) {
  claim (a.key() == b.key()) == (a == b or a == b.reworded())
}

pub fn Statement.denial(self) -> Statement {
  claim every world: World { is_true(result, world) != is_true(self, world) }

  form: Form = match @form {
    :all_are => :some_are_not
    :none_are => :some_are
    :some_are => :none_are
    :some_are_not => :all_are
    :is_a => :is_not_a
    :is_not_a => :is_a
  }

  Statement { ..self, form }
}

// The "all" or "no" statement that a "some" statement is often wrongly thought to follow from.
pub fn Statement.generalized(self) -> Statement? {
  match @form {
    :some_are => Statement { ..self, form: :all_are }
    :some_are_not => Statement { ..self, form: :none_are }
    :all_are | :none_are | :is_a | :is_not_a => none
  }
}

// Each kind that has turned out to be the same as another, and the kind that takes its place.
pub type Mergers = Map<Kind, Kind>

spec fn are_the_same(mergers: Mergers, world: World) -> Bool {
  every thing in world.things {
    every lost, kept in mergers { thing.has(lost) == thing.has(kept) }
  }
}

pub fn Statement.merged(self, mergers: Mergers) -> Statement {
  claim every world: World {
    if are_the_same(mergers, world) { is_true(result, world) == is_true(self, world) }
  }

  subject = if @is_about_an_individual() { @subject } else { mergers.get(@subject) else @subject }
  Statement(@form, subject, mergers.get(@predicate) else @predicate)
}

// The syllogisms go by their medieval names. The last five rules are about individuals.
pub table Rule   | title: Str {
  barbara        | "Barbara"
  celarent       | "Celarent"
  darii          | "Darii"
  ferio          | "Ferio"
  baroco         | "Baroco"
  bocardo        | "Bocardo"
  existence      | "the meaning of \"some\""
  application    | "application"
  exclusion      | "exclusion"
  contraposition | "contraposition"
  example        | "example"
  counterexample | "counterexample"
}

// What the rule concludes from two statements, just as they're worded. The rule of existence needs
// only one, which is given as both. So does the example that shows that there are ducks.
pub fn Rule.apply(self, minor: Statement, major: Statement) -> Statement? {
  is_chain = minor.predicate == major.subject
  match (self, minor.form, major.form) {
    (:barbara, :all_are, :all_are) if is_chain and minor.subject != major.predicate =>
      Statement(:all_are, minor.subject, major.predicate)
    (:celarent, :all_are, :none_are) if is_chain =>
      Statement(:none_are, minor.subject, major.predicate)
    (:darii, :some_are, :all_are) if is_chain =>
      Statement(:some_are, minor.subject, major.predicate)
    (:ferio, :some_are, :none_are) if is_chain =>
      Statement(:some_are_not, minor.subject, major.predicate)
    (:baroco, :some_are_not, :all_are) if minor.predicate == major.predicate =>
      Statement(:some_are_not, minor.subject, major.subject)
    (:bocardo, :all_are, :some_are_not) if minor.subject == major.subject =>
      Statement(:some_are_not, minor.predicate, major.predicate)
    (:existence, _, _) if minor == major and minor.asserts_existence() =>
      Statement(:some_are, minor.subject, minor.subject)
    (:application, :is_a, :all_are) if is_chain => Statement(:is_a, minor.subject, major.predicate)
    (:exclusion, :is_a, :none_are) if is_chain =>
      Statement(:is_not_a, minor.subject, major.predicate)
    (:contraposition, :is_not_a, :all_are) if minor.predicate == major.predicate =>
      Statement(:is_not_a, minor.subject, major.subject)
    (:example, :is_a, :is_a) if minor.subject == major.subject =>
      Statement(:some_are, minor.predicate, major.predicate)
    (:counterexample, :is_a, :is_not_a) if minor.subject == major.subject =>
      Statement(:some_are_not, minor.predicate, major.predicate)
    else => none
  }
}

pub data Inference { rule: Rule, conclusion: Statement }

// Whether the inference can be drawn from some wording of the two statements.
pub spec fn follows(inference: Inference, minor: Statement, major: Statement) -> Bool {
  Inference { rule, conclusion } = inference
  rule.apply(minor, major) == conclusion
    or rule.apply(minor, major.reworded()) == conclusion
    or rule.apply(minor.reworded(), major) == conclusion
    or rule.apply(minor.reworded(), major.reworded()) == conclusion
}

// No rule ever leads from truths to a falsehood.
pub proof fn rules_are_valid(
  inference: Inference,
  minor: Statement,
  major: Statement,
  world: World,
) {
  require follows(inference, minor, major), is_true(minor, world), is_true(major, world)
  claim is_true(inference.conclusion, world)
}

// After a merger a step still follows, unless one of its statements has become a truism. Then the
// conclusion is a truism, or says what the other ground does.
pub proof fn rules_survive_a_merger(
  inference: Inference,
  minor: Statement,
  major: Statement,
  mergers: Mergers,
) {
  require follows(inference, minor, major)

  spec conclusion = inference.conclusion.merged(mergers)
  spec first = minor.merged(mergers)
  spec second = major.merged(mergers)
  claim conclusion.is_truism()
    or follows(Inference { ..inference, conclusion }, first.key(), second.key())
  claim if first.is_truism() { conclusion.key() == second.key() }
  claim if second.is_truism() { conclusion.key() == first.key() }
}

pub fn Statement.mentions(self, term: Term) -> Bool { @subject == term or @predicate == term }

pub fn Statement.shares_a_term(self, other: Statement) -> Bool {
  claim every inference: Inference {
    result or not (follows(inference, self, other) or follows(inference, other, self))
  }

  @mentions(other.subject) or @mentions(other.predicate)
}

// All that follows from the two statements in one step.
pub fn inferences(minor: Statement, major: Statement) -> List<Inference> {
  claim every inference: Inference { result.has(inference) == follows(inference, minor, major) }

  var found = List<Inference>()
  apply_rules(minor, major, edit found)
  apply_rules(minor, major.reworded(), edit found)
  apply_rules(minor.reworded(), major, edit found)
  apply_rules(minor.reworded(), major.reworded(), edit found)
  found
}

fn apply_rules(minor: Statement, major: Statement, edit found: List<Inference>) {
  claim every inference: Inference {
    found.has(inference)
      == ((old found).has(inference) or inference.rule.apply(minor, major) == inference.conclusion)
  }

  rule = rule_for(minor.form, major.form) else return
  if rule.apply(minor, major) is some(conclusion) {
    found.push_unique(Inference { rule, conclusion })
  }
}

// No two rules start from the same forms, so a long dinner needn't try them all on every pair.
table rule_for(minor: Form, major: Form) -> Rule? {
  :all_are      | :all_are      => :barbara
  :all_are      | :none_are     => :celarent
  :some_are     | :all_are      => :darii
  :some_are     | :none_are     => :ferio
  :some_are_not | :all_are      => :baroco
  :all_are      | :some_are_not => :bocardo
  :some_are     | :some_are     => :existence
  :some_are_not | :some_are_not => :existence
  :is_a         | :all_are      => :application
  :is_a         | :none_are     => :exclusion
  :is_not_a     | :all_are      => :contraposition
  :is_a         | :is_a         => :example
  :is_a         | :is_not_a     => :counterexample
  _             | _             => none
}
