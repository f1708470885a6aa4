// An argument is a proof of a statement, all the way down to its premises. There's no way to make
// one that has a bad step.
import ./logic { Inference, Rule, Statement, World, follows, is_true }

pub data Step { rule: Rule, minor: Frozen<Argument>, major: Frozen<Argument> }

// The one or two statements that the step reasons from.
pub fn Step.grounds(self) -> List<Statement> {
  (minor, major) = (@minor.conclusion, @major.conclusion)
  if minor.key() == major.key() { [minor] } else { [minor, major] }
}

// A premise is its own argument, and has no step.
pub type Argument { pub readonly conclusion: Statement, pub readonly last_step: Step? }
  claim if @last_step is some(step) {
    follows(
      Inference { rule: step.rule, conclusion: @conclusion },
      step.minor.conclusion,
      step.major.conclusion,
    )
  }

// Whether the argument assumes nothing but these premises, which are given by their keys.
pub spec fn rests_on(argument: Argument, premises: Set<Statement>) -> Bool {
  step = argument.last_step else return premises.has(argument.conclusion.key())
  rests_on(step.minor.value, premises) and rests_on(step.major.value, premises)
}

pub proof fn more_premises_do_no_harm(
  argument: Argument,
  few: Set<Statement>,
  many: Set<Statement>,
) {
  about rests_on(argument, few), rests_on(argument, many)
  claim if rests_on(argument, few) and many.has_all(few) { rests_on(argument, many) }
}

pub spec fn are_true(statements: Set<Statement>, world: World) -> Bool {
  every statement in statements { is_true(statement, world) }
}

pub proof fn arguments_are_valid(argument: Argument, premises: Set<Statement>, world: World) {
  require rests_on(argument, premises), are_true(premises, world)
  claim is_true(argument.conclusion, world)

  if argument.last_step is some(step) {
    arguments_are_valid(step.minor.value, premises, world)
    arguments_are_valid(step.major.value, premises, world)
    inference = Inference { rule: step.rule, conclusion: argument.conclusion }
    logic.rules_are_valid(inference, step.minor.conclusion, step.major.conclusion, world)
  }
}

pub fn assume(premise: Statement) -> Argument { Argument { conclusion: premise, last_step: none } }

// Every argument that's one step on from these two.
pub fn combine(minor: Argument, major: Argument) -> List<Argument> {
  claim every premises: Set<Statement> {
    if rests_on(minor, premises) and rests_on(major, premises) {
      every argument in result { rests_on(argument, premises) }
    }
  }

  claim every inference: Inference {
    if follows(inference, minor.conclusion, major.conclusion) {
      any argument in result { argument.conclusion == inference.conclusion }
    }
  }

  logic.inferences(minor.conclusion, major.conclusion).map(inference => Argument {
    conclusion: inference.conclusion,
    last_step: Step { rule: inference.rule, minor: Frozen.of(minor), major: Frozen.of(major) },
  })
}

// The keys of the premises that the argument assumes.
pub fn Argument.premises(self) -> Set<Statement> {
  claim every heard: Set<Statement> { rests_on(self, heard) == heard.has_all(result) }
  claim every world: World {
    if are_true(result, world) { is_true(@conclusion, world) }
  } by {
    arguments_are_valid(self, result, world)
  }

  step = @last_step else return Set.of([@conclusion.key()])
  step.minor.premises().union(step.major.premises())
}

spec fn shows(lines: [Argument], statement: Statement) -> Bool {
  any line in lines { line.conclusion.key() == statement.key() }
}

// Whether each line is a premise, or comes after the lines that it follows from.
spec fn are_in_order(lines: [Argument]) -> Bool {
  every at, line in lines {
    if line.last_step is some(step) {
      shows(lines[..at], step.minor.conclusion) and shows(lines[..at], step.major.conclusion)
    }
  }
}

spec fn ends_with(lines: [Argument], statement: Statement) -> Bool {
  lines.last() is some(last) and last.conclusion.key() == statement.key()
}

// The argument as the lines of a written proof. Each statement comes once, after those it needs.
pub fn Argument.lines(self) -> List<Argument> {
  claim are_in_order(result) and ends_with(result, @conclusion)
  claim every heard: Set<Statement> {
    if rests_on(self, heard) {
      every line in result { rests_on(line, heard) }
    }
  }

  var lines = List<Argument>()
  @add_lines(edit lines)
  lines
}

fn Argument.add_lines(self, edit lines: List<Argument>) {
  proved require are_in_order(lines)
  claim are_in_order(lines) and (old lines).is_prefix_of(lines)
  claim shows(old lines, @conclusion) or ends_with(lines, @conclusion)
  claim every heard: Set<Statement> {
    if rests_on(self, heard) {
      every at in (old lines).size..lines.size { rests_on(lines[at], heard) }
    }
  }

  if line_for(lines, @conclusion) is not none { return }
  start = lines.size
  if @last_step is some(step) {
    step.minor.add_lines(edit lines)
    step.major.add_lines(edit lines)
  }

  // After a retraction, a step may have proved this very statement on the way. Then the rest was a
  // detour, and only that shorter proof is written.
  if line_for(lines, @conclusion) is some(shortcut) {
    lines.truncate(start)
    shortcut.add_lines(edit lines)
  } else {
    lines.push(self)
  }
}

fn line_for(lines: [Argument], statement: Statement) -> Argument? {
  lines.first_where(line => line.conclusion.key() == statement.key())
}
