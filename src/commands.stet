// Reads a line that the player typed.
import ./grammar
import ./prose
import ./punctuation
import ./seating { Diner }
import ./second_statements
import ./sentences { Sentence }

// How the player refers to a statement.
pub type Reference = number(Int) | sentence(Sentence)

pub type Command =
  | whisper(Diner?, Sentence)
  | pass
  | dine
  | why(Diner?, Reference?)
  | retract(Reference)
  | survey
  | ask(Diner)
  | dare(Diner?, Sentence?)
  | menu
  | undo
  | help
  | quit

pub data Stranger { name: Text }
pub data ReservedWord { word: Text }  // a name begins with a command or a diner
pub data Unreadable {}
pub type Missing = premise | diner

pub const help = """
  Statements
    all ducks are bishops       no bishops can fly       there are ducks
    some ducks wear hats        some ducks are not spies
    Socrates is a man           Aunt May cannot swim
  Commands (a NAME can be just its first letter)
    NAME: STATEMENT       whisper a premise to that diner
    STATEMENT             whisper it to the next diner in turn
    pass, or Enter        pass the forks once, so that two pairs can talk
    dine                  keep passing until everything has been said
    why NUMBER            show a proof (or: why STATEMENT, or just: why)
    why NAME NUMBER       show that diner's own proof
    retract NUMBER        take back a premise (or: retract STATEMENT)
    undo                  take back your last whisper, retraction, pass,
                          dine or menu
    table                 show the seats, the premises and any quarrels
    ask NAME              list what a diner believes
    dare                  try to make a certain diner announce an absurdity
    dare NAME: STATEMENT  choose the diner, the absurdity or both
    menu                  whisper five ready-made premises
    help, quit
  If a kind that's new to the table looks wrong, retract the premise and put it
  another way, such as: all (cats) are (things that chase mice)
  """

pub fn parse(line: [u8]) -> Command {
  text = line.utf8() else fail Unreadable {}
  words = prose.words(text.replace(":", ": "))
  if words.any(word => word.char_list().any(c => c.is_unsafe_to_print())) { fail Unreadable {} }

  match words.map(word => word.lower_ascii()) {
    [] | ["pass"] | ["pass", "the", "fork" | "forks"] => :pass
    ["dine"] => :dine
    ["menu"] => :menu
    ["undo"] => :undo
    ["help" | "?"] => :help
    ["quit" | "exit"] => :quit
    ["why" | "why?" | "proof" | "prove", ..] => {
      (diner, rest) = split_diner(words[1..])
      :why(diner, if rest.is_empty() { none } else { parse_reference(rest) })
    }
    ["retract"] => fail Missing.premise
    ["retract", ..] => :retract(parse_reference(split_diner(words[1..]).1))
    ["table" | "premises" | "look"] => :survey
    ["ask", ..] => {
      (some(diner), rest) = split_diner(words[1..]) else fail Missing.diner
      if rest.is_empty() {
        :ask(diner)
      } else {
        :why(diner, parse_reference(rest.trim_prefix("why ")))
      }
    }
    ["dare" | "challenge", ..] => {
      (diner, rest) = split_diner(words[1..])
      :dare(diner, if rest.is_empty() { none } else { parse_sentence(rest) })
    }
    ["whisper", "to", ..] => parse_whisper(words[2..])
    ["whisper" | "tell", ..] => parse_whisper(words[1..])
    else => parse_whisper(words)
  }
}

// A statement with a question mark asks for its proof.
fn parse_whisper(words: [Text]) -> Command {
  (hearer, rest) = split_diner(words)
  if punctuation.is_question(rest) {
    :why(hearer, parse_reference(rest))
  } else {
    :whisper(hearer, parse_sentence(rest))
  }
}

fn parse_reference(text: Str) -> Reference {
  bare = punctuation.without_ending(text).trim_chars(ascii_set("[]"))
  if bare.to_int() is some(number) { :number(number) } else { :sentence(parse_sentence(text)) }
}

// The commands that `parse` takes off the front of a longer line, and "undo".
const reserved_commands =
  prose.words("ask challenge dare proof prove retract tell undo whisper why")

// Refuses a name such as "Dare Devil" or "Aristotle Onassis". Whatever was printed about it would
// lose its first word when typed back.
fn parse_sentence(text: Str) -> Sentence {
  sentence = grammar.parse(text)
  if sentence.form.is_about_an_individual() {
    (word, rest) = sentence.subject.cut(' ')
    if reserved_commands.has(word.lower_ascii())
        or (rest is not none and diner_called(word) is not none) {
      fail ReservedWord { word }
    }
  }

  sentence
}

fn diner_called(name: Str) -> Diner? {
  Diner.all.first_where(
    each => name.equals_no_case_ascii(each.title) or name.equals_no_case_ascii(each.title[..1])
  )
}

// Takes a diner's name off the front, if there is one, and a "that" before the rest.
fn split_diner(words: [Text]) -> (Diner?, Text) {
  first = words.first() else return (none, "")
  name = first.trim_chars(ascii_set(":,"))
  diner = if is_about_its_diner(words) { none } else { diner_called(name) }
  is_addressed = first.ends_with(":") and not name.is_empty() and words.size > 1
  if diner is none and is_addressed { fail Stranger { name } }

  rest = words[(if diner is none { 0 } else { 1 })..].join(" ")
  (diner, rest.trim_prefix("that "))
}

// As in "Aristotle is a duck". A diner's name before a whole statement addresses that diner.
fn is_about_its_diner(words: [Text]) -> Bool {
  if diner_called(words[0]) is none { return false }
  if not grammar.is_about_its_first_word(prose.capitalized(words.join(" "))) { return false }
  if second_statements.is_two_with_an_individual(words.join(" ")) { return true }
  _ = grammar.parse(words[1..].join(" ")) catch _ { return true }
  false
}
