// The reasons for which a sentence is refused, and the advice that the player gets for each.

pub table Puzzlement | advice: Str {
  no_quantity        | "Begin with all, some or no, as in \"all ducks are bishops\", or type help."
  incomplete         | "Join two kinds with \"are\", as in \"no ducks are things that moo\"."
  unclear_verb       | "It isn't clear which word is the verb. Use a plural and \"are\", as in \"no ducks are things that moo\"."
  needs_plural       | "Please say that in the plural, as in \"all ducks that sing are bishops\"."
  unclear_subject    | "It isn't clear where the first kind ends. Use \"are\", as in \"all ducks named Bob are things that moo\"."
  unclear_noun       | "It isn't clear which word is the noun. Use the plural, as in \"all men born in Paris are French\" or \"Dad is one of the men born in Paris\"."
  all_not            | "That could mean two things. Say \"no ... are ...\" or \"some ... are not ...\"."
  not_before_or      | "It isn't clear how far that \"not\" reaches. Say \"some ducks are things that are not rich or are lying\" or \"Dad is one of the (things that are not rich or are lying)\", or deny each part on its own line."
  no_for_not         | "Say that with \"not\", as in \"Dad is not a duck\" or \"some ducks are not geese\", or begin with no, as in \"no ducks are geese\"."
  no_one             | "Say \"no people\" for \"no one\", as in \"no people are perfect\"."
  two_statements     | "The diners can take only one statement at a time. Put each on its own line."
  double_negative    | "That has one negative too many. Say it with at most one \"no\" or \"not\"."
  needs_capital      | "Give a name its capital letter, as in \"Dad is a duck\". For a kind, begin with all, some or no."
  needs_one_of       | "Say that with \"one of the\" and a plural, as in \"Dad is one of the (things that moo)\"."
  always_exists      | "A name always names somebody. To ask about existence, use a kind, as in \"there are no elves\"."
  stray_exception    | "Put an exception just after its kind, as in \"all birds but penguins can fly\". If it's part of the other kind, use parentheses, as in \"all (cats) are (things that eat all meat but pork)\"."
}

// Whether the words that were refused are a whole statement all the same, so that they can't be the
// end of another.
pub fn Puzzlement.is_about_a_statement(self) -> Bool {
  self is :unclear_subject | :unclear_noun | :not_before_or | :no_for_not | :stray_exception
}

// The puzzlement to report when it's the words after a name that couldn't be read. Most advice says
// how to reword a statement about kinds, which is no help there. So it's kept only if it has an
// example about somebody, or suits any subject.
pub fn Puzzlement.after_a_name(self) -> Puzzlement {
  match self {
    :unclear_noun | :not_before_or | :no_for_not | :double_negative => self
    else => :needs_one_of
  }
}
