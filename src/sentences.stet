// A statement that has been read, while its kinds are still words.
import ./logic { Form }

// Each kind is a plural, such as "ducks" or "things that quack", a description, such as "purple",
// or a letter. If the form is about an individual, the subject is a name.
pub data Sentence {
  form: Form,
  subject: Text,
  predicate: Text,
  stuff: Text? = none,     // what the sentence shows to be a stuff, in the singular
  singular: Text? = none,  // the predicate as it was typed after a name, such as "is a duck"
}
