// Builds sentences from parts whose meaning is known, and checks that each is read as those parts.
import ./grammar { Sentence }
import ./logic { Form }

// The words that begin a singular sentence, those that begin its plural, and their form.
const openings = [
  ("every", "all", Form.all_are),
  ("each", "all the", Form.all_are),
  ("no", "no", Form.none_are),
  ("some", "some", Form.some_are),
  ("not every", "not all", Form.some_are_not),
]

// Each is a singular and its plural.
const subjects = [
  ("duck", "ducks"),
  ("spy", "spies"),
  ("child", "children"),
  ("grandchild", "grandchildren"),
  ("woman", "women"),
  ("sheep", "sheep"),
  ("bison", "bison"),
  ("emu", "emus"),
  ("walrus", "walruses"),
  ("rhinoceros", "rhinoceroses"),
  ("crisis", "crises"),
  ("butterfly", "butterflies"),
  ("mother-in-law", "mothers-in-law"),
  ("purple duck", "purple ducks"),
  ("guide dog", "guide dogs"),
  ("big family", "big families"),
  ("duck in hats", "ducks in hats"),
  ("duck near a pond", "ducks near a pond"),
  ("king of Italy", "kings of Italy"),
]

fn meaning(form: Form, subject: Str, deed: Str) -> Sentence {
  Sentence { form, subject, predicate: "things that {deed}" }
}

test "a subject is the same kind in either number before can, will and the like" {
  modal = each("can", "could", "may", "might", "must", "shall", "should", "will", "would")
  for (opening, plural_opening, form) in openings {
    for (one, many) in subjects {
      expected = meaning(form, many, "{modal} swim")
      expect grammar.parse("{opening} {one} {modal} swim") == expected
      expect grammar.parse("{plural_opening} {many} {modal} swim") == expected
    }
  }
}

test "one of a group is a member of that group" {
  (opening, form) = each(
    ("each of the", Form.all_are),
    ("every one of the", Form.all_are),
    ("none of the", Form.none_are),
  )
  for (_, many) in subjects {
    expect grammar.parse("{opening} {many} can swim") == meaning(form, many, "can swim")
    expect grammar.parse("{opening} {many} is late")
      == Sentence { form, subject: many, predicate: "late" }
  }
}

const adverbs = [
  "always", "sometimes", "never", "often", "perhaps", "still", "quietly", "almost always",
]

test "the words between a subject and its verb belong to the verb" {
  adverb = each(adverbs)
  for (_, opening, form) in openings {
    for (_, many) in subjects {
      for deed in ["sleep", "eat fish", "like dogs", "can swim"] {
        expect grammar.parse("{opening} {many} {adverb} {deed}")
          == meaning(form, many, "{adverb} {deed}")
      }

      expect grammar.parse("{opening} {many} {adverb} are late")
        == Sentence { form, subject: many, predicate: "{adverb} late" }
    }
  }
}

// Each is what one does and what many do.
const deeds = [
  ("likes water", "like water"),
  ("likes fish", "like fish"),
  ("has a tail", "have a tail"),
  ("wears hats", "wear hats"),
  ("eats flies", "eat flies"),
  ("drinks milk", "drink milk"),
  ("needs love", "need love"),
  ("does homework", "do homework"),
  ("barks", "bark"),
  ("sings loudly", "sing loudly"),
  ("lives in a pond", "live in a pond"),
  ("loves to dance", "love to dance"),
  ("makes cats sing", "make cats sing"),
  ("always sleeps", "always sleep"),
  ("quietly drinks tea", "quietly drink tea"),
]

test "a subject and a known verb mean the same in either number" {
  (opening, plural_opening, form) = each(openings)
  for (one, many) in subjects {
    for (does, do) in deeds {
      expected = meaning(form, many, do)
      expect grammar.parse("{opening} {one} {does}") == expected
      expect grammar.parse("{plural_opening} {many} {do}") == expected
    }
  }
}

// These have a noun that could be a verb, or a plural that isn't the main noun.
const hard_subjects = [
  ("fruit fly", "fruit flies"),
  ("sports fan", "sports fans"),
  ("tin can", "tin cans"),
  ("love song", "love songs"),
  ("soft drink", "soft drinks"),
  ("duck in party hats", "ducks in party hats"),
  ("owner of fruit flies", "owners of fruit flies"),
]

// These have a verb that the game doesn't know, or a second word that could be the verb.
const hard_deeds = [
  ("galumphs", "galumph"),
  ("gnaws wood", "gnaw wood"),
  ("gnaws the furniture", "gnaw the furniture"),
  ("stalks flies", "stalk flies"),
  ("never galumphs loudly", "never galumph loudly"),
  ("plays catch", "play catch"),
  ("flies like a bird", "fly like a bird"),
  ("watches birds fly", "watch birds fly"),
  ("can swim", "can swim"),
]

test "a singular sentence says what its plural does, or is refused" {
  (opening, _, form) = each(openings.filter(((word, _, _)) => word != "some"))
  for (one, many) in subjects[..] + hard_subjects {
    for (does, do) in deeds[..] + hard_deeds {
      sentence = grammar.parse("{opening} {one} {does}") catch _ { continue }
      expect sentence == meaning(form, many, do)
    }
  }
}

test "a plural that could hide a singular verb is still a plural" {
  (_, opening, form) = each(openings)
  for (_, many) in hard_subjects {
    for deed in ["like bananas", "shout", "yodel", "eat flies", "can swim"] {
      expect grammar.parse("{opening} {many} {deed}") == meaning(form, many, deed)
    }
  }
}
