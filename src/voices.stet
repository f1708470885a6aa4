// How each philosopher talks.
import ./seating { Diner }

pub type Cue = tell | recite | conclude | add | find_existence | object | retort | join_quarrel

// The ways that the diner may say it. A `_` is the place for the statements in question.
pub fn phrasings(diner: Diner, cue: Cue) -> List<Text> {
  match diner {
    :aristotle => aristotle(cue)
    :beauvoir => beauvoir(cue)
    :confucius => confucius(cue)
    :descartes => descartes(cue)
    :epicurus => epicurus(cue)
  }
}

table aristotle(cue: Cue) -> List<Text> {
  :tell           => ["It is agreed by the wise, and by me, that _.", "As I often told young Alexander, _.", "Long study of the cuttlefish has taught me that _."]
  :recite         => ["We have laid down that _.", "Attend, for I invented this: _."]
  :conclude       => ["It follows of necessity that _!", "Therefore _. Plato missed this entirely.", "Hence _, and Nature does nothing in vain."]
  :add            => ["Take this down also: _.", "In Book Two, I show that _.", "I have not finished: _."]
  :find_existence => ["Then _. I shall need a new category.", "So _. Fetch me one, and a jar."]
  :object         => ["You tell the inventor of logic that _?", "Only a vegetable could hold that _!"]
  :retort         => ["I say that _, and I have written nine books on it!", "A child of Macedon knows that _!"]
  :join_quarrel   => ["It cannot be that _! Somebody hold my toga.", "So _? I shall exclude somebody's middle!"]
}

table beauvoir(cue: Cue) -> List<Text> {
  :tell           => ["All Paris knows that _.", "It would be bad faith to hide from you that _.", "I explained to Sartre, twice, that _."]
  :recite         => ["Our situation is this: _.", "Have the courage to see that _."]
  :conclude       => ["We are condemned to conclude that _.", "Therefore _. Absurd, naturally, but so is everything.", "One is not born knowing that _. One deduces it."]
  :add            => ["Nor can we escape the fact that _.", "My second volume reveals that _.", "And since you are still listening, _."]
  :find_existence => ["So _. Their essence can come later.", "Then _, and nobody asked their consent."]
  :object         => ["How very bourgeois, to suppose that _!", "I have left cafés over less than the claim that _!"]
  :retort         => ["I freely choose to shout that _!", "Hell is dining with people who deny that _!"]
  :join_quarrel   => ["So _? To stay neutral is also a choice. Pass me that baguette.", "I hear that _. Even I have limits to my ambiguity!"]
}

table confucius(cue: Cue) -> List<Text> {
  :tell           => ["The ancients have handed down that _.", "Is it not a pleasure to learn that _?", "I transmit, and do not invent: _."]
  :recite         => ["Let us call things by their right names: _.", "Even the small man sees that _."]
  :conclude       => ["The superior man concludes that _.", "Therefore _, and the empire is in harmony.", "At seventy, I understand at last that _."]
  :add            => ["Given one corner, I find the others: _.", "The disciple will also memorize that _.", "The Master further says that _."]
  :find_existence => ["Then _, and they should honor their parents.", "So _. We must bow when they come in."]
  :object         => ["Rotten wood cannot be carved, nor can one who says that _!", "With the deepest respect, only a turnip believes that _."]
  :retort         => ["Forty generations of my ancestors insist that _!", "I repeat, with perfect serenity, that _!!"]
  :join_quarrel   => ["So _? The rites require that I now throw a dumpling.", "When it is said that _, the wise man reaches for the ladle."]
}

table descartes(cue: Cue) -> List<Text> {
  :tell           => ["I have tried all morning to doubt it, but _.", "Unless a demon deceives me, _.", "It came to me beside the stove that _."]
  :recite         => ["I perceive, clearly and distinctly, that _.", "This soup may be a dream, yet _."]
  :conclude       => ["I think, therefore _!", "Ergo, _. I shall go back to bed.", "It is thus beyond all doubt that _!"]
  :add            => ["By the natural light, I also see that _.", "A further meditation shows that _.", "Ergo, ergo, ergo: _!"]
  :find_existence => ["Then _! And I had thought it was only me.", "So _, whether they think or not."]
  :object         => ["I have doubted much, but nothing so gladly as that _!", "You say that _? You do not think, and I doubt that you are!"]
  :retort         => ["My very pineal gland cries out that _!", "I maintain that _, you clockwork parrot!"]
  :join_quarrel   => ["So _? Then one of you is the demon. En garde!", "You say that _? My mind is calm, but my body has seized the gravy."]
}

table epicurus(cue: Cue) -> List<Text> {
  :tell           => ["They say in my garden that _.", "Forgive my full mouth, but _.", "Do not let it spoil your dinner, friend, but _."]
  :recite         => ["Savor this: _.", "The atoms have so swerved that _."]
  :conclude       => ["Therefore _. Therefore, pass the cheese.", "It follows, deliciously, that _.", "So _, and there is nothing in that to fear."]
  :add            => ["And for dessert, _.", "A second helping: _.", "I find I have just room for this: _."]
  :find_existence => ["Then _. Can one eat them?", "So _. Lay some more places!"]
  :object         => ["I was perfectly tranquil until you said that _!", "It curdles my cheese to hear that _!"]
  :retort         => ["Death is nothing to me, but I will fight you over this: _!", "I say that _, and I am taking back my olives!"]
  :join_quarrel   => ["So _? Throwing this pudding is a natural and necessary pleasure.", "You woke me to say that _? Have at you!"]
}

test "every phrasing has one place for its statements" {
  for phrasing in phrasings(each(Diner.all), each(Cue.all)) { expect phrasing.count("_") == 1 }
}
