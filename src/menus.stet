// Ready-made premises, for a player who would like to watch first. Each menu has one for each
// diner, and a conclusion that takes all five.

pub const menus: List<List<Text>> = [
  [
    "all ducks are bishops",
    "all chess pieces live in boxes",
    "all bishops are chess pieces",
    "no things that live in boxes can swim",
    "some admirals are ducks",
  ],
  [
    "all grandmothers knit",
    "all pirates are wanted in Portugal",
    "all things that carry sharp objects are dangerous",
    "all things that knit are things that carry sharp objects",
    "all dangerous things are pirates",
  ],
  [
    "all philosophers are full of hot air",
    "no party decorations can think",
    "all balloons are festive",
    "all things that are full of hot air are balloons",
    "all festive things are party decorations",
  ],
]
