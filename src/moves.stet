// The moves that change a dinner, and the way back from the last of them. Nothing here is worded.
import ./dinners { Dinner, Retraction }
import ./logic { Mergers, Statement }
import ./menus { menus }
import ./minds
import ./seating { Diner }

pub type Move = whisper | retraction | pass | dine | menu

// All that a move can change, and so all that "undo" puts back.
pub type Sitting {
  pub readonly dinner: Dinner = Dinner(),
  pub readonly next_hearer: Diner = :aristotle,
  next_menu: Size = 0,
  checkpoint: Checkpoint? = none,  // none if there's nothing to undo
}
  claim if @checkpoint is some(checkpoint) { has_a_true_shortcut(checkpoint, @dinner) }

// How things stood before the last move.
type Checkpoint {
  move: Move,
  dinner: Dinner,
  next_hearer: Diner,
  next_menu: Size,
  has_missed_a_merger: Bool = false,

  // This is only for speed, and "undo" doesn't look at it. It's a whisper that would bring the
  // checkpoint's dinner up to date, which takes far less time than copying every belief again.
  shortcut: (Diner, Statement)? = none,
}

spec fn has_a_true_shortcut(checkpoint: Checkpoint, now: Dinner) -> Bool {
  (hearer, premise) = checkpoint.shortcut else return true
  checkpoint.has_missed_a_merger
    or dinners.is_one_whisper_on(checkpoint.dinner, now, hearer, premise)
}

pub spec fn Sitting.can_undo(self) -> Bool { @checkpoint is not none }

// Whether "undo" is ready to take back that move, and go back to how the earlier sitting stood.
pub spec fn Sitting.can_go_back(self, move: Move, earlier: Sitting) -> Bool {
  @checkpoint is some(checkpoint)
    and checkpoint.move == move
    and not checkpoint.has_missed_a_merger
    and dinners.stand_alike(checkpoint.dinner, earlier.dinner)
    and checkpoint.next_hearer == earlier.next_hearer
    and checkpoint.next_menu == earlier.next_menu
}

// Whether "undo" would still take back the same move, to the same place.
pub spec fn Sitting.keeps_last_move(self, earlier: Sitting) -> Bool {
  checkpoint = @checkpoint else return earlier.checkpoint is none
  earlier.checkpoint is some(same)
    and checkpoint.move == same.move
    and identical(checkpoint.dinner, same.dinner)
    and checkpoint.next_hearer == same.next_hearer
    and checkpoint.next_menu == same.next_menu
    and (checkpoint.has_missed_a_merger == same.has_missed_a_merger or @has_just_merged(earlier))
}

// Whether kinds have merged since the earlier sitting, and nothing has been said after that.
pub spec fn Sitting.has_just_merged(self, earlier: Sitting) -> Bool {
  events = @dinner.minutes.events
  events.size > earlier.dinner.minutes.events.size and events[events.size - 1] is :merged(_)
}

// Whether things stand as they did at the earlier sitting's checkpoint. If that has missed a
// merger, each diner has what they had there, in terms of the kinds that remain.
pub spec fn Sitting.has_gone_back(self, earlier: Sitting, mergers: Mergers) -> Bool {
  checkpoint = earlier.checkpoint else return false
  @next_hearer == checkpoint.next_hearer
    and @next_menu == checkpoint.next_menu
    and if checkpoint.has_missed_a_merger {
      every diner: Diner {
        before = checkpoint.dinner.mind(diner)
        minds.are_merged(before.premises, @dinner.mind(diner).premises, mergers)
          and minds.keeps_beliefs(before, @dinner.mind(diner), mergers)
      }
    } else {
      dinners.stand_alike(@dinner, checkpoint.dinner)
    }
}

pub fn Sitting.new() -> Sitting { Sitting {} }

// This replaces the last checkpoint, so it has to wait until it's sure that the move isn't refused.
fn Sitting.begin(edit self, move: Move) {
  claim @can_go_back(move, old self) and @checkpoint?.shortcut is none

  dinner = take_shortcut(@checkpoint.take()) else @dinner.snapshot()
  @checkpoint = Checkpoint { move, dinner, next_hearer: @next_hearer, next_menu: @next_menu }
}

// Gives a snapshot of the present dinner, if the checkpoint has a shortcut to one.
fn take_shortcut(take last: Checkpoint?) -> Dinner? {
  var checkpoint = try last
  (hearer, premise) = try checkpoint.shortcut
  if checkpoint.has_missed_a_merger { return none }
  checkpoint.dinner.whisper(hearer, premise) catch _ {
    panic("it was whispered to just such a dinner")
  }

  take checkpoint.dinner
}

pub fn Sitting.whisper(edit self, hearer: Diner, premise: Statement) {
  claim if fails { @keeps_last_move(old self) } else { @can_go_back(:whisper, old self) }
  claim identical(@dinner.minutes, old @dinner.minutes)

  @dinner.check_whisper(premise)
  @begin(:whisper)
  @dinner.whisper(hearer, premise)
  @next_hearer = hearer.next()
  if edit @checkpoint is some(checkpoint) { checkpoint.shortcut = (hearer, premise) }
}

// A menu is one move. This begins it, and gives the premises to pass to whisper_from_menu.
pub fn Sitting.begin_menu(edit self) -> List<Text> {
  claim @can_go_back(:menu, old self)
  claim identical(@dinner, old @dinner)

  @begin(:menu)
  menu = menus[@next_menu]
  @next_menu = (@next_menu + 1) % menus.size
  menu
}

pub fn Sitting.whisper_from_menu(edit self, hearer: Diner, premise: Statement) {
  claim @keeps_last_move(old self)
  claim identical(@dinner.minutes, old @dinner.minutes)

  @dinner.whisper(hearer, premise)
  @next_hearer = hearer.next()
  if edit @checkpoint is some(checkpoint) { checkpoint.shortcut = none }
}

pub fn Sitting.retract(edit self, premise: Statement) -> Retraction {
  claim if fails { @keeps_last_move(old self) } else { @can_go_back(:retraction, old self) }
  claim identical(@dinner.minutes, old @dinner.minutes)

  @dinner.check_retraction(premise)
  @begin(:retraction)
  @dinner.retract(premise)
}

pub fn Sitting.pass(edit self) {
  claim @can_go_back(:pass, old self)

  @begin(:pass)
  @dinner.pass_forks()
}

// Returns false if there's nothing to say, and then it isn't a move.
pub fn Sitting.dine(edit self) -> Bool {
  claim result == not (old @dinner).would_only_move_forks()
  claim if result { @can_go_back(:dine, old self) } else { identical(self, old self) }

  if @dinner.would_only_move_forks() { return false }
  @begin(:dine)
  while not @dinner.has_no_business() { @dinner.pass_forks() }
  true
}

// A merger isn't a move, and is never undone.
pub fn Sitting.merge(edit self, mergers: Mergers) {
  claim @keeps_last_move(old self) and @has_just_merged(old self)

  @dinner.merge(mergers)
  if edit @checkpoint is some(checkpoint) { checkpoint.has_missed_a_merger = true }
}

// Takes back the last move, if there is one, and returns it. `mergers` are all those so far.
pub fn Sitting.undo(edit self, mergers: Mergers) -> Move? {
  claim (result is not none) == (old self).can_undo() and not @can_undo()
  claim if result is not none { @has_gone_back(old self, mergers) }
  claim identical(@dinner.minutes, old @dinner.minutes)

  var checkpoint = try @checkpoint.take()
  if checkpoint.has_missed_a_merger { checkpoint.dinner.merge(mergers) }
  @dinner.restore(take checkpoint.dinner)
  @next_hearer = checkpoint.next_hearer
  @next_menu = checkpoint.next_menu
  checkpoint.move
}
