// A game is the list of the player's moves. That's what is saved, and the evening is worked out
// from it, so a save that's been tampered with still has to go through the rules.
import json { Json }
import ./evening { Evening, Refusal }
import ./favors { Favor, Side }
import ./feelings
import ./friends { Friend }
import ./rulebook
import ./safeguards

pub type Move =
  | ask(Friend, Size)
  | tell(Favor)
  | mention(Favor, Side)
  | cancel(List<Favor>)
  | pay
  | go_on
  | share_out

pub Move is Json

fn Move.spends(self, favor: Favor) -> Bool {
  match self {
    :mention(mentioned, _) => mentioned == favor
    :cancel(circle) => circle.has(favor)
    else => false
  }
}

pub fn play(edit evening: Evening, move: Move) {
  claim succeeds == rulebook.allows(old evening, move)
  claim if succeeds { rulebook.follows(old evening, move, evening) }
  claim if fails { identical(evening, old evening) }
  claim if old evening.is_paid and move != :go_on { fails }

  // Every share that's proposed wakes just one new favor, until that friend has none left.
  claim every friend: Friend {
    if succeeds and rulebook.proposes(old evening, move, friend) {
      rulebook.has_had_a_say(old evening, evening, friend)
    }
  }

  // No favor is spent twice: a spent one stays as it was spent, and a move that needs it is
  // refused.
  claim every favor: Favor {
    if old evening.is_spent(favor) {
      evening.fate(favor) == old evening.fate(favor) and (fails or not move.spends(favor))
    }
  }

  // A move spends the favors that it names, and no others.
  claim if succeeds {
    every favor: Favor {
      evening.is_spent(favor) == (old evening.is_spent(favor) or move.spends(favor))
    }
  }

  // Each of an evening's methods keeps this. Here it's kept by a whole move, however many it calls.
  claim safeguards.cancels_fairly(old evening, evening)

  if evening.is_paid and move != :go_on { fail Refusal.already_paid }
  match move {
    :ask(friend, cents) => _ = evening.ask(friend, cents)
    :tell(favor) => evening.tell(favor)
    :mention(favor, side) => evening.mention(favor, side)
    :cancel(circle) => evening.cancel(circle)
    :share_out => evening.share_out()
    :pay => evening.pay()
    :go_on => evening.go_on()
  }
}

// The evening as it would be after a move, or none if the move would be refused.
pub fn after(evening: Evening, move: Move) -> Evening? {
  claim (result is not none) == rulebook.allows(evening, move)
  claim if result is some(changed) { rulebook.follows(evening, move, changed) }
  claim if result is some(changed) {
    every favor: Favor {
      not evening.is_spent(favor) or changed.fate(favor) == evening.fate(favor)
    }
  }

  var next = evening
  play(edit next, move) catch _ { return none }
  next
}

// Plays the moves from the start, passing over any that are refused.
pub fn replay(moves: [Move]) -> Evening {
  claim identical(result, in_turn(moves))

  // A save is played each time that the page loads, so one that broke this would lock the player
  // out.
  claim never panics
  claim terminates

  // However the game went, a paid check never leaves the player with more than their card takes.
  claim if result.is_paid { result.can_pay() }

  var evening = Evening()
  for at, move in moves {
    invariant identical(evening, in_turn(moves[..at]))
    invariant if evening.is_paid { evening.can_pay() }

    play(edit evening, move) catch _ { continue }
  }

  evening
}

// The same game, without the moves that `replay` passes over.
pub fn without_refused(moves: [Move]) -> List<Move> {
  claim identical(in_turn(result), in_turn(moves))
  claim every at in 0..result.size { rulebook.allows(in_turn(result[..at]), result[at]) }

  var evening = Evening(), made = List<Move>()
  for at, move in moves {
    invariant identical(evening, in_turn(moves[..at])) and identical(evening, in_turn(made))

    play(edit evening, move) catch _ { continue }
    made.push(move)
  }

  made
}

// How many of a game's moves came before its latest evening began. None of them may be a refused
// one.
pub fn before_tonight(played: [Move]) -> Size {
  claim result <= played.size and not played[result..].has(:go_on)
  claim result == 0 or played[result - 1] == :go_on

  last = played.find_last_where(move => move == :go_on) else return 0
  last + 1
}

// Each move is made on the evening that the ones before it left.
spec fn in_turn(moves: [Move]) -> Evening {
  last = moves.last() else return Evening()
  before = in_turn(moves[..moves.size - 1])
  after(before, last) else before
}

// A friend who was down for more than they'd take, when a check was paid, is at no later dinner.
pub proof fn the_driven_off_never_return(moves: [Move], paid_at: Size, friend: Friend) {
  require paid_at <= moves.size and friend != :you

  spec then = in_turn(moves[..paid_at])
  spec now = in_turn(moves)
  claim if then.is_paid and not feelings.is_willing(then, friend) {
    identical(now, then) or (now.past.driven_off.has(friend) and not now.bill.party.has(friend))
  }

  if moves.size > paid_at {
    the_driven_off_never_return(moves[..moves.size - 1], paid_at, friend)
  }
}

// However many years go by, a favor that's been spent stays so, and no move may spend it again.
pub proof fn no_favor_is_spent_twice(moves: [Move], spent_at: Size, favor: Favor, next: Move) {
  require spent_at <= moves.size

  spec then = in_turn(moves[..spent_at])
  spec now = in_turn(moves)
  claim if then.is_spent(favor) {
    now.fate(favor) == then.fate(favor) and not (next.spends(favor) and rulebook.allows(now, next))
  }

  if moves.size > spent_at {
    no_favor_is_spent_twice(moves[..moves.size - 1], spent_at, favor, next)
  }
}
