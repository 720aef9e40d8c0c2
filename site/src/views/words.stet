// Small pieces of grammar, since one of the nine is "you".
import ../rules/friends { Friend }

// A name as it's written in the middle of a sentence.
pub fn name(friend: Friend) -> Str {
  if friend == :you { "you" } else { friend.label }
}

pub fn possessive(friend: Friend) -> Text {
  if friend == :you { "your" } else { "{friend.label}’s" }
}

// The start of a sentence, as in "Dee owes" or "You owe". The verb has to be a regular one.
pub fn does(friend: Friend, verb: Str) -> Text {
  if friend == :you { "You {verb}" } else { "{friend.label} {verb}s" }
}

// Joins names, as in "Dee, Gus and Noor".
pub fn names(friends: [Friend]) -> Text {
  last = friends.last() else return ""
  rest = friends[..friends.size - 1].map(friend => name(friend))
  if rest.is_empty() { name(last) } else { "{rest.join(", ")} and {name(last)}" }
}

// The size of a party, or of the part of it that isn't the player.
pub table number(count: Int) -> Str {
  1    => "one"
  2    => "two"
  3    => "three"
  4    => "four"
  5    => "five"
  6    => "six"
  7    => "seven"
  8    => "eight"
  else => "nine"
}

pub table fraction(party_size: Int) -> Str {
  2    => "half"
  3    => "third"
  4    => "quarter"
  5    => "fifth"
  6    => "sixth"
  7    => "seventh"
  8    => "eighth"
  else => "ninth"
}

pub fn not_here(friends: [Friend]) -> Text {
  "{names(friends)} {if friends.size == 1 { "isn’t" } else { "aren’t" }} here"
}

expect names([:dee]) == "Dee" and names([:dee, :gus, :you]) == "Dee, Gus and you"
expect does(:you, "owe") == "You owe" and does(:gus, "owe") == "Gus owes"
expect not_here([:dee]) == "Dee isn’t here" and not_here([:dee, :gus]) == "Dee and Gus aren’t here"
