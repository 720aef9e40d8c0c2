// What's said about each friend, a year later.
import ../rules/friends { Friend }
import ../rules/outcomes { Outcome }
import ../rules/years { Year }
import ./stories
import ./words

table arrival(friend: Friend) -> Str {
  :you    => ""
  :dee    => "Double-parks a very tall truck outside."
  :marcus => "Asks the table before he orders the wine."
  :priya  => "Orders the lasagna, and enjoys it."
  :theo   => "Has a new job, and a terrible haircut."
  :june   => "Reads a sonnet called “Gratuity Included.”"
  :gus    => "Brings new photos of the cat."
  :noor   => "Comes straight from a shift, and stays till closing."
  :felix  => "Is an hour late, with a new band’s T-shirts."
}

table excuse(friend: Friend) -> Str {
  :you    => ""
  :dee    => "Says that it’s a busy weekend for moves."
  :marcus => "Has a conference, he thinks."
  :priya  => "Has her clerk send her regrets."
  :theo   => "Types a reply, and deletes it."
  :june   => "Hears about it in March."
  :gus    => "Stays in and plays something in a minor key."
  :noor   => "Picks up an extra shift."
  :felix  => "Has a new number."
}

pub fn glimpse(friend: Friend, outcome: Outcome, year: Year) -> Str {
  if outcome is not :comes(_) { return excuse(friend) }
  if friend == :theo and year != :first {
    "Has kept the job, and the haircut."
  } else {
    arrival(friend)
  }
}

// `left_in` is the year of an earlier bill that drove the friend off.
pub fn reason(friend: Friend, outcome: Outcome, left_in: Year?) -> Text {
  match outcome {
    :comes(thread) => match thread.cause {
      :treat => "Still owes you dinner."
      :favor(favor) if friend == favor.taker =>
        "Still owes {words.name(favor.giver)} for {stories.title(favor)}."
      :favor(favor) =>
        "{words.does(favor.taker, "still owe")} {friend.label} for {stories.title(favor)}."
    }
    :fed_up if left_in is some(year) => "Still fed up about the {year.name} dinner’s bill."
    :broke if left_in is some(year) =>
      "Couldn’t afford the {year.name} dinner, and won’t risk another."
    :fed_up => "Still fed up about last year’s bill."
    :broke => "Couldn’t afford last year’s dinner, and won’t risk another."
    :drifted => "No hard feelings, but no open debt to bring them back."
    :unreached => "No thread led from you to them."
    :cut_off(from) => "Would have come with {words.name(from)}, who isn’t coming."
  }
}

pub table headline(guest_count: Int, has_shrunk: Bool) -> Str {
  9     | _     => "The same table, please."
  8     | _     => "One empty chair."
  6..=7 | _     => "Most of the old crowd."
  3..=5 | true  => "A smaller table will do."
  3..=5 | false => "A few of the old crowd."
  2     | _     => "Dinner for two."
  _     | _     => "A table for one."
}

pub table moral(guest_count: Int, year: Year) -> Str {
  9 | _      => "Nobody is even, and nobody wants to be. When the check arrives, everyone looks at you."
  1 | _      => "The arithmetic was perfect. This year’s is easier still."
  _ | :first => "Someone proposes a toast to absent friends. There was a way to keep all nine."
  _ | _      => "Someone proposes a toast to absent friends. Starting from the first dinner, there was a way to keep all nine."
}
