// What a move would do, in a few sentences.
import ../game
import ../rules/forecast { Change }
import ../rules/money
import ../rules/moves { Move }
import ./words

pub view Consequences(move: Move) {
  <span class="consequences">
    for at, change in forecast.changes(game.evening, move) key at {
      <span class={tone(change)}>"{sentence(change)} "</span>
    }
  </span>
}

fn sentence(change: Change) -> Text {
  match change {
    :pays(friend, extra) if extra > 0 => "{words.does(friend, "pay")} {money.spoken(extra)} more."
    :pays(friend, extra) => "{words.does(friend, "pay")} {money.spoken(-extra)} less."
    :beyond_pleasing(friend) => "{friend.label} would be fed up even paying nothing."
    :fed_up(friend) => "{friend.label} would be fed up with that share."
    :broke(friend) => "{friend.label} couldn’t afford that share."
    :won_back(friend) => "{friend.label} would be won back."
    :adrift(friends) if not game.evening.past.driven_off.is_empty() =>
      "The invitation would have no way to reach {words.names(friends)}."
    :joined(friends) if not game.evening.past.driven_off.is_empty() =>
      "The invitation would have a way to reach {words.names(friends)}."
    :adrift(friends) => "No thread would lead from you to {words.names(friends)}."
    :joined(friends) => "A thread would lead from you to {words.names(friends)}."
  }
}

fn tone(change: Change) -> Literal {
  match change {
    :pays(_, _) => "news"
    :won_back(_) | :joined(_) => "good-news"
    else => "bad-news"
  }
}
