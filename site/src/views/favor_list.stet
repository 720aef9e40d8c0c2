// Every favor that has come up, with the newest first.
import icons { Icon }
import ../art/looks { shirt }
import ../game
import ../rules/favors { Favor }
import ../rules/money
import ./stories
import ./words

pub view FavorList() {
  awake = game.evening.memories.keys().reversed()
  so_far = Favor.all.count(favor => favor.can_wake_in(game.year))

  <p class="note">
    if awake.is_empty() {
      "Nobody has brought anything up yet. Ask someone for a share."
    } else {
      "{awake.size} of {so_far} favors have come up."
    }
  </p>
  <ul class="entries">
    for favor in awake {
      <li>
        <button
          class="entry plain"
          class.is-spent={game.evening.is_spent(favor)}
          on.click={game.show(:flashback(favor))}
        >
          <Icon name={stories.icon(favor)} style.color={shirt(favor.giver)}/>
          <span>
            <b>{stories.heading(favor)}</b>
            <small>"{words.does(favor.taker, "owe")} {words.name(favor.giver)}"</small>
          </span>
          <em>{standing(favor)}</em>
        </button>
      </li>
    }
  </ul>
}

fn standing(favor: Favor) -> Text {
  match game.evening.fate(favor) {
    some(:mentioned(price)) => "Mentioned, {money.spoken(price)}"
    some(:canceled) => "Canceled"
    else => if game.evening.is_secret(favor) { "Secret" } else { "Open" }
  }
}
