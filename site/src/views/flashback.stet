// One favor, as it happened, and what can be done about it.
import widgets/dialog
import ../art/looks { Face }
import ../art/people { Portrait }
import ../art/scenes { Scene }
import ../game
import ../rules/favors { Favor, Side }
import ../rules/friends { Friend }
import ../rules/money
import ./choices { Choices }
import ./stories
import ./words

pub view Flashback(favor: Favor, retold_by: Friend? = none) {
  memory = game.evening.memories.get(favor) else return

  <dialog.AlertDialog
    class="flashback light"
    aria-label={stories.heading(favor)}
    on.close={game.close()}
  >
    <div class="spread">
      <div class="then">
        <p class="eyebrow">
          match retold_by {
            some(friend) if friend == memory.raised_by => "{friend.label} brings it up again"
            some(friend) => "{friend.label} remembers too"
            none
              if game.evening.past.memories.has(
                favor
              ) => "{memory.raised_by.label} remembered at an earlier dinner"
            none => "{memory.raised_by.label} remembers"
          }
        </p>
        <h2 tabindex="-1" autofocus>{stories.heading(favor)}</h2>
        <figure>
          <Scene favor={favor} label={stories.caption(favor)}/>
          <figcaption>{stories.caption(favor)}</figcaption>
        </figure>
        <p class="story">{stories.story(favor)}</p>
      </div>
      <div class="now">
        <h3>"{words.does(favor.taker, "owe")} {words.name(favor.giver)}. But how much?"</h3>
        for side in Side.all { <Opinion favor={favor} side={side}/> }
        <Choices favor={favor}/>
      </div>
    </div>
  </dialog.AlertDialog>
}

view Opinion(favor: Favor, side: Side) {
  friend = favor.person(side)
  is_unaware = game.evening.is_unaware(friend, favor)
  is_away = not game.evening.is_present(friend)

  // When the giver puts the higher value on it, there's something to argue about.
  face: Face = if is_unaware {
    :calm
  } else if favor.to_giver > favor.to_taker {
    :wary
  } else {
    :glad
  }

  <div class="opinion" class.away={is_away}>
    <Portrait friend={friend} face={face}/>
    if is_unaware and is_away {
      <p><b>"{friend.label} isn’t here, and doesn’t know."</b></p>
      <strong>"?"</strong>
    } else if is_unaware {
      <p><b>"{friend.label} doesn’t know."</b> <q>"What are you two whispering about?"</q></p>
      <strong>"?"</strong>
    } else {
      says: Text = if is_away {
        "{friend.label} isn’t here, but would say"
      } else {
        words.does(friend, "say")
      }
      <p><b>{says}</b> <q>{stories.opinion(favor, side)}</q></p>
      <strong>{money.spoken(favor.worth(side))}</strong>
    }
  </div>
}
