// The circles of debt that have been uncovered.
import icons { Icon }
import ../game
import ../rules/answers
import ../rules/favors { Favor }
import ./words

// Who owes whom, as in "Gus → Noor → Gus".
pub fn route(circle: [Favor]) -> Text {
  "{circle.map(favor => favor.taker.label).join(" → ")} → {circle[0].taker.label}"
}

pub fn verdict(circle: [Favor]) -> Text {
  match answers.prospect(game.evening, circle) {
    :agreed => "Everyone would accept"
    :needs_telling => "Someone has to be told first"
    :refused => "Someone refuses"
    :incomplete => words.not_here(game.evening.missing_from(circle))
  }
}

pub view CircleList() {
  <p class="note">
    if game.circles.is_empty() { "There are no circles on the table. " }
    "When debts run in a circle, they can all be canceled at once, and no money moves."
  </p>
  <ul class="entries">
    for circle in game.circles key circle {
      prospect = answers.prospect(game.evening, circle)
      <li>
        <button class="entry plain" on.click={game.show(:circle(circle))}>
          <Icon name={icons.refresh_cw}/>
          <span>
            <b>{route(circle)}</b>
            <small class.good-news={prospect == :agreed}>{verdict(circle)}</small>
          </span>
        </button>
      </li>
    }
  </ul>
}
