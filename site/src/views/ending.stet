// Next year's dinner.
import ../art/people { Portrait }
import ../game
import ../rules/friends { Friend, friend_count, others }
import ../rules/outcomes
import ../rules/reunion
import ./dining_table { NextYearsTable }
import ./epilogues
import ./history { History }
import ./words

pub view Ending() {
  // On a phone, the button that pays is a long way down the page.
  task scroll_to_top { Window.scroll_to("ending") }

  guests = reunion.guests(game.evening)
  can_go_on = game.evening.can_go_on()

  <main class="ending" id="ending" tabindex="-1" autofocus>
    <NextYearsTable guests={guests}/>
    <section class="letter">
      <p class="eyebrow">"One year later · {guests.size} of {friend_count} at the table"</p>
      <h2>{epilogues.headline(guests.size, guests.size < game.bill.party.size)}</h2>
      <p class="moral">{epilogues.moral(guests.size, game.year)}</p>
      <ul>
        for friend in others.sorted_by(friend => not guests.has(friend)) {
          <Epilogue friend={friend}/>
        }
      </ul>
      if not can_go_on { <History/> }
      <p class="note">{tally()}</p>
      <footer class="row">
        if can_go_on {
          <button class="primary" on.click={game.go_on()}>"Go to next year’s dinner"</button>
        }
        <button class.primary={not can_go_on} on.click={game.confirm_restart(:this_dinner)}>
          "Play the evening again"
        </button>
        <button on.click={go_back()}>"Go back to before you paid"</button>
      </footer>
    </section>
  </main>
}

// The button goes with the ending, so the focus needs somewhere else to be.
fn go_back() {
  game.undo()
  Window.focus("table")
}

view Epilogue(friend: Friend) {
  outcome = outcomes.outcome(game.evening, friend)
  is_coming = outcome is :comes(_)

  <li class.absent={not is_coming}>
    <Portrait
      friend={friend}
      face={if is_coming { :beaming } else if outcome == :fed_up { :angry } else { :calm }}
    />
    <p>
      <span>
        <b>
          "{friend.label} " if is_coming { "comes." } else { "stays away." }
        </b>
        " {epilogues.glimpse(friend, outcome, game.year)}"
      </span>
      <small>
        {epilogues.reason(friend, outcome, game.evening.past.driven_off.get(friend)?.year)}
      </small>
    </p>
  </li>
}

fn tally() -> Text {
  fates = game.evening.memories.values().map(memory => memory.fate)
  mentioned = fates.count(fate => fate is :mentioned(_))
  canceled = fates.count(fate => fate == :canceled)
  over: Text = if game.year == :first {
    ""
  } else {
    " in {words.number(Int(game.year) + 1)} dinners"
  }

  "Of the {fates.size} favors that came up{over}, you mentioned {mentioned}, canceled {canceled} and let {fates.count(fate => fate == :open)} lie."
}
