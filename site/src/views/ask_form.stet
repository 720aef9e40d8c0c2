// Proposing one friend's share.
import ../game
import ../rules/favors { Side }
import ../rules/feelings
import ../rules/friends { Friend }
import ../rules/money
import ../rules/promises { promises_kind }
import ./words

type Dollars = Decimal(2)

data Suggestion { key label: Text, cents: Int }

// What someone will put up with is only known once they've been asked.
fn suggestions(friend: Friend) -> List<Suggestion> {
  if not game.evening.asked.has(friend) {
    party_size = game.bill.party.size
    return [
      Suggestion { label: "What they had", cents: game.bill.tab(friend) },
      Suggestion {
        label: "An even {words.fraction(party_size)}",
        cents: game.bill.total / party_size,
      },
    ]
  }

  fair = feelings.fair_share(game.evening, friend)
  limit = feelings.limit(game.evening, friend)
  [
    Suggestion { label: "Treat them", cents: feelings.treat_share(game.evening, friend) },
    Suggestion { label: "What’s fair", cents: fair },
    Suggestion { label: "Their limit", cents: limit },
  ].filter(suggestion => suggestion.cents >= 0)
}

pub view AskForm(friend: Friend) {
  live is_asked = game.evening.asked.has(friend)
  live most = game.evening.shares.most_to_ask(friend)
  live offer = first_offer(friend)

  var amount: Dollars? = Dollars.units(first_offer(friend))

  // A mention or an undo can change the share while the form is showing.
  task follow_share {
    restart on @offer

    @amount = Dollars.units(@offer)
  }

  // This is none while the field holds something that can't be asked for.
  live cents: Size? = if @amount is some(typed) and typed.units <= @most {
    Size.of(typed.units)
  } else {
    none
  }

  <form class="ask" on.submit={if @cents is some(cents) { game.ask(friend, cents) }}>
    <label>
      "{friend.label}’s share"
      <span class="input">
        "$"
        <input inputmode="decimal" autocomplete="off" value={edit @amount}/>
      </span>
    </label>
    <div class="suggestions">
      for suggestion in suggestions(friend) {
        <button
          type="button"
          aria-label={suggestion.label}
          aria-pressed={@cents == suggestion.cents}
          disabled={suggestion.cents > @most}
          on.click={@amount = Dollars.units(suggestion.cents)}
        >
          {suggestion.label} <b>{money.exact(suggestion.cents)}</b>
        </button>
      }
    </div>
    if @cents is some(cents) {
      if @is_asked { <Forecast friend={friend} cents={cents}/> } else { <Hint friend={friend}/> }
    } else {
      <p class="forecast mood-broke" role="alert">
        "Enter an amount from $0 to {money.exact(@most)}, which is all that’s left to pay."
      </p>
    }
    <button class="primary" disabled={@cents is none}>
      if @is_asked { "Ask {friend.label} again" } else { "Ask {friend.label} to pay" }
    </button>
  </form>
}

fn first_offer(friend: Friend) -> Int {
  shares = game.evening.shares
  if game.evening.asked.has(friend) { return shares.of(friend) }

  // A favor may be on the bill already, and asking shouldn't quietly take it off again.
  min(feelings.opening_share(game.evening, friend), shares.most_to_ask(friend))
}

table promise(side: Side) -> Str {
  :giver => "Ask for more than they had, and they’ll think of what they’re owed."
  :taker => "Go easy, and they’ll think of what they owe."
}

// Before a friend's first share, the form says how to steer what they bring up.
view Hint(friend: Friend) {
  promised = Side.all.filter(side => promises_kind(game.evening, friend, side))

  <p class="forecast">
    if game.evening.asleep_in(friend).is_empty() {
      "All that {friend.label} remembers has already come up, so asking wakes nothing new."
    } else if promised.is_empty() {
      "Asking wakes a favor."
    } else {
      {promised.map(side => promise(side)).join(" ")}
    }
  </p>
}

// Once they've been asked, it says how they'd take another share.
view Forecast(friend: Friend, cents: Int) {
  mood = feelings.mood_at(game.evening, friend, cents)
  over = cents - feelings.fair_share(game.evening, friend)

  <p class="forecast mood-{mood.name}">
    <b>
      match mood {
        :treated => "{friend.label} would owe you dinner, which is a new thread."
        :content => "{friend.label} would be content."
        :grumbling if game.year.is_last() => "{friend.label} would grumble, but get over it."
        :grumbling => "{friend.label} would grumble, and want {money.spoken(over)} off next year."
        :fed_up
          if feelings.limit(game.evening, friend)
            < 0 => "Even $0 would leave {friend.label} fed up. Look to the favors above."
        :fed_up => "{friend.label} would be fed up, and stay home for good."
        :broke => "{friend.label} can only afford {money.spoken(friend.purse(game.year))}, and would stay home for good."
        // No share puts anyone in these moods.
        :waiting | :away | :gone_fed_up | :gone_broke => {}
      }
    </b>
    if game.evening.asleep_in(friend).is_empty() {
      " They have nothing left to bring up."
    } else {
      " Asking again wakes another favor, which may change that."
    }
  </p>
}
