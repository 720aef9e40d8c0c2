// The round table, seen from above, with a chair for each of the nine.
import ../art/looks { face_for }
import ../art/people { Portrait }
import ../game
import ../rules/feelings
import ../rules/friends { Friend }
import ../rules/money
import ../rules/reunion
import ./furniture { CheckOnTray, Cloth, EmptyChair }
import ./seating
import ./threads { Threads, Token }

pub view DiningTable() {
  open = game.evening.open_favors()

  // This takes the focus when a spent favor's token goes.
  <section class="dining-table" id="table" tabindex="-1" aria-label="The table">
    <Cloth
      diners={game.bill.party}
      absent={Friend.all.filter(friend => not game.evening.is_present(friend))}
    />
    if game.evening.memories.is_empty() { <CheckOnTray total={game.bill.total}/> }
    <Threads
      threads={reunion.threads(game.evening)}
      secrets={open.filter(favor => game.evening.is_secret(favor))}
      chosen={game.selected}
    />
    for friend in Friend.all { <Seat friend={friend}/> }
    for favor in open { <Token favor={favor}/> }
  </section>
}

// The same table, with a place set only for those who come, and the threads that brought them.
pub view NextYearsTable(guests: [Friend]) {
  threads = reunion.threads(game.evening)
    .filter(thread => guests.has(thread.giver) and guests.has(thread.taker))

  <section class="dining-table" aria-label="Next year’s table">
    <Cloth diners={guests}/>
    <Threads threads={threads} secrets={[]}/>
    for friend in Friend.all {
      at = seating.chair(friend)
      <div
        class="seat mood-content"
        class.vacant={not guests.has(friend)}
        style.left="{at.x / 10.0}%"
        style.top="{at.y / 10.0}%"
      >
        if guests.has(friend) {
          <Portrait friend={friend} face={if guests.size > 1 { :beaming } else { :worried }}/>
        } else {
          <EmptyChair/>
        }
        <span class="place-card"><b>{friend.label}</b></span>
      </div>
    }
  </section>
}

view Seat(friend: Friend) {
  mood = feelings.mood(game.evening, friend)
  at = seating.chair(friend)
  is_present = game.evening.is_present(friend)
  share = money.exact(game.evening.shares.of(friend))

  <button
    class="seat plain mood-{mood.name}"
    class.vacant={not is_present}
    aria-label={friend.label}
    aria-description={if is_present { "Pays {share}. {mood.label}." } else { "{mood.label}." }}
    aria-pressed={game.selected == friend}
    on.click={game.select(friend)}
    style.left="{at.x / 10.0}%"
    style.top="{at.y / 10.0}%"
  >
    if is_present { <Portrait friend={friend} face={face_for(mood)}/> } else { <EmptyChair/> }
    if friend != :you and is_present and not mood.would_return {
      <span class="tag">{mood.label}</span>
    } else if game.called_adrift.has(friend) {
      <span class="tag adrift">"Adrift"</span>
    }
    <span class="place-card">
      <b>{friend.label}</b>
      if is_present { <span class="amount">{share}</span> } else { <span>{mood.label}</span> }
    </span>
  </button>
}
