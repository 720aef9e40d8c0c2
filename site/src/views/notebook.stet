// The panel beside the table.
import widgets/tabs
import ../game { Leaf }
import ../rules/friends { card_limit, friend_count }
import ../rules/money
import ../rules/answers
import ../rules/years { Year }
import ./circle_list { CircleList }
import ./favor_list { FavorList }
import ./friend_card { AbsentCard, FriendCard }
import ./words

pub view Notebook() {
  <section class="notebook" id="notebook" tabindex="-1" aria-label="Your notes">
    <tabs.Tabs
      id="leaves"
      aria-label="Notes"
      items={Leaf.all}
      selected={game.leaf}
      on.select={game.turn_to(value)}
    >
      view label(leaf) {
        match leaf {
          :person => "{game.selected.label}"
          :favors => "Favors ({game.evening.memories.size})"
          :circles => <span class.good-news={has_agreed_circle()}>
            "Circles ({game.circles.size})"
          </span>
        }
      }
    </tabs.Tabs>
    <tabs.Panel id="leaves" class="leaf">
      match game.leaf {
        :person => if game.selected == :you {
          <Briefing/>
        } else if game.evening.is_present(game.selected) {
          <FriendCard friend={game.selected}/>
        } else {
          <AbsentCard friend={game.selected}/>
        }
        :favors => <FavorList/>
        :circles => <CircleList/>
      }
    </tabs.Panel>
  </section>
}

fn has_agreed_circle() -> Bool {
  game.circles.any(circle => answers.prospect(game.evening, circle) == :agreed)
}

// This is the player's own card, and the first thing that they read.
view Briefing() {
  party_size = game.bill.party.size
  company = game.evening.company()

  <article class="briefing">
    <h2>"The check arrives."</h2>
    <p>
      "{years_since(game.year)} years after the house on Alder Street, "
      if party_size == friend_count { "all " }
      "{words.number(party_size)} of you are at one table. Everyone looks at you, because you’re good at math."
    </p>
    <p>
      "It’s "
      <b>{money.exact(game.bill.total)}</b>
      ", and your card is good for "
      <b>{money.spoken(card_limit)}</b>
      if game.year == :first {
        ". Ask each friend for a share. Every time you do, someone remembers an old favor."
      } else {
        ". Ask each friend who came for a share. The favors carry over from last year, and nobody who was here has forgotten that bill."
      }
    </p>
    <p>
      "Push people too far and they’ll never come back. But "
      <em>"friends who owe each other nothing drift apart"</em>
      ", so don’t settle everything."
    </p>
    if game.evening.asked.is_empty() {
      if company.has(:marcus) {
        <button class="primary" on.click={game.select(:marcus)}>
          "Start with Marcus, who had the steak"
        </button>
      } else if company.first() is some(friend) {
        <button class="primary" on.click={game.select(friend)}>"Start with {friend.label}"</button>
      }
    }
  </article>
}

table years_since(year: Year) -> Str {
  :first  => "Twenty"
  :second => "Twenty-one"
  :third  => "Twenty-two"
}
