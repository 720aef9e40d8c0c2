// The panel beside the table.
import widgets/tabs
import ../game { Leaf }
import ../rules/friends { Friend, card_limit }
import ../rules/money
import ../rules/answers
import ./circle_list { CircleList }
import ./favor_list { FavorList }
import ./friend_card { AbsentCard, FriendCard }

pub view Notebook() {
  <section class="notebook" id="notebook" tabindex="-1" aria-label="Your notes">
    <tabs.Tabs
      id="leaves"
      aria-label="Notes"
      items={Leaf.all}
      selected={game.leaf}
      on.select={game.turn_to(value)}
    >
      view label(leaf) {
        match leaf {
          :person => "{game.selected.label}"
          :favors => "Favors ({game.evening.memories.size})"
          :circles => <span class.good-news={has_agreed_circle()}>
            "Circles ({game.circles.size})"
          </span>
        }
      }
    </tabs.Tabs>
    <tabs.Panel id="leaves" class="leaf">
      match game.leaf {
        :person => if game.selected == :you {
          <Briefing/>
        } else if game.evening.is_present(game.selected) {
          <FriendCard friend={game.selected}/>
        } else {
          <AbsentCard friend={game.selected}/>
        }
        :favors => <FavorList/>
        :circles => <CircleList/>
      }
    </tabs.Panel>
  </section>
}

fn has_agreed_circle() -> Bool {
  game.circles.any(circle => answers.prospect(game.evening, circle) == :agreed)
}

// This is the player's own card, and the first thing that they read.
view Briefing() {
  <article class="briefing">
    <h2>"The check arrives."</h2>
    <p>
      "Twenty years after the house on Alder Street, all nine of you are at one table. Everyone looks at you, because you’re good at math."
    </p>
    <p>
      "It’s "
      <b>{money.exact(game.bill.total)}</b>
      ", and your card is good for "
      <b>{money.spoken(card_limit)}</b>
      ". Ask each friend for a share. Every time you do, someone remembers an old favor."
    </p>
    <p>
      "Push people too far and they won’t come next year. But "
      <em>"friends who owe each other nothing drift apart"</em>
      ", so don’t settle everything."
    </p>
    if game.evening.asked.is_empty() {
      <button class="primary" on.click={game.select(:marcus)}>
        "Start with Marcus, who had the steak"
      </button>
    }
  </article>
}
