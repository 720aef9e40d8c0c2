// The check: what everyone had, and what they're down for.
import fields
import icons { Icon }
import extra/data_table
import ../game
import ../rules/feelings
import ../rules/forecast
import ../rules/friends { Friend, card_limit }
import ../rules/money
import ./words

data Line { friend: Friend, had: Int, pays: Int }
Line is fields.Fields

const columns: List<data_table.Column> = [
  data_table.column("friend", "Guest", sortable: false),
  data_table.column("had", "Had", numeric: true),
  data_table.column("pays", "Pays", numeric: true),
]

pub view Receipt() {
  <section class="receipt bare-table" aria-label="The check">
    <header>
      <h2>"Trattoria Lucia"</h2>
      <p>"Table 4 · party of {game.bill.party.size}"</p>
    </header>
    <Lines/>
    <dl>
      <div><dt>"Food and drink"</dt><dd>{money.exact(game.bill.subtotal)}</dd></div>
      <div><dt>"Tax and tip"</dt><dd>{money.exact(game.bill.total - game.bill.subtotal)}</dd></div>
      <div class="total"><dt>"Total"</dt><dd>{money.exact(game.bill.total)}</dd></div>
    </dl>
    <Payment/>
  </section>
}

view Payment() {
  unasked = game.evening.not_yet_asked()
  remembering = game.evening.still_remembering()
  set_adrift = forecast.set_adrift_by_sharing(game.evening)
  shortfall = game.evening.shortfall()
  card = money.spoken(card_limit)

  <footer>
    <ul aria-label="Before you can pay">
      <Step is_done={unasked.is_empty()}>
        if unasked.is_empty() { "Everyone has been asked." } else { "Ask {words.names(unasked)}." }
      </Step>
      <Step is_done={shortfall == 0}>
        if shortfall == 0 {
          "Your {card} card covers the rest."
        } else {
          "Find {money.exact(shortfall)} more. Your card only takes {card}."
        }
      </Step>
    </ul>
    if unasked.is_empty() { <Headroom/> }
    if game.evening.limits_are_enough() and not remembering.is_empty() {
      <p class="asleep">
        "“Share it out” has to wait for {words.names(remembering)} to run out of favors to bring up. Keep asking."
      </p>
    }
    if not set_adrift.is_empty() {
      <p class="caution bad-news">
        "Sharing it out would set {words.names(set_adrift)} adrift, out of reach of next year’s invitation."
      </p>
    }
    <div class="buttons">
      <button disabled={not game.evening.can_share_out()} on.click={game.share_out()}>
        "Share it out"
      </button>
      <button class="primary" disabled={not game.evening.can_pay()} on.click={game.pay()}>
        "Pay the check"
      </button>
    </div>
  </footer>
}

// Tells the player whether asking is enough, or whether they have to do something about the favors.
view Headroom() {
  needed = game.bill.total - card_limit
  offered = feelings.combined_limit(game.evening)

  <p class="note">
    "Their limits add up to "
    <b>{money.exact(offered)}</b>
    ", and you need "
    <b>{money.exact(needed)}</b> ". "
    if feelings.can_please_everyone(game.evening) {
      "That’s enough, if you share it out well."
    } else if offered < needed {
      "A circle or a mention may raise them."
    } else {
      "But even $0 would leave {words.names(feelings.beyond_pleasing(game.evening))} fed up."
    }
  </p>
}

view Step(is_done: Bool, children: view()) {
  <li class.good-news={is_done}>
    <Icon name={if is_done { icons.square_check } else { icons.square }}/>
    <span>children()</span>
  </li>
}

view Lines() {
  live lines = game.bill.party.map(friend => Line {
    friend,
    had: game.bill.tab(friend),
    pays: game.evening.shares.of(friend),
  })

  live table = data_table.table(@lines, line => line.friend.name, columns)

  <data_table.Table table={@table} label="Shares, with tax and tip" cards={false}>
    view cell(line, field) {
      match field {
        "friend" => <span class="guest">{line.friend.label}</span>
        "had" => <span class="had">{money.exact(line.had)}</span>
        else => <span class="pays">{money.exact(line.pays)}</span>
      }
    }
  </data_table.Table>
}
