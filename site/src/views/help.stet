// The rules, as the player needs them.
import widgets/dialog
import ../game
import ../rules/feelings
import ../rules/friends { card_limit, others }
import ../rules/money
import ./words

pub view Help() {
  company = game.evening.company()
  whom: Text = if company == others { "all eight friends" } else { words.names(company) }

  <dialog.Dialog class="help light" aria-label="How it works" on.close={game.close()}>
    <h2 tabindex="-1" autofocus>"How it works"</h2>
    <p>
      "This is the {game.year.name} of three dinners, a year apart. Ask {whom} for a share, and get your own line down to {money.spoken(card_limit)}. Each time that you ask someone, they bring up a favor, for as long as they remember any. After that, asking again only changes their share."
    </p>
    <p>
      "A friend who’s asked for more than they had thinks of what they’re owed, and otherwise of what they owe, but only if they have a favor of that kind left. If not, they bring up another. Before their first share, the form says which kinds they have."
    </p>
    <h3>"Who comes next year"</h3>
    <p>
      "A friend comes if their share was within their limit, and a chain of threads leads from you to them, through friends who also come. A favor that never came up ties nobody. If every chain to a willing friend is broken, the ending names whoever comes just before them on the shortest."
    </p>
    <p>
      "A friend with no chain from you is adrift. Their card suggests asking while someone at the table can still bring up a favor of yours. It suggests a treat if they’re at the table, or a chain joins them to someone who is, without passing anyone who’s gone for good."
    </p>
    <h3>"What you can do with a favor"</h3>
    <ul>
      <li>
        <b>"Let it lie."</b>
        " It stays as a thread, but the giver wants a tenth of its worth off their share."
      </li>
      <li>
        <b>"Mention it."</b>
        " The taker pays toward the giver’s dinner, and the thread is cut. It goes on the bill at its whole price or not at all, so the giver’s share and your line together have to come to that much. If you’re the taker, the giver’s share alone has to. Each judges the deal by their own value, so this goes badly with a favor that’s worth more to its giver than dinner."
      </li>
      <li>
        <b>"Cancel a circle."</b>
        " If everyone in it accepts, its threads are cut, no money moves, and {money.spoken(feelings.relief)} more seems fair to each friend in it."
      </li>
      <li>
        <b>"Tell a secret."</b>
        " Until both people know of a favor, it can’t be spent, and isn’t a thread."
      </li>
    </ul>
    <h3>"Sharing it out"</h3>
    <p>
      "Once everyone has been asked, the check says that their limits are enough, and nobody at the table has a favor left to wake this year, “Share it out” goes round the table for you. If it’s only waiting for favors, the check says whom to keep asking. Paying doesn’t have to wait."
    </p>
    <p>
      "Each friend there is put down for what they think is fair, plus or minus one amount that’s the same for all, but never for less than $0 or more than their limit. That amount leaves your line at exactly {money.spoken(card_limit)}, and odd cents go one each, in seat order, to those whom a larger amount would move. It doesn’t pay the check. You can still change any share, and one Undo takes it all back."
    </p>
    <p>
      "The new shares can end a treat, and so cut its thread. Before you press, the check names anyone, at the table or away, whom that would set adrift. You can still go ahead."
    </p>
    <h3>"Making a new debt"</h3>
    <p>
      "Ask someone for {money.spoken(feelings.treat)} less than both what they had and what they think is fair, and they owe you dinner, for as long as your own line is more than the {money.spoken(game.bill.tab(:you))} that you had. One cent more is enough, however many you treat. A dinner that’s owed is a thread too."
    </p>
    <h3>"From one year to the next"</h3>
    <ul>
      <li>
        if game.year.is_last() {
          "This is the last dinner that you play, though the ending still shows who comes next year."
        } else {
          "Unless you’d dine alone, you can go on to next year’s dinner. The favors carry over as they stand, and two more can wake."
        }
        " A favor that was spent in an earlier year no longer moves anyone’s fair share."
      </li>
      <li>
        "Each friend remembers the dinner just before. Whatever they paid above their fair share then comes off it now. One who owed you dinner thinks {money.spoken(feelings.treat)} more is fair, unless that bill drove anyone off, and either way that thread is gone."
      </li>
      <li>
        "A friend whom a bill drove off never returns. Any other absent friend is willing, so the invitation can reach them and travel through them."
      </li>
      <li>
        "Absent friends aren’t asked, and pay nothing. Their favors still wake, nag and tie, but a favor can’t be told, mentioned or canceled unless both of its people are at the table."
      </li>
    </ul>
    <button class="primary" on.click={game.close()}>"Back to the table"</button>
  </dialog.Dialog>
}
