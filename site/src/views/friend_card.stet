// One friend's side of things, and the form that asks them for a share.
import icons { Icon }
import ../art/looks { face_for }
import ../art/people { Portrait }
import ../game
import ../rules/bill { order }
import ../rules/drift
import ../rules/feelings
import ../rules/friends { Friend }
import ../rules/money
import ./ask_form { AskForm }
import ./small_talk
import ./stories

pub view FriendCard(friend: Friend) {
  live mood = feelings.mood(game.evening, friend)

  <article class="friend-card mood-{@mood.name}">
    <header>
      <Portrait friend={friend} face={face_for(@mood)}/>
      <div>
        <h2>{friend.label} <span class="mood">{@mood.label}</span></h2>
        <p>{small_talk.these_days(friend, game.year)}</p>
      </div>
    </header>
    <blockquote>"“{small_talk.remark(friend, @mood, game.year)}”"</blockquote>
    <Reckoning friend={friend}/>
    if game.called_adrift.has(friend) { <Adrift friend={friend}/> }
    <AskForm friend={friend} key={friend}/>
    if @mood != :waiting and game.evening.not_yet_asked().first() is some(next) {
      <button class="ghost" on.click={game.select(next)}>
        "Next, ask {next.label}" <Icon name={icons.arrow_right}/>
      </button>
    }
  </article>
}

pub view AbsentCard(friend: Friend) {
  mood = feelings.mood(game.evening, friend)

  <article class="friend-card away mood-{mood.name}">
    <header>
      <Portrait friend={friend} face={face_for(mood)}/>
      <h2>{friend.label} <span class="mood">{mood.label}</span></h2>
    </header>
    <p>
      match game.evening.past.driven_off.get(friend) {
        some(parting) => {
          "{friend.label} "
          if parting.is_broke { "couldn’t afford" } else { "was fed up with" }
          " the bill at the {parting.year.name} dinner, and will never come back or pass on an invitation."
        }
        none => "{friend.label} can’t be asked tonight, but has nothing against coming back. Next year’s invitation can reach {friend.label} along the threads, and go on from there."
      }
    </p>
    if game.called_adrift.has(friend) { <Adrift friend={friend}/> }
  </article>
}

view Adrift(friend: Friend) {
  advised = drift.advice(game.evening, friend)

  <p class="note">
    "Adrift: no chain of open favors leads from you to {friend.label}"
    if not game.evening.past.driven_off.is_empty() {
      " without passing someone who’s gone for good"
    }
    ", so next year’s invitation won’t get there. "
    {remedies(advised.keep_asking, advised.treat_someone)}
  </p>
}

table remedies(keep_asking: Bool, treat_someone: Bool) -> Str {
  true  | true  => "Keep asking to turn up a favor of your own, or treat someone to dinner."
  true  | false => "Keep asking to turn up a favor of your own."
  false | true  => "Treat someone to dinner."
  false | false => ""
}

table wording(reason: feelings.Reason) -> Str {
  :nagging   => "Brooding on"
  :called_in => "Cashed in"
  :paid_back => "Paying back"
  :let_off   => "Let off"
}

// The sum that the friend is doing in their head.
view Reckoning(friend: Friend) {
  carried = game.evening.past.carried_by(friend)

  <dl class="reckoning">
    <div>
      <dt>"Had {order(friend, game.year).dishes}"</dt><dd>{money.exact(game.bill.tab(friend))}</dd>
    </div>
    if carried != 0 {
      <div>
        <dt>
          if carried < 0 { "Paid too much last year" } else { "Was treated last year" }
        </dt>
        <Difference cents={carried}/>
      </div>
    }
    for adjustment in feelings.adjustments(game.evening, friend) {
      <div>
        <dt>
          "{wording(adjustment.reason)} "
          <button class="link" on.click={game.show(:flashback(adjustment.favor))}>
            {stories.title(adjustment.favor)}
          </button>
        </dt>
        <Difference cents={adjustment.cents}/>
      </div>
    }
    <div class="fair">
      <dt>"Thinks it’s fair to pay"</dt>
      <dd>{money.exact(feelings.fair_share(game.evening, friend))}</dd>
    </div>
    if game.evening.asked.has(friend) {
      <div class="agreed" aria-live="polite">
        <dt>"Is down for"</dt>
        <dd>{money.exact(game.evening.shares.of(friend))}</dd>
      </div>
    }
  </dl>
}

view Difference(cents: Int) {
  <dd class={if cents < 0 { "bad-news" } else { "good-news" }}>
    if cents > 0 { "+" }
    {money.exact(cents)}
  </dd>
}
