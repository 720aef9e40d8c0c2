// One circle of debt, with what each person in it would give up and be let off.
import icons { Icon }
import widgets/dialog
import ../art/looks { Face, shirt }
import ../art/people { Portrait }
import ../game
import ../rules/answers { Answer }
import ../rules/circles { Stake }
import ../rules/favors { Favor }
import ../rules/feelings
import ../rules/money
import ./choices { Choice }
import ./circle_list
import ./consequences { Consequences }
import ./stories
import ./words

pub view CircleVote(circle: [Favor]) {
  prospect = answers.prospect(game.evening, circle)

  <dialog.Dialog class="circle-vote light" aria-label="A circle of debt" on.close={game.close()}>
    <p class="eyebrow">"A circle of {circle.size}"</p>
    <h2 tabindex="-1" autofocus>{circle_list.verdict(circle)}</h2>
    <div class="spread">
      <Ring circle={circle}/>
      <div class="ballot">
        <p class="note">
          "Each person accepts only if, by their own values, they’re let off at least as much as they give up."
        </p>
        for stake in circles.stakes(circle) key stake.gives_up { <Vote stake={stake}/> }
        if prospect == :agreed {
          <Choice label="Cancel the circle" icon={icons.scissors} on.choose={game.cancel(circle)}>
            "These favors stop nagging, and each friend is so relieved that {money.spoken(feelings.relief)} more seems fair. The threads are cut. "
            <Consequences move={:cancel(copy circle)}/>
          </Choice>
        }
        <button on.click={game.close()}>"Leave it for now"</button>
      </div>
    </div>
  </dialog.Dialog>
}

view Vote(stake: Stake) {
  friend = stake.friend()

  // This takes the focus when its Tell button goes, so a second Enter presses nothing.
  <div class="vote" tabindex="-1">
    match answers.answer(game.evening, stake) {
      :away => <p><b>{words.not_here([friend])}</b> <span>"to accept or refuse."</span></p>
      :unaware(secret) if not game.evening.has_both_people(secret) => <p>
        <b>"{friend.label} doesn’t know"</b>
        <span>
          "about {stories.title(secret)}, and can’t be told without {words.names(game.evening.missing_from([secret]))}."
        </span>
      </p>
      :unaware(secret) => {
        <p>
          <b>"{friend.label} doesn’t know"</b> <span>"about {stories.title(secret)}."</span> <small>
            <Consequences move={:tell(secret)}/>
          </small>
        </p>
        <button class="small" on.click={game.tell(secret)}>"Tell {friend.label}"</button>
      }
      :yes => <Weighing stake={stake} verb="accept" tone="good-news"/>
      :no => <Weighing stake={stake} verb="refuse" tone="bad-news"/>
    }
  </div>
}

view Weighing(stake: Stake, verb: Str, tone: Literal) {
  <p>
    <b class={tone}>{words.does(stake.friend(), verb)}</b>
    <span>
      "Let off {stories.title(stake.let_off)} "
      <strong>{money.spoken(stake.let_off.to_taker)}</strong>
    </span>
    <span>
      "Gives up {stories.title(stake.gives_up)} "
      <strong>{money.spoken(stake.gives_up.to_giver)}</strong>
    </span>
  </p>
}

fn face_for(answer: Answer) -> Face {
  match answer {
    :yes => :beaming
    :no => :angry
    :unaware(_) | :away => :calm
  }
}

// The people in the circle, with each favor on the way from whoever owes it to whoever is owed.
view Ring(circle: [Favor]) {
  step = 360.0 / F64(circle.size)

  // In a long circle there's only room for the arrows.
  is_crowded = circle.size > 5
  arrow_at = if is_crowded { 0.5 } else { 0.68 }

  <div class="ring" class.crowded={is_crowded} role="img" aria-label={circle_list.route(circle)}>
    <svg viewBox="-50 -50 100 100">
      <circle r="36" fill="none" stroke="#dcccae" stroke-width="1.5"/>
      for at, favor in circle key favor {
        <path
          d="M-2-39l5 3l-5 3z"
          fill={shirt(favor.giver)}
          transform="rotate({step * (F64(at) + arrow_at)})"
        />
      }
    </svg>
    for at, stake in circles.stakes(circle) key stake.gives_up {
      <span
        class="on-ring debt"
        style.--turn="{step * (F64(at) + 0.5)}deg"
        style.color={shirt(stake.friend())}
      >
        <Icon name={stories.icon(stake.gives_up)}/>
      </span>
      <span
        class="on-ring"
        class.away={not game.evening.is_present(stake.friend())}
        style.--turn="{step * F64(at + 1)}deg"
      >
        <Portrait friend={stake.friend()} face={face_for(answers.answer(game.evening, stake))}/>
        <b>{stake.friend().label}</b>
      </span>
    }
  </div>
}
