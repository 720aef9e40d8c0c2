// What the player can do about one favor.
import icons { Icon }
import ../game
import ../rules/favors { Favor, Side, kept_from }
import ../rules/feelings
import ../rules/friends { Friend }
import ../rules/money
import ./circle_list
import ./consequences { Consequences }
import ./words

pub view Choices(favor: Favor) {
  when = if game.evening.past.has_spent(favor) { " at an earlier dinner" } else { "" }

  <div class="choices" tabindex="-1">
    if game.circles.first_where(circle => circle.has(favor)) is some(circle) {
      <Choice
        label="It’s part of a circle"
        icon={icons.refresh_cw}
        on.choose={game.show(:circle(circle))}
      >
        "{circle_list.route(circle)}. {circle_list.verdict(circle)}."
      </Choice>
    }
    match game.evening.fate(favor) {
      some(:mentioned(price)) => <Spent>
        "You mentioned this for {money.spoken(price)}{when}."
      </Spent>
      some(:canceled) => <Spent>"This was canceled in a circle{when}."</Spent>
      else => if not game.evening.has_both_people(favor) {
        <OutOfReach favor={favor}/>
      } else if game.evening.is_secret(favor) and kept_from(favor) is some(unaware) {
        <Secret favor={favor} unaware={unaware}/>
      } else {
        <InPlay favor={favor}/>
      }
    }
  </div>
}

pub view Choice(
  label: Str,
  icon: icons.Drawing,
  is_enabled: Bool = true,
  on.choose,
  children: view(),
) {
  <button class="choice plain" disabled={not is_enabled} on.click={on.choose()}>
    <Icon name={icon}/>
    <span><b>{label}</b> <small>children()</small></span>
  </button>
}

view Spent(children: view()) {
  <p class="spent">children() " It’s spent, and can’t be used again."</p>
  <button on.click={game.close()}>"Back to the table"</button>
}

view OutOfReach(favor: Favor) {
  is_secret = game.evening.is_secret(favor)

  <p class="missing">
    "{words.not_here(game.evening.missing_from([favor]))}, so this can’t be "
    if is_secret { "told, " }
    "mentioned or canceled tonight."
  </p>
  if is_secret { <KeepQuiet favor={favor}/> } else { <LetLie favor={favor}/> }
}

view Secret(favor: Favor, unaware: Friend) {
  <Choice label="Tell {unaware.label}" icon={icons.megaphone} on.choose={game.tell(favor)}>
    "Then it can be mentioned or canceled, and until it is, it ties the two together. "
    if unaware == favor.giver { "It will nag at {unaware.label}. " }
    <Consequences move={:tell(favor)}/>
  </Choice>
  <KeepQuiet favor={favor}/>
}

view KeepQuiet(favor: Favor) {
  <Choice label="Keep it quiet" icon={icons.eye_off} on.choose={game.close()}>
    "A secret ties nobody to anybody. "
    if kept_from(favor) != favor.giver { <Nagging favor={favor}/> }
  </Choice>
}

view InPlay(favor: Favor) {
  // If both values are more than the giver's dinner, the two prices are the same.
  sides: List<Side> = if favor.price(:giver, game.bill) == favor.price(:taker, game.bill) {
    [:giver]
  } else {
    Side.all
  }

  left = game.evening.left_to_take_over(favor)

  for side in sides {
    price = favor.price(side, game.bill)
    <Choice
      label="Mention it for {money.spoken(price)}"
      icon={icons.receipt}
      is_enabled={price <= left}
      on.choose={game.mention(favor, side)}
    >
      if price < favor.worth(side) {
        "That’s {words.possessive(favor.giver)} whole dinner. "
      } else {
        "That’s {words.possessive(favor.person(side))} figure. "
      }
      if price > left { "There’s only {money.spoken(left)} left to take over. " }
      <Consequences move={:mention(favor, side)}/>
    </Choice>
  }
  <LetLie favor={favor}/>
}

view LetLie(favor: Favor) {
  <Choice label="Let it lie" icon={icons.spline} on.choose={game.close()}>
    "It stays as a thread between {words.names([favor.giver, favor.taker])}. "
    <Nagging favor={favor}/>
  </Choice>
}

view Nagging(favor: Favor) {
  if favor.giver != :you and game.evening.is_present(favor.giver) {
    "It nags at {favor.giver.label}, who wants {money.spoken(feelings.nag(favor))} off the bill."
  }
}
