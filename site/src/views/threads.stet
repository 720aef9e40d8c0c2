// The debts that lie across the table. Each is an arrow from whoever owes to whoever is owed.
import icons { Icon }
import ../art/looks { shirt }
import ../game
import ../rules/favors { Favor }
import ../rules/friends { Friend }
import ../rules/reunion { Thread }
import ./seating
import ./stories
import ./words

// Choosing a friend dims every thread that isn't theirs, and choosing the player dims none.
fn is_dimmed(chosen: Friend, giver: Friend, taker: Friend) -> Bool {
  chosen != :you and chosen != giver and chosen != taker
}

pub view Threads(threads: [Thread], secrets: [Favor], chosen: Friend = :you) {
  <svg class="threads" viewBox="0 0 1000 1000" aria-hidden="true">
    for thread in threads key (thread.taker, thread.cause) {
      is_dim = is_dimmed(chosen, thread.giver, thread.taker)
      match thread.cause {
        :favor(favor) => <Strand
          curve={seating.favor_curve(favor)}
          owed_to={favor.giver}
          kind="open"
          is_dim={is_dim}
          is_heavy={favor.to_giver > 150_00}
        />
        :treat => <Strand
          curve={seating.treat_curve(thread.taker)}
          owed_to={:you}
          kind="treat"
          is_dim={is_dim}
        />
      }
    }
    for favor in secrets {
      <Strand
        curve={seating.favor_curve(favor)}
        owed_to={favor.giver}
        kind="secret"
        is_dim={is_dimmed(chosen, favor.giver, favor.taker)}
      />
    }
  </svg>
}

view Strand(
  curve: seating.Curve,
  owed_to: Friend,
  kind: Literal,
  is_dim: Bool,
  is_heavy: Bool = false,
) {
  // A treat's dots are the same distance apart, however long its thread is.
  path_length: Int? = if kind == "treat" { none } else { 100 }

  <path
    class="strand {kind}"
    class.heavy={is_heavy}
    class.dim={is_dim}
    d={curve.path()}
    pathLength={path_length}
    stroke={shirt(owed_to)}
  />
  <path class="arrowhead {kind}" class.dim={is_dim} d={curve.arrowhead()} fill={shirt(owed_to)}/>
}

pub view Legend() {
  <ul class="legend" aria-label="What the threads mean">
    <Sample kind="open">"owes"</Sample>
    <Sample kind="heavy">"owes a lot"</Sample>
    <Sample kind="secret">"a secret"</Sample>
    <Sample kind="treat">"owes you dinner"</Sample>
  </ul>
}

view Sample(kind: Literal, children: view()) {
  <li>
    <svg viewBox="0 0 70 20" aria-hidden="true">
      <path class="sample {kind}" d="M5 10h46"/>
      <path d="M50 1l18 9l-18 9z" fill="currentColor"/>
    </svg>
    children()
  </li>
}

// The button on a thread, which brings its flashback up again.
pub view Token(favor: Favor) {
  at = seating.token(favor)
  label = "{stories.heading(favor)}: {words.does(favor.taker, "owe")} {words.name(favor.giver)}"

  <button
    class="token plain"
    class.secret={game.evening.is_secret(favor)}
    class.dim={is_dimmed(game.selected, favor.giver, favor.taker)}
    aria-label={label}
    data-tip={label}
    style.left="{at.x / 10.0}%"
    style.top="{at.y / 10.0}%"
    style.color={shirt(favor.giver)}
    on.click={game.show(:flashback(favor))}
  >
    <Icon name={stories.icon(favor)}/>
  </button>
}
