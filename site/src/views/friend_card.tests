import test_tabs { BrowserTab, css, open_tab }
import ../helpers { as_save, ask, open_game, read_card, store_save }
import ../rules/drift
import ../rules/evening { Evening }
import ../rules/favors { Favor }
import ../rules/friends { Friend }
import ../rules/games
import ../rules/moves { Move }

with test_tabs

test "Priya's salad and Theo's fifteen dollars belong to the first year" {
  is_first = each(true, false)
  tab = open_game(if is_first { [] } else { games.all_nine() + [Move.go_on] })
  ask(tab, "Priya", "100")
  expect tab.has_text(css(".friend-card"), "a salad") == is_first
  expect tab.has_text(css(".friend-card"), "lasagna") == not is_first
  ask(tab, "Theo", "40.01")
  expect tab.has_text(css("blockquote"), if is_first { "fifteen" } else { "forty" })
  expect tab.texts(css(".forecast b")) == [
    "Theo can only afford {if is_first { "$15" } else { "$40" }}, and would stay home for good.",
  ]
}

const asking = "Keep asking to turn up a favor of your own."
const treating = "Treat someone to dinner."
const either = "Keep asking to turn up a favor of your own, or treat someone to dinner."

// What a friend's card says after it has said that they're adrift.
fn advice(tab: BrowserTab, name: Str) -> Text {
  note = read_card(tab, name, ".note")
  expect note.starts_with("Adrift: ")
  (note.cut_text("won’t get there.").1 else panic("it doesn't say why that matters")).trim()
}

test "in a new game, an adrift friend's card suggests both asking and a treat" {
  tab = open_tab("/")
  ask(tab, "June", "100")
  expect advice(tab, "June") == either
}

test "an adrift friend's card suggests a treat only once threads lead from them to the table" {
  tab = open_game(games.only_gus_and_noor() + [Move.go_on])
  expect advice(tab, "Felix") == ""
  store_save(tab, as_save(games.gus_and_noor_run_out()))
  tab.click("Share it out")
  expect [advice(tab, "Gus"), advice(tab, "Felix")] == [treating, treating]
}

test "a chain through someone who's gone for good is no reason to suggest a treat" {
  // Felix's only thread is to Priya, whom the first bill drives off.
  first = [Move.ask(:felix, 75_00)] + games.round([0; 8])[..7] + [Move.ask(:priya, 505_66), :pay]
  tab = open_game(first + [Move.go_on])
  expect advice(tab, "Felix") == asking

  // Gus brings up the guitar, which joins Felix to the table.
  ask(tab, "Gus", "70")
  expect advice(tab, "Felix") == either
}

// Takes the advice, by asking everyone there until they've run out.
fn asking_turns_one_up(played: List<Move>) -> Bool {
  before = moves.replay(played)
  after = moves.replay(played + before.company().flat_map(friend => [Move.ask(friend, 0); 8]))
  after.memories.keys().any(favor => favor.involves(:you) and not before.memories.has(favor))
}

// Spreads from this friend along the favors in play, and never to someone who's gone for good.
fn leads_to_the_table(evening: Evening, friend: Friend) -> Bool {
  var joined = Set.of([friend])
  for _ in 0..9 {
    for favor in Favor.all.filter(favor => evening.is_in_play(favor)) {
      pair = [favor.giver, favor.taker]
      if pair.any(one => evening.past.driven_off.has(one)) { continue }
      if pair.any(one => joined.has(one)) {
        for one in pair { joined.add(one) }
      }
    }
  }

  evening.company().any(guest => joined.has(guest))
}

// A card doesn't call a guest adrift until they've been asked.
fn called_adrift(evening: Evening) -> List<Friend> {
  drift.adrift(evening).filter(friend => not evening.not_yet_asked().has(friend))
}

test "in any game, an adrift friend's advice goes by what's left to wake and where threads lead" (
  seed: u32,
) {
  set_time_limit(120s)

  // In half of the games, someone who's adrift is away.
  played = games.drawn(
    seed,
    evening => called_adrift(evening)
      .any(friend => seed % 2 == 0 or not evening.is_present(friend)),
  )
  evening = moves.replay(played)
  can_ask = asking_turns_one_up(played)
  tab = open_game(played)
  for friend in called_adrift(evening) {
    expect advice(tab, friend.label) == match (can_ask, leads_to_the_table(evening, friend)) {
      (true, true) => either
      (true, false) => asking
      (false, true) => treating
      (false, false) => ""
    }
  }
}
