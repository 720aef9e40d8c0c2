import test_tabs { BrowserTab, css, open_tab }
import ../helpers { ask, choose, friend_names, open_game }
import ../rules/games

with test_tabs

test "a thread runs from the plate of whoever owes to the plate of whoever is owed" {
  tab = open_tab("/")
  expect tab.count(css(".strand")) == 0
  ask(tab, "Marcus", "141.76")

  // Marcus's plate is at 232,542 and Dee's is at 325,703.
  expect tab.attribute(css(".strand.open"), "d") == "M242,573 Q261,633 292,666"
  expect (tab.attribute(css(".arrowhead"), "d") else "").starts_with("M303,679 ")

  // Dee thinks that the van was worth $400, and that is what makes its thread thick.
  expect tab.count(css(".strand.heavy")) == 1
}

test "a secret is dashed until it's told, and its thread goes when it's spent" {
  tab = open_tab("/")
  ask(tab, "Dee", "80")
  expect (tab.count(css(".strand.secret")), tab.count(css(".strand.open"))) == (1, 0)
  tab.click("The ruined coat: Dee owes June")
  choose(tab, "Tell June")
  expect (tab.count(css(".strand.secret")), tab.count(css(".strand.open"))) == (0, 1)
  choose(tab, "Mention it for $67.01")
  expect tab.count(css(".strand")) == 0 and tab.count(css(".token")) == 0
}

test "a friend is adrift until a thread leads to them, and a treat is one" {
  tab = open_tab("/")
  ask(tab, "June", "67.01")
  expect tab.count(css(".seat[aria-label=June] .adrift")) == 1
  ask(tab, "June", "47.01")
  expect tab.count(css(".adrift")) == 0 and tab.count(css(".strand.treat")) == 1
}

test "choosing a friend picks out their threads, and choosing yourself shows them all alike" {
  tab = open_game(games.four_rounds())
  tab.click("Gus")
  expect tab.count(css(".token:not(.dim)")) == 3 and tab.count(css(".token.dim")) == 13
  for favor in ["The cat", "The piano", "The broken guitar"] {
    expect tab.count(css(".token:not(.dim)[aria-label^='{favor}']")) == 1
  }

  expect tab.count(css(".strand.open:not(.dim)")) == 3 and tab.count(css(".strand:not(.dim)")) == 4
  expect tab.count(css(".arrowhead:not(.dim)")) == 4
  expect tab.attribute(css(".strand.treat:not(.dim)"), "d") == seating.treat_curve(:gus).path()

  tab.click("The borrowed van: Marcus owes Dee")
  expect tab.texts(css("dialog h2")) == ["The borrowed van"]
  tab.press("escape")
  tab.click("June")
  expect tab.count(css(".strand.secret:not(.dim)")) == 2
  tab.click("You")
  expect tab.count(css(".dim")) == 0
}

// A test can't read the pixels of an SVG, so it works out the dots from the style sheet.
const style_sheet: Str = embed "threads.css"

// The last number that the rule for a treat's thread gives to this property.
fn treat_style(property: Str) -> F64? {
  rule = try style_sheet.lines().first_where(line => line.starts_with(".strand.treat "))
  value = (try rule.cut_text("{property}:").1).replace("}", ";")
  (try value.cut(';').0.trim().split(' ').list().last()).to_float()
}

// How far apart the middles of a treat's dots are, at least, in widths of a dot.
fn dot_spacing(tab: BrowserTab, strand: Str) -> F64? {
  path = (try tab.attribute(strand, "d")).replace("M", "").replace(",", " ")
  [x, y, _, _, end_x, end_y] =
    path.replace("Q", "").split(' ').list().filter_map(n => n.to_float()) else return none

  // With a `pathLength`, the dots are measured in parts of the thread.
  unit = match tab.attribute(strand, "pathLength") {
    some(parts) => (end_x - x).hypot(end_y - y) / (try parts.to_float())
    none => 1.0
  }

  unit * (try treat_style("stroke-dasharray")) / (try treat_style("stroke-width"))
}

test "the dots of Dee's and Felix's short threads don't run together" {
  tab = open_tab("/")
  ask(tab, "Dee", "10")
  ask(tab, "Felix", "10")
  for strand in [css(".open + .strand.treat"), css(".treat + .strand.treat")] {
    expect dot_spacing(tab, strand) is some(spacing) and spacing > 1.5
  }
}

test "every friend's treat is dotted, however far away they sit" {
  tab = open_tab("/")
  ask(tab, friend_names[each(0..friend_names.size)], "0")
  expect dot_spacing(tab, css(".strand.treat")) is some(spacing) and 1.5 < spacing < 2.5
}
