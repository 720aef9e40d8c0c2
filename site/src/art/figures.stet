// The friends as they were twenty years ago, from head to toe. A figure faces right, stands on the
// point that it's given, and is about 150 units tall.
import ../rules/friends { Friend }
import ./looks { Face, shirt, skin }
import ./people { Head }

// Each arm runs from the shoulder, by way of the elbow, to the hand.
pub table Arms | left_elbow: Str | left_hand: Str | right_elbow: Str | right_hand: Str {
  down         | "-27-74"        | "-24-54"       | "27-74"          | "24-54"
  raised       | "-36-108"       | "-38-138"      | "36-108"         | "38-138"
  on_head      | "-46-110"       | "-25-130"      | "46-110"         | "25-130"
  on_hips      | "-38-72"        | "-18-58"       | "38-72"          | "18-58"
  holding      | "-8-62"         | "26-68"        | "32-72"          | "46-78"
  offering     | "-27-74"        | "-24-54"       | "36-76"          | "58-84"
  waving       | "-27-74"        | "-24-54"       | "40-96"          | "46-126"
  cradling     | "-34-66"        | "-6-62"        | "34-66"          | "8-64"
}

pub table Legs | path: Str {
  standing     | "M-8-50L-10-5h-4M8-50L10-5h5"
  striding     | "M-6-50L-16-28L-30-6h4M6-50L20-30L22-5h6"
  sitting      | "M-8-50L18-46L16-14h5M6-52L34-48L34-16h6"
  one_bent     | "M0-50L24-46L24-14h6"
}

// `children` is whatever the figure wears or holds, drawn between the body and the arms.
pub view Figure(
  friend: Friend,
  x: Int,
  y: Int,
  face: Face,
  arms: Arms = :down,
  legs: Legs = :standing,
  size: F64 = 1.0,
  tilt: Int = 0,
  faces_left: Bool = false,
  sleeves: Literal? = none,
  children: view() = view() {},
) {
  <g transform="translate({x} {y}) rotate({tilt}) scale({if faces_left { -size } else { size }} {size})">
    <Limb path={legs.path} color="#46536e" width={13}/>
    <path d="M-19-48l1-42q2-9 18-9t18 9l1 42z" fill={shirt(friend)}/>
    children()
    <Limb
      path="M-15-90Q{arms.left_elbow} {arms.left_hand}M15-90Q{arms.right_elbow} {arms.right_hand}"
      color={sleeves else shirt(friend)}
      width={9}
    />
    <g transform="translate(0 -120)"><Head friend={friend} face={face} is_young={true}/></g>
    <Limb path="M{arms.left_hand}h.1M{arms.right_hand}h.1" color={skin(friend)} width={10}/>
  </g>
}

// A thick line with an outline.
pub view Limb(path: Str, color: Literal, width: Int) {
  <path d={path} stroke-width={width + 4}/>
  <path d={path} stroke={color} stroke-width={width}/>
}

// Just a head, for someone who's behind a window or under a blanket.
pub view Peek(friend: Friend, x: Int, y: Int, face: Face, size: F64 = 1.0, tilt: Int = 0) {
  <g transform="translate({x} {y}) rotate({tilt}) scale({size})">
    <Head friend={friend} face={face} is_young={true}/>
  </g>
}
