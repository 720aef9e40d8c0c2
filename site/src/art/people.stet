// The friends, drawn. A head is centered on the origin, and is about 50 units across.
import ../rules/friends { Friend }
import ./looks { Face, hair, shirt, skin }

// The hair that hangs behind the head.
table back_hair(friend: Friend, is_young: Bool) -> Str {
  :dee   | _    => "M-22 18a13 13 0 0 1-11-19a13 13 0 0 1 4-21a14 14 0 0 1 18-14a15 15 0 0 1 22 0a14 14 0 0 1 18 14a13 13 0 0 1 4 21a13 13 0 0 1-11 19z"
  :priya | _    => "M-27-4q0-28 27-28t27 28q1 22 5 42q-10 6-20 1q-3-10-2-21h-20q1 11-2 21q-10 5-20-1q4-20 5-42z"
  :june  | _    => "M-28-2q0-30 28-30t28 30v20q-2 6-10 6h-36q-8 0-10-6z"
  :noor  | _    => "M-27-2q0-30 27-30t27 30q1 16-3 26q6 6 4 12q-28 16-56 0q-2-6 4-12q-4-10-3-26z"
  :theo  | _    => "M-26 14q-8-46 26-46t26 46l-6-3h-40z"
  :gus   | true => "M-27 20q-8-52 27-52t27 52l-8-4h-38z"
  _      | _    => ""
}

// The hair that covers the forehead.
table front_hair(friend: Friend, is_young: Bool) -> Str {
  :you    | _     => "M-22-2q-7-28 18-29q30-3 26 29q-4-6-5-14q-16 3-30-3q-6 6-9 17z"
  :dee    | _     => "M-22-6q0-22 22-22t22 22q-6-12-22-12t-22 12z"
  :marcus | true  => "M-22-5l-1-32q23-5 46 0l-1 32l-5-12h-34z"
  :marcus | false => "M-22-5q-1-23 22-23t22 23l-6-13q-16-3-32 0z"
  :priya  | _     => "M-23 2q-3-30 23-30t23 30q-6-14-21-22q-15 8-25 22z"
  :theo   | _     => "M-23-3q-2-27 23-27t23 27l-7-11l-3 3l-7-7l-5 6l-6-6l-7 6l-3-2z"
  :june   | _     => "M-23 0q-2-29 23-29t23 29l-4-13h-38z"
  :gus    | true  => "M-23 0q-2-29 23-29t23 29q-9-6-13-17q-16 3-25 3z"
  :gus    | false => "M-22 1q-5-12 3-17l2 9zM22 1q5-12-3-17l-2 9z"
  :noor   | _     => "M-23 6q-4-34 23-34t23 34q-3-23-23-23t-23 23z"
  :felix  | _     => "M-22-3q-5-18 4-23q2-14 22-13q14 1 20-3q3 12-2 19q3 8 0 20l-5-13q-18 2-33-2z"
}

pub view Head(friend: Friend, face: Face, is_young: Bool = false) {
  <g class="ink" data-friend={friend.name}>
    <path d={back_hair(friend, is_young)} fill={hair(friend)}/>
    if friend is :you | :marcus | :gus | :felix | :dee {
      <path d="M-21-3a5 6 0 1 0 1 12M21-3a5 6 0 1 1-1 12" fill={skin(friend)}/>
    }
    <ellipse rx="22" ry="25" fill={skin(friend)}/>
    if not is_young { <Years friend={friend}/> }
    <path d={front_hair(friend, is_young)} fill={hair(friend)}/>
    <Features face={face}/>
    if friend == :you {
      <path d="M-2 0a7.5 7 0 1 0 0 .1M2 0a7.5 7 0 1 1 0 .1M-2-1h4" stroke-width="1.5"/>
      <path d="M19-4l13-16" stroke="#f0b429" stroke-width="4"/>
    }
    if friend == :dee {
      <path d="M-24 9a5 5 0 1 0 .1 0M24 9a5 5 0 1 0 .1 0" stroke="#f0b429"/>
    }
  </g>
}

view Features(face: Face) {
  <path d="M-17 8h4M13 8h4" stroke="#e2604f" stroke-width="6" opacity="0.25"/>
  if face == :asleep {
    <path d="M-12 0q3 3 7 0M5 0q4 3 7 0"/>
  } else {
    <path d="M-9-.500v1.500M9-.500v1.5" stroke-width="4.2"/>
  }
  <path d={face.brows}/>
  <path d="M1 3q3 4-2 4" stroke-width="1.4"/>
  <path d={face.mouth} fill={if face.is_mouth_open { "#fff6ea" } else { "none" }}/>
}

// What twenty years have added.
view Years(friend: Friend) {
  match friend {
    :marcus => <path d="M-22 3q0 27 22 27t22-27q-4 12-10 15q-12 8-24 0q-6-3-10-15z" fill="#a59d98"/>
    :gus => <path
      d="M0 7q-9-3-13 5q8 1 13-2q5 3 13 2q-4-8-13-5z"
      fill={hair(friend)}
      stroke-width="1"
    />
    :theo => <path
      d="M-20 9q4 16 20 16t20-16q-20 2-40 0z"
      fill={hair(friend)}
      stroke="none"
      opacity="0.3"
    />
    :june => <path d="M-17-5h14v9h-14zM3-5h14v9h-14zM-3-2h6" stroke="#a3242e" stroke-width="1.5"/>
    else => <path d="M-15 3l-2 1M15 3l2 1" stroke-width="1"/>
  }
}

// A head and shoulders, in a round frame.
pub view Portrait(friend: Friend, face: Face) {
  <svg class="portrait" viewBox="-46 -46 92 92" aria-hidden="true" data-face={face.name}>
    <rect x="-46" y="-46" width="92" height="92" fill="#fbefd9"/>
    <rect x="-46" y="-46" width="92" height="92" fill={shirt(friend)} opacity="0.25"/>
    <g class="ink">
      <path d="M-38 56q0-28 28-29h20q28 1 28 29z" fill={shirt(friend)}/>
      <path d="M-8 18v10q8 10 16 0v-10z" fill={skin(friend)}/>
    </g>
    <g transform="translate(0 -2)"><Head friend={friend} face={face}/></g>
  </svg>
}
