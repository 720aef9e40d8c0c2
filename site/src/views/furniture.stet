// The table itself, and the other things in the restaurant that are only there to be looked at.
import ../art/looks { shirt }
import ../art/props { Lettering }
import ../rules/friends { Friend }
import ../rules/money
import ./seating { center }

// This has the middle of the table until the first thread needs it.
pub view CheckOnTray(total: Int) {
  <svg class="cloth" viewBox="0 0 1000 1000" aria-hidden="true">
    <g class="ink" transform="translate({center.x} {center.y}) rotate(-7)">
      <rect
        x="-108"
        y="-132"
        width="224"
        height="280"
        rx="20"
        fill="#000"
        opacity="0.15"
        stroke="none"
      />
      <rect x="-112" y="-140" width="224" height="280" rx="20" fill="#4a2f2a"/>
      <path
        d="M-84-162h168v268l-14 10l-14-10l-14 10l-14-10l-14 10l-14-10l-14 10l-14-10l-14 10l-14-10l-14 10l-14-10z"
        fill="#fffdf7"
      />
      <path
        d="M-64-98h70m30 0h28M-64-76h52m48 0h28M-64-54h80m20 0h28M-64-32h44m56 0h28M-64-10h64m36 0h28"
        stroke="#c9bba6"
        stroke-width="6"
      />
      <path d="M-66 14h132" stroke-dasharray="5 7"/>
      <Lettering x={0} y={-126} words="Grazie!" size={22} color="#b5372f"/>
      <Lettering x={0} y={64} words={money.exact(total)} size={38}/>
      <circle cx="108" cy="112" r="19" fill="#fff"/>
      <circle
        cx="108"
        cy="112"
        r="11"
        stroke="#d23f48"
        stroke-width="12"
        stroke-dasharray="6 7.8"
        stroke-linecap="butt"
      />
    </g>
  </svg>
}

pub view EmptyChair() {
  <svg class="chair" viewBox="0 0 92 92" role="img" aria-label="An empty chair">
    <path
      d="M26 90V32q0-22 20-22t20 22v58M36 58V34q0-12 10-12t10 12v24"
      fill="none"
      stroke="#a8764c"
      stroke-width="4.5"
      stroke-linecap="round"
    />
    <rect x="19" y="56" width="54" height="10" rx="5" fill="#c4915e"/>
  </svg>
}

// The tablecloth, with a plate for each of the diners, and a ring where an absent friend's threads
// end.
pub view Cloth(diners: [Friend], absent: [Friend] = []) {
  <svg class="cloth" viewBox="0 0 1000 1000" aria-hidden="true">
    <defs>
      <radialGradient id="candlelight">
        <stop offset="0" stop-color="#fffaf0"/>
        <stop offset="0.7" stop-color="#f8ecd4"/>
        <stop offset="1" stop-color="#e9d3ac"/>
      </radialGradient>
    </defs>
    <g transform="translate({center.x} {center.y})">
      <circle cy="14" r="338" fill="#000" opacity="0.35"/>
      <circle r="334" fill="#b5372f"/>
      <circle
        r="326"
        fill="none"
        stroke="#f8ecd4"
        stroke-width="16"
        stroke-dasharray="16"
        pathLength="2048"
      />
      <circle r="318" fill="url(#candlelight)"/>
    </g>
    for friend in absent {
      at = seating.plate(friend)
      <circle
        cx={at.x}
        cy={at.y}
        r="30"
        fill="none"
        stroke={shirt(friend)}
        stroke-width="3"
        stroke-dasharray="5 7"
        opacity="0.6"
      />
    }
    for friend in diners {
      at = seating.plate(friend)
      <g transform="translate({at.x} {at.y}) rotate({Int(friend) * 40})">
        <path
          d="M-44-16v38M-48-16v10h8v-10M44-16q5 10 0 20v18"
          fill="none"
          stroke="#b3a58f"
          stroke-width="2.5"
          stroke-linecap="round"
        />
        <circle cy="2" r="33" fill="#000" opacity="0.12"/>
        <circle r="32" fill="#fff" stroke={shirt(friend)} stroke-width="3"/>
        <circle r="21" fill="none" stroke="#e5dccb" stroke-width="2"/>
      </g>
    }
  </svg>
}
