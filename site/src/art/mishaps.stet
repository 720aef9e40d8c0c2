// The flashbacks in which something was borrowed, and didn't come back the same.
import ./figures { Figure, Limb, Peek }
import ./props { Backdrop, Casement, Glow, Lettering, Scatter, Sign }

pub view Van() {
  <Backdrop wall="#bfe0e6" floor="#8d8a8c"/>
  <Glow path="M0 240v-50q40-40 80-10q50-30 100 10q150-40 300 0v50z" color="#7fae6a" opacity={0.8}/>
  <path d="M0 284h480" stroke="#f6ead2" stroke-width="4" stroke-dasharray="34 26"/>
  <path d="M275-5h210v245h-36v-136h-174z" fill="#b9654a"/>
  <path
    d="M275 22h210M275 48h210M275 74h210M310 0v22M370 0v22M430 0v22M455 22v26M300 48v26M449 140h36M449 175h36M449 208h36"
    stroke="#8e4633"
  />
  <path d="M275 90h174v14h-174z" fill="#f2c230"/>
  <path
    d="M290 92l-7 10M314 92l-7 10M338 92l-7 10M362 92l-7 10M386 92l-7 10M410 92l-7 10M434 92l-7 10"
    stroke-width="5"
  />
  <Sign x={372} y={52} width={116} words="MAX 8 FT" color="#f2c230"/>
  <path d="M128 246v-146h140l8 8h72q14 0 22 14l28 52q20 6 20 26v46z" fill="#f6ead2"/>
  <path d="M128 196h290v22h-290z" fill="#e0742f"/>
  <path
    d="M272 104l-14-34l-16 22l-14-40l-18 30q-4-52-44-48q-26 8-14 30q10 10 18-2q12 14 6 38z"
    fill="#d9cdb6"
  />
  <path d="M300 120h48q6 0 10 8l24 48h-82z" fill="#a9d3df"/>
  <Peek friend={:marcus} x={330} y={153} face={:shocked} size={0.85}/>
  <path d="M290 116v126M304 186h14"/>
  <Lettering x={206} y={160} words="DEE’S" size={30} color="#e0742f"/>
  <Lettering x={206} y={180} words="do not scratch" size={12}/>
  for x in [180, 356] {
    <circle cx={x} cy="248" r="23" fill="#3c3336"/>
    <circle cx={x} cy="248" r="9" fill="#d9cdb6"/>
  }
  <path d="M262 52l-4-18M244 46l-10-14M268 24l-3-10" stroke="#d23f48" stroke-width="3"/>
  <Figure friend={:dee} x={62} y={276} face={:shocked} arms={:on_head}/>
}

pub view Coat() {
  <Backdrop wall="#4d3a63" floor="#7b5340"/>
  <path d="M-5 14q120 56 245 6q120 50 245-6"/>
  <path
    d="M50 34l14 28l12-22zM120 44l12 27l13-28zM190 36l16 24l8-29zM290 36l8 28l18-23zM360 44l13 27l12-30zM425 34l16 24l8-30z"
    fill="#f2c230"
  />
  <path d="M366 92h84v148h-84z" fill="#ffdf8e"/>
  <Peek friend={:felix} x={416} y={146} face={:shocked} size={0.85} tilt={-22}/>
  <path d="M432 92l40-8v172l-40-16z" fill="#a06c48"/>
  <Glow path="M366 240h66l-40 60h-130z"/>
  <path d="M-5 206h140v56h-140z" fill="#e9dcc3"/>
  <path d="M4 208q0-26 46-24q60-10 72 24l-6 30h-18l-4-26z" fill="#3b6fbd"/>
  <path d="M14 190q4-26 42-22q36-4 44 18l-50 8l-8 32h-17z" fill="#5a9140"/>
  <Scatter mark="l3 4" color="#f09bb5" count={34} width={3.0} height={227}/>
  <Figure friend={:dee} x={232} y={284} face={:shocked} arms={:raised} size={1.25}>
    <path d="M-21-94q21-10 42 0l10 70h-62z" fill="#d9a863"/>
    <path d="M-12-97l12 22l12-22M0-75v51M6-60h.1M6-46h.1"/>
    <path
      d="M-13-76q10-8 16 0q14-2 12 10q6 10-4 14v14q-3 4-6 0v-9q-6 2-9-1v20q-3 4-6 0v-24q-12-8-3-24z"
      fill="#8c1734"
      stroke="none"
    />
  </Figure>
  <g transform="translate(308 150) rotate(-115)">
    <path d="M-11-22h22q2 24-11 26q-13-2-11-26zM0 4v16M-8 20h16" fill="#f3e9f2"/>
  </g>
  <path d="M288 160q-18 6-28 28M282 176l-4 8M296 176v8" stroke="#c22a4c" stroke-width="5"/>
  <Glow path="M250 286q30-12 60 0q-20 12-60 0z" color="#8c1734" opacity={0.9}/>
}

pub view Guitar() {
  <Backdrop wall="#5d2732" floor="#96653f"/>
  <path
    d="M30 0v240M70 0v240M110 0v240M290 0v240M330 0v240M370 0v240M410 0v240M450 0v240"
    stroke="#491c27"
    stroke-width="9"
  />
  <Glow path="M150-5h60l110 280q-140 34-280 0z"/>
  <Sign x={392} y={44} width={110} words="OPEN MIC"/>
  <path d="M14 186h66v76h-66z" fill="#3c3336"/>
  <circle cx="47" cy="230" r="22" fill="#6b6062"/>
  <path d="M26 198h.1M38 198h.1M50 198h.1" stroke="#f2c230" stroke-width="5"/>
  <Figure
    friend={:gus}
    x={160}
    y={272}
    face={:beaming}
    arms={:waving}
    legs={:striding}
    size={1.15}
  />
  <Limb path="M206 140l34-70" color="#8a5a3a" width={8}/>
  <path d="M234 72l8-22l13 6l-9 21z" fill="#e9dcc3"/>
  <path
    d="M205 142q30 20 14 44t30 46M207 142q44 6 36 40t18 44"
    stroke="#f6ead2"
    stroke-width="1.2"
  />
  <path
    d="M232 240l12-14l6 12l12-14l6 12l12-8q14 8 8 20q18 10 6 26q-32 16-62-2q-10-14 4-22z"
    fill="#e58f35"
  />
  <circle cx="262" cy="254" r="9" fill="#33231f"/>
  <path d="M290 214l12-12l2 14zM214 252l-14-4l8 14zM312 240l14-2l-8 12z" fill="#e58f35"/>
  <Lettering x={296} y={184} words="TWANG" size={20} color="#ffe9a3"/>
  <Figure friend={:felix} x={400} y={290} face={:shocked} arms={:on_head} size={1.1}/>
}

pub view Goldfish() {
  <Backdrop wall="#f1d3c4" floor="#b98453"/>
  <Casement x={382} y={52} is_night={false}/>
  <Peek friend={:june} x={404} y={116} face={:glad} size={0.62}/>
  <path d="M238 34h72v62h-72z" fill="#fff6e0"/>
  <path d="M258 58q14-16 28-2l10-8v20l-10-8q-14 14-28-2z" fill="#f08a24"/>
  <Lettering x={274} y={88} words="KEATS" size={12}/>
  <path d="M214 204h130v66h-130zM214 236h130M270 220h18M270 253h18" fill="#8fb3a5"/>
  <path d="M254 128h50q-2 6 4 10a38 38 0 0 1-10 66h-38a38 38 0 0 1-10-66q6-4 4-10z" fill="#e6f4f4"/>
  <Glow path="M243 154h72q8 32-18 48h-36q-26-16-18-48z" color="#5fb4d1" opacity={0.6}/>
  <path d="M292 202q-8-10 0-18t0-16" stroke="#5a9140" stroke-width="4"/>
  <Figure friend={:you} x={146} y={282} face={:worried} arms={:waving} size={1.15}/>
  <path d="M200 138l-6-8h12zM200 138q-26 30-16 44q16 10 32 0q10-14-16-44z" fill="#cdeaf0"/>
  <path d="M190 170q8-9 15-1l6-4v11l-6-4q-7 7-15-2z" fill="#f08a24" stroke-width="1.4"/>
  <Figure friend={:theo} x={50} y={276} face={:wary} arms={:on_hips}/>
}
