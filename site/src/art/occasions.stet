// The flashbacks in which someone had a big moment coming. They only wake in the later years.
import ./figures { Figure, Limb, Peek }
import ./looks { skin }
import ./props { Backdrop, Glow, Lettering, Scatter, Sign }

pub view Tuxedo() {
  <Backdrop wall="#5a4047" floor="#55566a"/>
  <path
    d="M0 40h250M0 80h250M0 120h250M0 160h250M0 200h250M60 0v40M170 0v40M110 40v40M220 40v40M40 80v40M190 120v40M230 160v40"
    stroke="#47323a"
  />
  <path d="M318 72h124v168h-124z" fill="#ffdf8e"/>
  <Glow path="M318 240h124l38 60h-250z"/>
  <path
    d="M398 72v20M372 96q26 26 52 0M372 96v-7M398 109v-20M424 96v-7"
    stroke="#b98453"
    stroke-width="3"
  />
  <path d="M442 72l34-10v192l-34-14z" fill="#a06c48"/>
  <Sign x={380} y={46} width={150} words="GRAND HOTEL" color="#f2c230"/>
  <path d="M20 186h56l-6 76h-44zM16 176h64v10h-64zM38 196v56M58 196v56" fill="#8d8a8c"/>
  <Figure friend={:gus} x={140} y={282} face={:worried} arms={:cradling} size={1.15}>
    <Limb path="M-8-34L-10-14M8-34L10-14" color={skin(:gus)} width={13}/>
    <path d="M-20-50h40l2 22h-19l-3-8l-3 8h-19z" fill="#fff6e0"/>
    <path d="M-13-42h.1M-9-34h.1M12-42h.1M15-34h.1M1-44h.1" stroke="#d23f48" stroke-width="4"/>
  </Figure>
  <path d="M94 186l-6 8l6 8l-6 8M186 186l6 8l-6 8l6 8" stroke="#a9c6ea"/>
  <Figure
    friend={:marcus}
    x={310}
    y={284}
    face={:beaming}
    arms={:waving}
    legs={:striding}
    size={1.2}
    sleeves="#3c3336"
  >
    <path d="M-22-92q22-12 44 0l3 50h-36l-19 26z" fill="#3c3336"/>
    <path d="M-10-97h20l-10 42z" fill="#fff"/>
    <path d="M-9-93v10l18-10v10z" fill="#d23f48"/>
  </Figure>
  <Scatter mark="h.1" color="#ffffff" count={40} width={3.0} height={233}/>
}

pub view Amplifier() {
  <Backdrop wall="#b9b2a0" floor="#7a7f80"/>
  <path d="M0 48h480M0 96h480M0 144h480M0 192h480" stroke="#9d9684"/>
  <Glow
    path="M240 170l-70-70l46 14l-8-70l36 52l34-58l-4 72l54-22l-56 76z"
    color="#ffe9a3"
    opacity={0.9}
  />
  <path
    d="M214 142q-30-10-16-34q-14-30 18-36q6-32 38-20q34-10 34 22q26 16 2 38q6 26-26 30z"
    fill="#5b6468"
  />
  <path d="M186 140h116v130h-116z" fill="#3c3336"/>
  <path d="M194 172h100v90h-100z" fill="#c9a66b"/>
  <path d="M194 148h100v18h-100z" fill="#f6ead2"/>
  <path d="M208 157h.1M226 157h.1M244 157h.1" stroke-width="9"/>
  <Lettering x={274} y={162} words="MAX" size={12} color="#d23f48"/>
  <circle cx="244" cy="217" r="32" fill="#4a2f2a"/>
  <path d="M244 192l6 16l18-4l-12 14l10 16l-18-6l-10 14l-2-18l-16-6l18-6z" fill="#e0742f"/>
  <path d="M200 157q-50 10-40 70t-50 10" stroke-width="3"/>
  <Figure
    friend={:felix}
    x={92}
    y={284}
    face={:shocked}
    arms={:holding}
    legs={:striding}
    size={1.15}
    tilt={-10}
  >
    <Limb path="M0-58L62-88" color="#b98453" width={6}/>
    <path d="M-26-58q2-20 20-14q14-8 20 4q-2 10-4 16q-4 16-22 12q-14-2-14-18z" fill="#d23f48"/>
    <path d="M-14-50L24-70M-16-55l5 9" stroke="#f6ead2"/>
  </Figure>
  <Figure friend={:gus} x={396} y={284} face={:wary} arms={:on_head} size={1.15} faces_left={true}/>
  <path d="M316 128l16-10l-4 12l16-8M170 126l-16-8l6 12l-16-4" stroke="#f2c230" stroke-width="4"/>
  <Lettering x={372} y={56} words="KRA-ZZT!" size={26} color="#b5372f"/>
}

pub view Toast() {
  <Backdrop wall="#f3d9d6" floor="#b98453"/>
  <path d="M-5 12q120 54 245 4q120 50 245-4"/>
  <path
    d="M50 32l14 26l12-20zM120 41l12 25l13-26zM190 33l16 22l8-27zM290 33l8 26l18-21zM360 41l13 25l12-28zM425 32l16 22l8-28z"
    fill="#fffaf2"
  />
  <Figure friend={:priya} x={290} y={252} face={:worried} arms={:waving} size={1.15}/>
  <path d="M334 68h18l-3 26q-6 6-12 0zM343 98v14" fill="#ffe9a3"/>
  <path d="M60 190h380l8 88h-396z" fill="#fffaf2"/>
  <path d="M300 204v70M350 204v70M400 204v70" stroke="#dcccae"/>
  <path d="M96 278q14-74 70-78q56 4 70 78z" fill="#5a4047"/>
  <Limb path="M186 266Q232 246 236 196" color="#d23f48" width={9}/>
  <path d="M138 278q2-24 28-24t28 24z" fill="#d23f48"/>
  <Peek friend={:june} x={166} y={238} face={:glad} size={0.85} tilt={10}/>
  <path d="M218 160l38-6l5 34l-38 6z" fill="#fff"/>
  <path d="M227 168l24-4M228 176l24-4M229 184l14-2" stroke="#24509c" stroke-width="1.5"/>
  <Limb path="M236 196h.1" color={skin(:june)} width={10}/>
  <path d="M70 292l8-14l28 4l-6 14zM240 294l4-13l28-2l2 13z" fill="#fff"/>
  <path d="M384 190l-4-30h24l-4 30z" fill="#a9d3df"/>
  <path d="M386 160l-10-22M392 160v-30M398 160l12-22" stroke="#5a9140" stroke-width="3"/>
  <path d="M376 136h.1M392 126h.1M410 136h.1" stroke="#e2708f" stroke-width="16"/>
  <path d="M252 94l-8-6M250 108l-10-1" stroke="#3b8fd0" stroke-width="4"/>
  <Lettering x={180} y={110} words="“Love is…”" size={18}/>
}

pub view Lessons() {
  <Backdrop wall="#bfe0e6" floor="#8d8a8c"/>
  <path d="M250 96h235v144h-235z" fill="#e9dcc3"/>
  <Sign x={392} y={84} width={132} words="VALLEY MALL" color="#f09bb5"/>
  <circle cx="60" cy="50" r="22" fill="#ffd257"/>
  <path
    d="M20 296l20-44M130 296l12-20M380 296l-6-44M470 296l-16-44"
    stroke="#f6ead2"
    stroke-width="3"
  />
  <path d="M20 190h44M8 210h50M26 230h40" stroke="#fff" stroke-width="4"/>
  <g transform="rotate(-4 200 260)">
    <path
      d="M84 252v-48q0-10 12-12l20-50q4-10 16-10h124q10 0 16 10l28 50q44 4 46 26v34z"
      fill="#3b6fbd"
    />
    <path d="M112 192l18-48h58v48zM198 192v-48h60l28 48z" fill="#dcecec"/>
    <Peek friend={:marcus} x={158} y={172} face={:shocked} size={0.74} tilt={-14}/>
    <Peek friend={:noor} x={230} y={168} face={:beaming} size={0.74}/>
    <path d="M258 172l10 20" stroke-width="5"/>
    <path d="M193 196v52M206 206h14M126 206h14"/>
    <Sign x={194} y={118} width={92} words="LEARNER" color="#f2c230"/>
    for x in [138, 292] {
      <circle cx={x} cy="254" r="22" fill="#3c3336"/>
      <circle cx={x} cy="254" r="8" fill="#d9cdb6"/>
    }
  </g>
  <Cone x={58} y={284} tilt={-84}/>
  <Cone x={372} y={190} tilt={48}/>
  <Cone x={430} y={284}/>
}

view Cone(x: Int, y: Int, tilt: Int = 0) {
  <g transform="translate({x} {y}) rotate({tilt})">
    <path d="M-13-5l10-38h6l10 38zM-19-5h38v5h-38z" fill="#e0742f"/>
    <path d="M-9-19l3-10h12l3 10z" fill="#fff"/>
  </g>
}
