// The flashbacks in which someone went out at a bad hour, or in bad weather.
import ./figures { Figure, Peek }
import ./props { Backdrop, Desk, Glow, Lettering, Scatter, Sign, WallClock }

pub view Bail() {
  <Backdrop wall="#a9b4b0" floor="#7a7f80"/>
  <path d="M-5 30h205v210h-205z" fill="#5b6468"/>
  <Glow path="M40 262q60-26 124 0q-60 22-124 0z" color="#6cc0e5" opacity={0.8}/>
  <Figure friend={:felix} x={100} y={264} face={:beaming} arms={:waving} size={1.1}>
    <rect x="-33" y="-64" width="66" height="20" rx="10" fill="#f2c230"/>
  </Figure>
  <path d="M58 150v7M48 182v7M66 222v7M142 214v7M134 178v7" stroke="#6cc0e5" stroke-width="4"/>
  <path
    d="M12 30v246M42 30v246M72 30v246M128 30v246M166 30v246M198 30v246M-5 30h205M-5 276h205M-5 70h205"
    stroke="#3c3336"
    stroke-width="5"
  />
  <Sign x={340} y={44} width={150} words="NINTH PRECINCT" color="#bcd0ee"/>
  <WallClock x={430} y={104} hour={3}/>
  <Desk x={356} y={200} width={130}/>
  <Figure friend={:priya} x={292} y={286} face={:angry} arms={:offering} size={1.15}/>
  <path d="M384 200v-46q0-6 6-8v-8h40v8q6 2 6 8v46z" fill="#dcecec"/>
  <path d="M384 162h52v26h-52z" fill="#fff6e0"/>
  <Lettering x={410} y={174} words="BAR" size={11}/>
  <Lettering x={410} y={185} words="EXAM" size={11}/>
  <path d="M350 184l-4-26l16-2l2 26zM360 182l8-24l14 6l-10 22z" fill="#8fbf7a"/>
}

pub view Airport() {
  <Backdrop wall="#27335c" floor="#e6edf5"/>
  <path d="M-5 258h490v30h-490z" fill="#8f9bb3"/>
  <path d="M20 240l26-84l26 84zM62 240l20-60l20 60z" fill="#35575c"/>
  <path d="M420 86v154" stroke="#7a7378" stroke-width="6"/>
  <Sign x={412} y={84} width={116} words="AIRPORT 40" color="#8fd0a5"/>
  <path
    d="M52 56l76-14q12 0 2 7l-28 8l-14 24l-8 1l5-21l-24 4l-14-16l6-1z"
    fill="#aab6d6"
    stroke="none"
  />
  <Glow path="M366 212l114-34v92l-114-42z" opacity={0.5}/>
  <path d="M160 102h96v28h-96zM196 102v-8h24v8" fill="#7054b8"/>
  <path
    d="M108 252v-48q0-10 12-12l20-50q4-10 16-10h124q10 0 16 10l28 50q44 4 46 26v34z"
    fill="#c8483f"
  />
  <path d="M136 192l18-48h58v48zM222 192v-48h60l28 48z" fill="#f3dfae"/>
  <Peek friend={:felix} x={182} y={173} face={:asleep} size={0.74} tilt={-18}/>
  <Peek friend={:you} x={256} y={171} face={:shocked} size={0.8}/>
  <path d="M217 196v52M230 206h14M150 206h14"/>
  <ellipse cx="364" cy="220" rx="6" ry="9" fill="#ffe9a3"/>
  for x in [162, 316] {
    <circle cx={x} cy="254" r="22" fill="#3c3336"/>
    <circle cx={x} cy="254" r="8" fill="#d9cdb6"/>
  }
  <path d="M158 102q10-14 30-8q40-10 70 8z" fill="#fff"/>
  <Scatter mark="l-3 2" color="#ffffff" count={130} width={3.5} height={293}/>
}

pub view Ticket() {
  <Backdrop wall="#3a3350" floor="#55566a"/>
  <path d="M30 0h270v240h-270z" fill="#7b3f45"/>
  <path d="M16 22h298v64h-298z" fill="#d23f48"/>
  <path d="M32 36h266v36h-266z" fill="#fff6e0"/>
  <path d="M26 29h282M26 79h282" stroke="#ffe9a3" stroke-width="6" stroke-dasharray="0 14"/>
  <Lettering x={165} y={60} words="FAREWELL SHOW · SOLD OUT" size={16}/>
  <path d="M92 104h130v136h-130z" fill="#ffdf8e"/>
  <Glow path="M92 240h130l60 60h-250z"/>
  <Lettering x={60} y={150} words="♫" size={30} color="#ffe9a3"/>
  <Lettering x={258} y={136} words="♪" size={30} color="#ffe9a3"/>
  <Figure friend={:priya} x={152} y={262} face={:beaming} arms={:waving} legs={:striding}/>
  <path d="M184 122l34-12l6 17l-34 12z" fill="#f09bb5"/>
  <path d="M212 112l6 17" stroke-dasharray="2 3" stroke-width="1.2"/>
  <path d="M446 60v210M446 60q0-18-26-18" stroke="#1f1b2c" stroke-width="6"/>
  <Glow path="M412 48l-82 250h140l-42-250z" color="#cfe3ff" opacity={0.2}/>
  <path d="M404 50q14-22 30 0z" fill="#e6edf5"/>
  <Glow path="M336 284q50-18 104 0q-50 16-104 0z" color="#8fb0d9" opacity={0.7}/>
  <Figure
    friend={:felix}
    x={386}
    y={284}
    face={:worried}
    arms={:waving}
    size={1.05}
    faces_left={true}
  />
  <Scatter mark="l-4 14" color="#a9c6ea" count={90} width={1.3} height={293}/>
}
