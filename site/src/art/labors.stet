// The flashbacks in which someone did someone else's work.
import ./figures { Figure, Limb, Peek }
import ./props { Backdrop, Casement, Desk, Glow, Lettering, Scatter, Sign, WallClock }

pub view Thesis() {
  <Backdrop wall="#3f4d70" floor="#6d4c3b"/>
  <Casement x={372} y={30}/>
  <WallClock x={240} y={46} hour={4}/>
  <path d="M16 84h62v156h-62z" fill="#7f8db0"/>
  <Peek friend={:noor} x={42} y={146} face={:glad} size={0.75} tilt={14}/>
  <path d="M26 84l-32-6v172l32-10z" fill="#8a5a3a"/>
  <path d="M92 168v108M92 228h50v48" stroke="#8a5a3a" stroke-width="8"/>
  <path d="M462 176v100M462 246h-50v30" stroke="#8a5a3a" stroke-width="8"/>
  <Limb path="M444 234h-48l-2 36h-7" color="#46536e" width={14}/>
  <Peek friend={:june} x={388} y={178} face={:asleep} tilt={70}/>
  <path d="M404 200q10-26 34-14q24 14 18 60h-50z" fill="#d23f48"/>
  <Desk x={160} y={202} width={270}/>
  <Glow path="M236 136l-130-30v110l130-20z" color="#bfe8ff" opacity={0.25}/>
  <Figure
    friend={:marcus}
    x={122}
    y={282}
    face={:wary}
    arms={:holding}
    legs={:sitting}
    size={1.15}
  />
  <path d="M172 194h46v8h-46zM222 136h50l14 14v38l-14 6h-50zM236 194h30v8h-30z" fill="#d9cdb6"/>
  <path d="M228 143h36v43h-36z" fill="#bfe8ff"/>
  <path d="M234 152h24M234 160h24M234 168h24M234 176h12" stroke-width="1.2"/>
  <path
    d="M302 202v-64h46v64zM302 150h46M302 162h46M302 175h46M302 188h46M220 278l14-14l34 4l-10 16zM300 286l4-16l36-2l2 16z"
    fill="#fff6e0"
  />
  <Lettering x={340} y={122} words="z z Z" size={16} color="#f6ead2"/>
}

pub view Piano() {
  <rect width="480" height="300" fill="#d9c7a3" stroke="none"/>
  <Casement x={44} y={28} is_night={false}/>
  <Sign x={200} y={36} width={92} words="FLOOR 4"/>
  <path d="M-5 305v-19h125v-18h50v-18h50v-18h50v-18h50v-18h50v-18h115v127z" fill="#96653f"/>
  <path
    d="M120 274h50M170 256h50M220 238h50M270 220h50M320 202h50M370 184h115"
    stroke="#c4915e"
    stroke-width="5"
  />
  <g transform="translate(150 252) rotate(-20)">
    <path d="M0 0v-122h180v122h-14v-10h-152v10z" fill="#4a2f2a"/>
    <path d="M-5-130h190v10h-190zM18-110h144v34h-144zM18-44h144v24h-144z" fill="#69443a"/>
    <path d="M-4-68h188v18h-188z" fill="#fff6e0"/>
    <path
      d="M8-62h170"
      stroke-width="10"
      stroke-dasharray="5 6 5 6 5 14 5 6 5 14"
      stroke-linecap="butt"
    />
    <path d="M76-12v8M90-12v8M104-12v8" stroke="#f2c230" stroke-width="5"/>
  </g>
  <Figure friend={:noor} x={64} y={286} face={:angry} arms={:holding} legs={:striding} tilt={16}/>
  <Figure friend={:gus} x={398} y={178} face={:beaming} arms={:offering} faces_left={true}/>
  <Lettering x={282} y={48} words="♪ ♫" size={26}/>
  <path d="M62 142l-8-6M60 156l-10-1" stroke="#3b8fd0" stroke-width="4"/>
}

pub view Haircut() {
  <Backdrop wall="#cfe5dc" floor="#e9dcc3"/>
  <path
    d="M0 272h480"
    stroke="#d98a7a"
    stroke-width="20"
    stroke-dasharray="30"
    stroke-linecap="butt"
    opacity="0.6"
  />
  <path d="M24 76q0-12 12-12h58q12 0 12 12v176h-82zM24 128h82M92 96v20M92 142v32" fill="#f6ead2"/>
  <WallClock x={170} y={50} hour={8}/>
  <path d="M420 48v14l-34 16h68l-34-16"/>
  <path d="M392 78h56l14 64l-12 4l-6-30v56h-48v-56l-6 30l-12-4z" fill="#46536e"/>
  <path d="M408 78l12 32l12-32z" fill="#fff"/>
  <path d="M417 80h6l3 30l-6 8l-6-8z" fill="#d23f48"/>
  <path d="M168 236l-6 46M232 236l6 46" stroke="#8a5a3a" stroke-width="7"/>
  <Figure friend={:theo} x={200} y={282} face={:worried} arms={:cradling} size={1.1}/>
  <path d="M186 178q14 8 28 0q30 20 34 66q-48 12-96 0q4-46 34-66z" fill="#fff"/>
  <path d="M166 138q2-38 34-38t34 38z" fill="#f2c230"/>
  <path d="M170 126h60" stroke="#fff6e0" stroke-width="4"/>
  <Figure
    friend={:dee}
    x={322}
    y={286}
    face={:beaming}
    arms={:waving}
    size={1.15}
    faces_left={true}
  />
  <path d="M264 146l-26-14M264 136l-26 12" stroke="#7a7378" stroke-width="4"/>
  <path
    d="M146 276q8-10 16-2M236 288q8-12 18-4M132 288q10-6 16 2M250 210q8 2 6 12M150 190q-8 4-4 12M256 268q8-6 14 2"
    stroke="#b4552b"
    stroke-width="4"
  />
}

pub view Cake() {
  <Backdrop wall="#f5d9c0" floor="#b98453"/>
  <Casement x={30} y={36} is_night={false}/>
  <Figure friend={:priya} x={132} y={280} face={:wary} arms={:waving} size={1.15}>
    <path d="M-12-86h24v16l9 6v28h-42v-28l9-6z" fill="#fff6e0"/>
  </Figure>
  <path d="M180 128l18-4l22 24z" fill="#f09bb5"/>
  <Desk x={176} y={214} width={170}/>
  <path d="M200 214v-38h116v38z" fill="#fffaf2"/>
  <path d="M218 176l3-38l86 4l-1 34z" fill="#fffaf2"/>
  <path d="M244 139l7-34l54 10l-5 27z" fill="#fffaf2"/>
  <path
    d="M203 184q14 14 28 0q14 14 28 0q14 14 28 0q12 14 24 0M224 148q14 12 27 1q14 14 27 2q12 12 25 1M253 114q10 14 24 4q12 14 24 4"
    stroke="#e2708f"
    stroke-width="4"
  />
  <path d="M280 108q-18-16-8-24q8-3 11 6q7-7 13 0q4 12-16 18z" fill="#d23f48"/>
  <path d="M34 280l4-52h42l6 52z" fill="#f6ead2"/>
  <Lettering x={60} y={262} words="FLOUR" size={12}/>
  <Scatter mark="h.1" color="#ffffff" count={60} width={4.0} height={293}/>
  <Figure friend={:dee} x={410} y={286} face={:beaming} arms={:raised} size={1.1}>
    <path d="M-19-92q19-10 38 0l-2 30l20 58q-36 10-74 0l20-58z" fill="#fff"/>
  </Figure>
}

pub view Calculus() {
  <Backdrop wall="#c9b48f" floor="#7b5340"/>
  <path d="M128 24h240v138h-240z" fill="#2f5546" stroke="#8a5a3a" stroke-width="7"/>
  <Lettering x={248} y={58} words="f′(g(x)) · g′(x)" size={22} color="#f6ead2"/>
  <path d="M190 76v70h130M196 138q22-80 50-30t66-24" stroke="#f6ead2"/>
  <path
    d="M328 80v14M334 80v14M340 80v14M346 80v14M325 91l24-8M328 102v14M334 102v14M340 102v14M346 102v14M325 113l24-8M328 124v14"
    stroke="#ffe9a3"
    stroke-width="1.5"
  />
  <path d="M398 20h88v220h-88z" fill="#69443a"/>
  for y in [48, 100, 152, 204] {
    <path
      d="M406 {y}h76"
      stroke="#b9654a"
      stroke-width="36"
      stroke-dasharray="10 24"
      stroke-linecap="butt"
    />
    <path
      d="M418 {y + 3}h64"
      stroke="#6f9a92"
      stroke-width="30"
      stroke-dasharray="8 3 9 14"
      stroke-linecap="butt"
    />
  }
  <Figure friend={:you} x={84} y={284} face={:beaming} arms={:waving} size={1.15}/>
  <path d="M134 144l48-52" stroke="#e0a85c" stroke-width="7"/>
  <Figure
    friend={:marcus}
    x={346}
    y={300}
    face={:worried}
    arms={:on_head}
    legs={:sitting}
    faces_left={true}
  />
  <Desk x={196} y={234} width={200}/>
  <path d="M216 234v-11h62v11z" fill="#3b6fbd"/>
  <path d="M222 223v-11h52v11z" fill="#d23f48"/>
  <path d="M288 230l34-6M292 222l32 8" stroke="#e0a85c" stroke-width="5"/>
}
