// The flashbacks in which someone was taken in or looked after.
import ./figures { Figure, Limb, Peek }
import ./props { Backdrop, Casement, Glow, Lettering, Sign, WallClock }

pub view Couch() {
  <Backdrop wall="#55648c" floor="#6d4c3b"/>
  <Casement x={40} y={34}/>
  <Calendar x={190} y={36} month="FEB"/>
  <Glow path="M322 96h40l90 190h-230z" opacity={0.22}/>
  <path d="M342 96v156M326 252h32" stroke-width="4"/>
  <path d="M328 60h28l10 38h-48z" fill="#ffd97a"/>
  <path d="M62 160q0-18 20-18h196q20 0 20 18v70h-236zM180 142v60" fill="#6f9a62"/>
  <path d="M54 222h252v34h-252zM66 256v10M294 256v10" fill="#5d8652"/>
  <rect x="76" y="182" width="62" height="38" rx="14" fill="#f6ead2"/>
  <Peek friend={:priya} x={112} y={184} face={:asleep} size={0.95} tilt={-62}/>
  <path d="M132 204q10-30 48-22q40 8 58-4q36 0 44 40v22q-76 12-150 0z" fill="#d9738f"/>
  <path d="M160 184v58M194 186v58M228 184v60M258 186v56M134 208h144M134 226h146" stroke="#f6d3dc"/>
  <path d="M40 196q0-14 16-14t16 14v60h-32zM286 196q0-14 16-14t16 14v60h-32z" fill="#6f9a62"/>
  <Lettering x={150} y={134} words="z z Z" size={18} color="#f6ead2"/>
  <path d="M90 260h70v34h-70zM114 260v-7h22v7M104 260v34M146 260v34" fill="#b9654a"/>
  <Figure
    friend={:theo}
    x={412}
    y={284}
    face={:glad}
    arms={:offering}
    size={1.1}
    faces_left={true}
  />
  <path d="M336 170h20v18h-20zM336 174q-9 4 0 10" fill="#f6ead2"/>
  <path d="M343 164q-4-6 0-10M350 164q4-6 0-12" stroke="#f6ead2"/>
}

view Calendar(x: Int, y: Int, month: Str) {
  <g transform="translate({x} {y})">
    <path d="M0 0h72v74h-72z" fill="#fff6e0"/>
    <path d="M0 0h72v18h-72z" fill="#d23f48"/>
    <Lettering x={36} y={14} words={month} size={12} color="#fff6e0"/>
    for day in 0..19 {
      <path
        d="M{7 + day % 5 * 13} {24 + day / 5 * 12}l6 6m0-6l-6 6"
        stroke="#d23f48"
        stroke-width="1.5"
      />
    }
  </g>
}

pub view Cat() {
  <Backdrop wall="#ead9a8" floor="#a8764c"/>
  <Calendar x={36} y={40} month="NOV"/>
  <g transform="rotate(5 390 80)">
    <path d="M330 40h122v84h-122z" fill="#bfe3ee"/>
    <Peek friend={:noor} x={362} y={76} face={:beaming} size={0.7}/>
    <circle cx="426" cy="66" r="13" fill="#ffd257"/>
    <Lettering x={391} y={117} words="Back soon! x"/>
  </g>
  <path d="M350 176q0-22 22-22h56q22 0 22 22v60h-100z" fill="#b9654a"/>
  <path d="M336 204h22v22h84v-22h22v60h-128z" fill="#a2543d"/>
  <path d="M376 168l-4 36M386 166l-4 40M396 168l-4 34M420 176l4 30M430 174l4 30" stroke="#f6ead2"/>
  <Figure friend={:gus} x={212} y={286} face={:worried} arms={:cradling} size={1.3}>
    <Limb path="M-22-68q-24 6-22 28" color="#9a9298" width={6}/>
    <ellipse cy="-72" rx="27" ry="14" fill="#9a9298"/>
    <path d="M18-82l-1-20l10 7h8l10-7l-1 20q-2 12-13 12t-13-12z" fill="#9a9298"/>
    <path
      d="M23-85q2 2 5 0M34-85q2 2 5 0M28-78l3-2l3 2M42-79l10-2M42-76l10 2M-14-84v7M-6-86v8"
      stroke-width="1.4"
    />
  </Figure>
  <circle cx="212" cy="136" r="5" fill="#e2604f" stroke="none"/>
  <Lettering x={216} y={66} words="AH-CHOO" size={24} color="#b5372f"/>
  <path d="M60 238h56v28h-56z" fill="#7fb6cc"/>
  <path
    d="M78 238l-4-20l14 6l10-10l2 24zM30 280l8-10l12 4l-2 12zM128 282l4-12l14 2l2 12zM290 276l10-10l10 8l-6 10z"
    fill="#fff"
  />
}

pub view Hospital() {
  <Backdrop wall="#c6e0d6" floor="#e4e0d0"/>
  <Glow path="M0 168h480v12h-480z" color="#5c9c8c" opacity={0.7}/>
  <Sign x={96} y={44} width={132} words="EMERGENCY" color="#f5b5ac"/>
  <Sign x={386} y={44} width={150} words="NOW SERVING 12"/>
  <WallClock x={240} y={46} hour={5}/>
  for x in [40, 130, 220, 310] {
    <path
      d="M{x + 8} 166h64v52h-64zM{x} 218h80v12h-80zM{x + 10} 230v36M{x + 70} 230v36"
      fill="#e58f35"
    />
  }
  <Figure
    friend={:felix}
    x={96}
    y={274}
    face={:beaming}
    arms={:holding}
    legs={:sitting}
    size={1.1}
  />
  <path d="M124 166l22 8l24-12v34l-24 12l-22-8zM146 174v34" fill="#f09bb5"/>
  <Limb path="M256 218l90 4" color="#46536e" width={15}/>
  <Limb path="M320 220h44l4-18" color="#ffffff" width={21}/>
  <path d="M330 210l4 20M344 210l4 20M358 206l16 6" stroke-width="1.2"/>
  <Figure
    friend={:noor}
    x={250}
    y={274}
    face={:beaming}
    arms={:cradling}
    legs={:one_bent}
    size={1.1}
    faces_left={true}
  />
  <Sign x={322} y={128} width={56} words="№ 88"/>
  <path
    d="M430 274l10-96l-8-44M440 178l16-42M426 132l36 4M436 160h12"
    stroke="#7a7378"
    stroke-width="5"
  />
}

pub view Rent() {
  <Backdrop wall="#485a62" floor="#6d4c3b"/>
  <path d="M96 66h70v174h-70z" fill="#ffdf8e"/>
  <Peek friend={:gus} x={126} y={140} face={:shocked} size={0.8} tilt={20}/>
  <path d="M110 66l-58-8v196l58-14z" fill="#8a5a3a"/>
  <path d="M320 46h116v194h-116z" fill="#6f9a62"/>
  <circle cx="334" cy="158" r="5" fill="#f2c230"/>
  <Lettering x={378} y={74} words="THEO" color="#f6ead2"/>
  <g transform="rotate(-6 380 120)">
    <path d="M348 92h68v62h-68z" fill="#fff6e0"/>
    <Lettering x={382} y={114} words="FINAL" color="#b5372f"/>
    <Lettering x={382} y={130} words="NOTICE" color="#b5372f"/>
    <path d="M360 141h44" stroke-width="1"/>
  </g>
  <Glow path="M320 240h116l40 56h-200z"/>
  <path d="M240 0v26"/>
  <circle cx="240" cy="34" r="9" fill="#ffe9a3"/>
  <Glow path="M240 34l110 266h-220z" opacity={0.14}/>
  <Figure
    friend={:noor}
    x={206}
    y={272}
    face={:glad}
    arms={:offering}
    legs={:striding}
    size={1.05}
    tilt={26}
  />
  <g transform="translate(300 222) rotate(22)">
    <path d="M8-6h32v10h-32z" fill="#8fbf7a"/>
    <path d="M0 0h48v28h-48zM0 0l24 16l24-16" fill="#fff6e0"/>
  </g>
}
