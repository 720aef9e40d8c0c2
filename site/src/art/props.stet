// Scenery that several flashbacks share. A scene is 480 by 300, and its floor begins at 240.

pub view Backdrop(wall: Literal, floor: Literal) {
  <rect width="480" height="300" fill={wall} stroke="none"/>
  <path d="M-5 240h490v65h-490z" fill={floor}/>
}

// A wash of light or shade, with no outline.
pub view Glow(path: Str, color: Literal = "#ffe9a3", opacity: F64 = 0.35) {
  <path d={path} fill={color} opacity={opacity} stroke="none"/>
}

pub view Lettering(x: Int, y: Int, words: Str, size: Int = 14, color: Literal = "#33231f") {
  <text class="lettering" x={x} y={y} font-size={size} fill={color}>{words}</text>
}

pub view Sign(x: Int, y: Int, width: Int, words: Str, color: Literal = "#fff6e0") {
  <rect x={x - width / 2} y={y - 13} width={width} height="26" rx="3" fill={color}/>
  <Lettering x={x} y={y + 5} words={words}/>
}

pub view Casement(x: Int, y: Int, is_night: Bool = true) {
  <g transform="translate({x} {y})">
    <rect width="76" height="86" fill={if is_night { "#27335c" } else { "#bfe3ee" }}/>
    if is_night {
      <path d="M58 11a12 12 0 1 0 9 19a11 11 0 0 1-9-19z" fill="#ffe9a3" stroke="none"/>
      <path d="M14 16h.1M26 30h.1M16 62h.1M58 66h.1" stroke="#ffe9a3" stroke-width="3"/>
    } else {
      <circle cx="57" cy="22" r="11" fill="#ffd257" stroke="none"/>
    }
    <Frame/>
  </g>
}

view Frame() {
  <path d="M0 0h76v86h-76zM38 0v86M0 43h76" stroke="#f6ead2" stroke-width="4"/>
  <path d="M-2-2h80v90h-80zM-7 88h90"/>
}

pub view WallClock(x: Int, y: Int, hour: Int) {
  <g transform="translate({x} {y})">
    <circle r="20" fill="#fff6e0"/>
    <path d="M0 0v-15M17 0h-2M-17 0h2M0 17v-2"/>
    <path d="M0 0v-10" stroke-width="3" transform="rotate({hour * 30})"/>
  </g>
}

pub view Desk(x: Int, y: Int, width: Int) {
  <g transform="translate({x} {y})">
    <path
      d="M8 10h{width - 16}v{272 - y}h-10v{y - 250}h{36 - width}v{250 - y}h-10z"
      fill="#8a5a3a"
    />
    <rect width={width} height="11" rx="2" fill="#b98453"/>
  </g>
}

// Rain, snow, stars or confetti. The two primes spread it about without any pattern showing.
pub view Scatter(mark: Str, color: Literal, count: Int, width: F64 = 2.0, height: Int = 300) {
  marks = List.filled_by(
    count,
    n => "M{(n * n * 31 + n * 197) % 479} {(n * n * 17 + n * 89) % height}{mark}",
  )

  <path d={marks.join("")} stroke={color} stroke-width={width} opacity="0.8"/>
}
