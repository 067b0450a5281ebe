// The town around the hotel. It runs past the edges of the picture, to fill any window.
import ../scene/layout { Area, pavement_y, road_y }

const reach = 2400

pub view Scenery(frame: Area, is_alarmed: Bool) {
  // Multiplying by primes scatters the stars and the rooftops without any random numbers.
  for star in 0..160 {
    <circle
      cx={frame.center() - 900 + star * 733 % 1800}
      cy={-130 - star * star * 37 % 719}
      r={0.7 + F64(star % 3) * 0.4}
      fill="#fff6ea"
      opacity={0.3 + F64(star % 4) * 0.15}
    />
  }
  <path d="M{frame.left + 50} {frame.top + 8}a22 22 0 1 0 20 32a19 19 0 0 1-20-32z" fill="#ffeeb8"/>
  for house in -16..16 {
    height = 90 + (house + 16) * 67 % 130
    <rect
      x={house * 90}
      y={-height}
      width="91"
      height={height}
      fill={if house % 2 == 0 { "#1e1c47" } else { "#232150" }}
    />
    <rect
      x={house * 90 + 18 + height % 40}
      y={24 - height}
      width="9"
      height="13"
      fill="#e9b45f"
      opacity="0.4"
    />
  }

  curb = pavement_y + 28

  <rect x={-reach} width={2 * reach} height={curb} fill="#3d3a66"/>
  <rect x={-reach} y={curb} width={2 * reach} height={reach} fill="#201e3d"/>
  <rect x={-reach} y={curb} width={2 * reach} height="5" fill="#575385"/>
  <g transform="translate({frame.right() - 160} {road_y + 6})">
    <FireEngine is_alarmed={is_alarmed}/>
  </g>
}

view FireEngine(is_alarmed: Bool) {
  <circle class.flashing={is_alarmed} cx="30" cy="-62" r="15" fill="#6fb1f2" opacity="0.2"/>
  <rect x="25" y="-66" width="10" height="10" rx="4" fill="#9fd0ff"/>
  <path
    d="M0-10v-24l12-22h36v10h96v36z"
    fill="#c23b33"
    stroke="#c23b33"
    stroke-width="4"
    stroke-linejoin="round"
  />
  <path d="M7-35l9-16h24v16z" fill="#27305e"/>
  <path d="M-2-23h148" stroke="#fffaf0" stroke-width="3"/>
  <path
    d="M54-61h90M54-53h90M62-61v8M77-61v8M92-61v8M107-61v8M122-61v8M137-61v8"
    stroke="#b4bccb"
    stroke-width="2"
  />
  <path d="M58-42h22v13h-22zM86-42h22v13h-22zM114-42h22v13h-22z" fill="#922a27"/>
  for x in [28, 116] {
    <circle cx={x} cy="-7" r="8" fill="#b4bccb" stroke="#100e24" stroke-width="7"/>
  }
}
