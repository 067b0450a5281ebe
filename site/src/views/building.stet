// The hotel, with its front cut away wherever the guests walk.
import ../rules/wings { Side }
import ../scene/layout { Area, Hall, floor_height }
import ../state/game

const bay_width = 60

pub view Building() {
  scene = game.scene

  <RoofSign roof={scene.storey(scene.top_floor())}/>
  for floor in 0..=scene.top_floor() { <Storey wall={scene.storey(floor)} floor={floor}/> }
  for at, hall in scene.halls key at { <Interior hall={hall}/> }
  for at, landing in game.clues.hotel.landings key at {
    head = scene.stairheads[at]
    <g transform="translate({head.center()} {head.bottom()})">
      <Stairhead first={landing.first}/>
      if at == game.clues.hotel.street() { <FrontDoor/> } else { <Spiral/> }
    </g>
  }
}

view RoofSign(roof: Area) {
  <g transform="translate({roof.center()} {roof.top - 12})">
    <path class="trim" d="M{roof.width / 2 - 34} 0v-30h-4v-7h30v7h-4v30z"/>
    if game.night.venue == :gables {
      for x in [-320, 320] {
        <path class="trim" d="M{x - 156} 1l156-70l156 70z"/>
        <path class="wall" d="M{x - 124} 0l124-56l124 56z"/>
        <circle class="window lit" cx={x} cy="-23" r="12"/>
      }
    }
    <path
      class="scaffold"
      d="M-140-14h280M-120 0v-14l30 14v-14M120 0v-14l-30 14v-14M-15 0v-14l30 14v-14"
    />
    <text class="neon" y="-22">{game.night.venue.title}</text>
  </g>
}

view Storey(wall: Area, floor: Int) {
  <rect class="wall" x={wall.left - 10} y={wall.top} width={wall.width + 20} height={wall.height}/>
  <rect
    class="trim"
    x={wall.left - 16}
    y={wall.top - 12}
    width={wall.width + 32}
    height="12"
    rx="2"
  />

  bays = wall.width / bay_width

  for bay in 0..bays {
    x = wall.center() + (2 * bay + 1 - bays) * bay_width / 2
    if game.scene.is_cut_away(Area { ..wall, left: x - 22, width: 44 }) { continue }
    if floor == 0 and x.abs() < 64 { continue }
    <g
      class="window"
      class.lit={floor > 0 and (bay * 3 + floor * 2) % 5 == 0}
      transform="translate({x} {wall.top + 16})"
    >
      <path d="M-14 50v-36a14 14 0 0 1 28 0v36z"/>
      <path d="M0 0v50M-14 22h28M-18 51h36"/>
    </g>
  }
}

view Interior(hall: Hall) {
  area = hall.area
  landing: Int? = if hall.source is :landing(at) { at } else { none }

  <g data-landing={landing} transform="translate({area.left} {area.top})">
    <rect class="wallpaper" width={area.width} height={area.height}/>
    <rect class="dado" y={area.height - 30} width={area.width} height="30"/>
    <rect class="carpet" y={area.height - 2} width={area.width} height="5"/>
    if landing is some(at) {
      <text class="plaque" x={area.width / 2} y="15">{game.clues.hotel.landing_name(at)}</text>
    }
  </g>
}

view Stairhead(first: Side) {
  <rect class="stairwell" x="-32" y="-92" width="64" height="95"/>
  <path class="arch" d="M-23 3v-33a23 23 0 0 1 46 0v33z"/>
  <g class="sign" data-first={first.name} transform="translate(0 -73)">
    <path d="M-29 0l12-12h44v24h-44z" transform="scale({if first == :left { 1 } else { -1 }} 1)"/>
    <text x={if first == :left { 3 } else { -3 }} y="4.5">
      "FIRST"
    </text>
  </g>
}

view Spiral() {
  <path class="handrail" d="M14 2C46 8 20 22 0 27C-38 36-38 60 0 70C24 76 31 82 29 98"/>
  <path class="pole" d="M0 0v{floor_height}"/>
  for step in 0..10 {
    reach = 27.0 * (F64(step) * 0.72 + 0.5).sin()
    <path class="tread" d="M0 {6 + step * 9}h{reach.to_fixed(1)}"/>
  }
}

view FrontDoor() {
  <g transform="translate(0 {floor_height})">
    <rect class="doorway" x="-27" y="-68" width="54" height="68"/>
    <path class="awning" d="M-32-86h64l9 18q-8 9-16 0q-8 9-17 0q-8 9-16 0q-8 9-17 0q-8 9-16 0z"/>
    <path fill="#fffaf0" d="M-19-86h13l-2 18q-8 9-17 0zM19-86h-13l2 18q8 9 17 0z"/>
  </g>
}
