// What's drawn at a spot besides its guest. In each, (0, 0) is the middle of the floor.
import ../rules/spots { Mark }

pub view Door(number: Int, mark: Mark?) {
  <rect x="-26" y="-72" width="52" height="72" rx="3" fill="#5c3527"/>
  match mark {
    some(:guest(_)) => <rect x="-22" y="-68" width="44" height="68" fill="#ffefb8"/>
    some(:nobody) => {
      <rect x="-22" y="-68" width="44" height="68" fill="#2b2547"/>
      <g transform="rotate(-7 0 -56)">
        <path d="M-14-44l14-13l14 13" fill="none" stroke="#fffaf0"/>
        <rect x="-27" y="-45" width="54" height="19" rx="3" fill="#fffaf0"/>
        <text y="-31.5" text-anchor="middle" font-size="11" font-weight="800" fill="#a8322a">
          "VACANT"
        </text>
      </g>
    }
    none => {
      <rect x="-22" y="-68" width="44" height="68" fill="#9a5c39"/>
      <path d="M-15-61h30v23h-30zM-15-28h30v21h-30z" fill="#874d2f"/>
      <circle cx="16" cy="-33" r="2.6" fill="#ffcf5c"/>
    }
  }
  <rect x="-18" y="-89" width="36" height="16" rx="8" fill="#2b2140"/>
  <text y="-76.5" text-anchor="middle" font-size="13" font-weight="700" fill="#ffcf5c">
    "{number}"
  </text>
}

// A place in a queue is an outline until someone is put there.
pub view Outline(label: Str, mark: Mark?) {
  match mark {
    some(:guest(_)) => <ellipse cy="-1" rx="17" ry="3" opacity="0.25"/>
    some(:nobody) => <path
      d="M-8-38l16 16M8-38l-16 16"
      stroke="currentColor"
      stroke-width="3"
      stroke-linecap="round"
    />
    none => {
      <path
        d="M-6-37a11 11 0 1 1 12 0q8 4 9 33h-30q1-29 9-33z"
        fill="var(--outline-fill)"
        stroke="currentColor"
        stroke-width="1.3"
        stroke-dasharray="3 3"
      />
      <text y="-13" text-anchor="middle" font-size="14" font-weight="700" fill="currentColor">
        {label}
      </text>
    }
  }
}
