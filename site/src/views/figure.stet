// The guests, as they were when the bell rang. Each has a robe, a monogram and headwear of their
// own, so that nobody has to be told apart by color alone.
import ../rules/guests { Guest }

data Outfit { robe: Literal, skin: Literal }

table outfit(guest: Guest) -> Outfit {
  :ada   => Outfit { robe: "#f58fb0", skin: "#f6d2b5" }
  :basil => Outfit { robe: "#6fb1f2", skin: "#f1c19d" }
  :cleo  => Outfit { robe: "#ffd452", skin: "#8d5a3b" }
  :dev   => Outfit { robe: "#5fce95", skin: "#b97d51" }
  :edith => Outfit { robe: "#c3a2f5", skin: "#f8dcc8" }
  :felix => Outfit { robe: "#ff9a4d", skin: "#f6d2b5" }
  :gus   => Outfit { robe: "#f26d64", skin: "#eab48d" }
  :hana  => Outfit { robe: "#8be3e6", skin: "#f3d0a8" }
  :ivo   => Outfit { robe: "#b4bccb", skin: "#e2ad83" }
  :june  => Outfit { robe: "#c5e35f", skin: "#a56a43" }
  :kofi  => Outfit { robe: "#fbf4e6", skin: "#74472d" }
  :lulu  => Outfit { robe: "#e87be0", skin: "#d9a074" }
}

// A whole guest, as a picture by itself.
pub view Portrait(guest: Guest) {
  <svg class="portrait" viewBox="-22 -68 44 68" aria-hidden="true"><Figure guest={guest}/></svg>
}

pub view Face(guest: Guest) {
  <svg
    class="face"
    viewBox="-20 -69 40 40"
    aria-hidden="true"
    style.background-color={outfit(guest).robe}
  >
    <Figure guest={guest}/>
  </svg>
}

// The slippers stand on (0, 0).
pub view Figure(guest: Guest) {
  colors = outfit(guest)

  <g stroke="#241b33" stroke-width="1.1" stroke-linejoin="round" stroke-linecap="round">
    <path d="M-7-10v7h4v-7zM3-10v7h4v-7z" fill={colors.skin}/>
    <g fill={colors.robe}>
      <path d="M-1-1h-11q0-5 6-4q5 0 5 4zM1-1h11q0-5-6-4q-5 0-5 4z"/>
      <path d="M-9-36q-7 4-9 17l6 2zM9-36q7 4 9 17l-6 2z"/>
      <path d="M-9-36h18l5 28q-14 3-28 0z"/>
    </g>
    <path d="M-9-37l9 5l9-5l1 3l-10 5l-10-5z" fill="#fffaf0"/>
    <path d="M-12-16h24M7-16l-1 6M7-16l4 5" stroke="#fffaf0" stroke-width="2" fill="none"/>
    <text
      y="-18.5"
      text-anchor="middle"
      font-size="12"
      font-weight="800"
      fill="#241b33"
      stroke="none"
    >
      {guest.initial()}
    </text>
    <circle cy="-46" r="11" fill={colors.skin}/>
    <path d="M-2-39.5q2 1.2 4 0M-6.5-46.2h4M2.5-46.2h4" fill="none"/>
    <path d="M-4.3-45v.3M4.3-45v.3" stroke-width="2.4"/>
    <Headwear guest={guest}/>
  </g>
}

view Headwear(guest: Guest) {
  match guest {
    :ada => {
      <path d="M-11-46q-2-13 11-13t11 13q-3-6-11-6t-11 6z" fill="#a8532e"/>
      for (x, y) in [(-10, -55), (-4, -60), (4, -60), (10, -55)] key x {
        <circle cx={x} cy={y} r="3.6" fill="#8be3e6"/>
      }
    }
    :basil => {
      <path d="M-11-51q2-15 13-14q11 1 15 15l-6-4v3z" fill="#3f74c9"/>
      <rect x="-12" y="-54" width="24" height="4.5" rx="2" fill="#fffaf0"/>
      <circle cx="17" cy="-48" r="3" fill="#fffaf0"/>
    }
    :cleo => {
      <path d="M-11-47q-5-13 4-18q7-4 14 0q9 5 4 18q-4-4-11-6q-7 2-11 6z" fill="#fffaf0"/>
      <path d="M0-53q7-4 8-11M-8-61q4 1 8 7" fill="none"/>
    }
    :dev => {
      <path d="M-11-48l-3-7l4 0l-1-7l6 3l3-6l4 5l6-4l0 6l6 1l-3 9q-3-5-11-4t-11 4z" fill="#43354f"/>
      <circle cx="-4.6" cy="-45.5" r="3.8" fill="#fff" fill-opacity=".35"/>
      <circle cx="4.6" cy="-45.5" r="3.8" fill="#fff" fill-opacity=".35"/>
    }
    :edith => {
      <circle cy="-61" r="5" fill="#e4e2ec"/>
      <path d="M-11-44q-3-14 11-14t11 14q-3-7-11-9q-8 2-11 9z" fill="#e4e2ec"/>
    }
    :felix => {
      <path d="M-11-50q-1-9 7-9l2-5l3 4l4-3l1 5q6 1 5 8z" fill="#e0622a"/>
      <path d="M-11-55h22v3q-4 6-11 1q-7 5-11-1z" fill="#5847a8"/>
    }
    :gus => {
      <path d="M-9-53q-7 2-3 10l2-2zM9-53q7 2 3 10l-2-2z" fill="#fffaf0"/>
      <path d="M0-42.5q-5-2-10 3q6 3 10-1q4 4 10 1q-5-5-10-3z" fill="#fffaf0"/>
    }
    :hana => {
      <path d="M-9-38h-4q-3-21 13-21t13 21h-4v-12h-18z" fill="#43354f"/>
      <path d="M0-59l-8-5v8zM0-59l8-5v8z" fill="#f26d64"/>
    }
    :ivo => {
      <path d="M-8-54l-1-13h18l-1 13z" fill="#57506e"/>
      <path d="M-8-58h16v4h-16z" fill="#f26d64"/>
      <rect x="-14" y="-55" width="28" height="3.5" rx="1.7" fill="#57506e"/>
    }
    :june => {
      <path
        d="M-13-52q-3-13 13-13t13 13q-1 5-5 2q-3 2-5-1q-3 2-6 0q-2 3-5 1q-4 3-5-2z"
        fill="#f58fb0"
      />
      <path d="M-7-57h0M0-61h0M7-57h0M0-55h0" stroke="#fffaf0" stroke-width="3"/>
    }
    :kofi => {
      <path d="M-10-50q-1-11 10-11t10 11q-10-4-20 0z" fill="#43354f"/>
      <path d="M-13-48q0-15 13-15t13 15" fill="none" stroke="#ffd452" stroke-width="2.4"/>
      <rect x="-15.5" y="-51" width="6" height="11" rx="3" fill="#ffd452"/>
      <rect x="9.5" y="-51" width="6" height="11" rx="3" fill="#ffd452"/>
    }
    :lulu => {
      <circle cx="-11" cy="-57" r="5.5" fill="#ffe08a"/>
      <circle cx="11" cy="-57" r="5.5" fill="#ffe08a"/>
      <path d="M-11-47q0-11 11-11t11 11q-7-2-8-6q-5 5-14 6z" fill="#ffe08a"/>
      <circle cx="4.6" cy="-45" r="3.4" fill="#d6f5b8" stroke="#2f7d45"/>
    }
  }
}
