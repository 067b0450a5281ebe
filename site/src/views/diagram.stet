// Two queues at the top of some stairs, and below them the one queue that they make.
import ../rules/guests { Guest }
import ../rules/wings { Side }
import ./figure { Portrait }
import ./fittings { Outline }

pub view MergeDiagram(below: [Guest?], first: Side, left_size: Int) {
  (left, right) = wings.unmerge(List.filled_by(below.size, place => place), first, left_size)

  <div class="diagram">
    <div class="upstairs">
      <ol class="left-queue" aria-label="From the left" style.flex-grow={left.size}>
        for place in left {
          <Member guest={below[place]} place={place} side={:left}/>
        }
      </ol>
      <span class="signpost">
        if first == :left { "◀ FIRST" } else { "FIRST ▶" }
      </span>
      <ol class="right-queue" aria-label="From the right" style.flex-grow={right.size}>
        for place in right {
          <Member guest={below[place]} place={place} side={:right}/>
        }
      </ol>
    </div>
    <p>"come down the stairs as"</p>
    <ol class="merged-queue" aria-label="Together">
      for place, guest in below key place {
        <Member guest={guest} place={place} side={if left.has(place) { :left } else { :right }}/>
      }
    </ol>
  </div>
}

view Member(guest: Guest?, place: Int, side: Side) {
  <li class="from-{side.name}">
    if guest is some(known) {
      <Portrait guest={known}/>
    } else {
      <svg viewBox="-22 -68 44 68" aria-hidden="true"><Outline label="?" mark={none}/></svg>
    }
    <b>"{place + 1}"</b>
    <span class="sr-only">{guest?.title else "Someone"}</span>
  </li>
}
