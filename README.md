# Roll Call in Bathrobes

A logic puzzle in a web page. The fire drill is over, the guests are in the street, and nobody can
remember their room. From the night clerk's smudged list of who came out when, and a few things that
the guests recall, work out who slept where and which rooms were vacant.

    stet run --watch    # serves it at http://127.0.0.1:8080
    stet test           # needs Node 22.15 or later, and Chromium. --scripts adds those in test/
    stet prove
    stet release        # writes the site to site/dist

It's written in Stet, whose pages are experimental. It has only been tried in Chromium.

## Playing

- Choose a guest and then a door, or drag them there. Choose a door with nobody in hand to mark it
  vacant. By keyboard, use the arrows, a guest's initial, X and Delete.
- Each landing has a scratch queue. Choose a stairway to deal the queue below it back to its two sides.
  Someone unknown leaves a guess who could be them, which is anyone with no other place in that queue.
  Guests already in a corridor stay put if its queue can fit around them all, in order, in rooms that
  aren't marked vacant, and the rest take the nearest rooms that keep the order. If it can't fit, they
  all take the nearest rooms that aren't marked vacant. If a corridor has too few of those, its queue
  takes the nearest rooms, vacant or not. It needn't spare as many vacancies as it could. Anyone who
  can't be in the queue leaves, and doesn't stop the others from staying.
- **Ask the porter** for a hint. He points to a mistake, or to the statements that settle something next.
  A screen reader is told which spots and statements he means, both as the hint changes and at each of
  them. In forced colors they're framed, and the picture of the hotel keeps its own colors.
  Until the hint has appeared, a second press on that button does nothing, and nor does one that lands
  on the hint's own buttons.
- **Sound the alarm** to watch your plan come downstairs, and see which clues it fits. Once a guest is
  in the street, the name under them is their own. The notebook shows whom the list expected.
- **Rub out everything** asks first, and then clears the night's marks, notes and ticks, but not its
  stamp. One Undo brings them all back. Ticking isn't itself a step, so Undo and Redo leave other ticks
  alone.
- When the night changes, any press or drag that's under way ends, and letting go changes nothing. Nor
  does a press that's made while the new night is still being set.
- On a phone, a wide hotel scrolls sideways, with a cue at each side where more of it is hidden.

There are seven hotels, of 6 to 14 rooms. The round goes The Two Slippers, The Nightcap, The Seagull,
Hotel Marmalade, Twin Gables, The Corkscrew and Grand Insomnia. The cards under **Hotels** and the "On
to" links follow that order, and a first visit opens The Two Slippers. The Nightcap has the first
landing and nothing else that's new: 7 rooms, with one vacancy and one smudge.

Each hotel sets a puzzle from the night's number, 1 to 999,999, which is in the address, so a link
shares it. Its signs are posted afresh each night, and at least one statement is about each landing. The
largest takes about a second to set. Your marks, notes, ticks and solved nights are kept in the browser,
and shared by its tabs. The undo history lasts until you leave the puzzle, or another tab changes it.

Opening a puzzle never undoes another tab's work, however long it takes. The night that was opened last
is kept apart from the work, as `roll-call.latest`. Until that has been written, an older save's is used.
A tab that has been busy with a puzzle or a hint needs a moment to hear what the others have saved. A
move in that moment shows at once, and is saved when it's over, or as the tab is left.

One limit: if two tabs make changes at the same instant, faster than a person could switch, one of them
may be lost with no warning.

A night is *begun* if it's unsolved, and has a mark, a note or a tick. A hotel's card opens the begun
night where one of those was changed last, or else its first unsolved night. Where an older save can't
tell which was last, it takes the lowest number. The open hotel's card keeps the open night, if that's
unsolved. Each card names its night, and says if it's begun. The "On to" link chooses in the same way,
and so does an address that has a known hotel but no valid night.

If an entry in a save can't be read, just that entry is lost, which is one night's marks, notes, ticks
or stamp. Text that isn't a JSON object starts the player afresh. Either way the page says so once,
keeps the old text as `roll-call.unread` if there's room, and saves what it could read. A tab that's
already open leaves the save as it is until it has something to add, since a later version may have
written it.

While any of a tab's work is unsaved, a line under the bar says so, and can't be dismissed. It has a row
of its own. If a phone's page is scrolled away from that row, the line waits at the edge of the screen,
and the page scrolls past it.

A tab whose storage was full saves everything at its next change, once there's room, unless another tab
saves first. Then it may go on failing to save, and saying so. A reload loses its unsaved marks, notes,
ticks and stamps.

Going back to an older version may lose what that version doesn't know, such as notes or The Nightcap's
work, and perhaps with no notice. A tab that still runs one may fail to save.

## Notes

A note is "maybe" or "not", on one spot, about one guest or about nobody. It isn't a mark, and houses
nobody. The **Notes** button, or N, turns noting on and off, and it's off whenever a night opens. While
it's on:

- Pressing a blank spot steps the note on the guest in hand from none to "maybe", to "not", and back.
  They stay in hand. With nobody in hand, it steps the note on nobody.
- Typing an initial or X steps that note, and Delete clears the notes that the spot shows. Those leave
  the hand as it is, and so does undoing or redoing a note.
- Dropping a dragged guest steps their note, and lets go of them.
- Pressing a guest picks them up, or puts them back if that's where they were just picked up.
- A smudge takes notes on unlisted guests only. "Rub out", dealing and "Show me" still work on marks.

**Marks hide notes.** A mark hides all its spot's notes, and a guest's mark hides the notes on them in
the rest of that row, which is all the rooms, or one queue. Hidden notes are kept, and show again when
the mark goes. A note that would be hidden can't be written or stepped, and the bar says why.

**Reading them.** A "maybe" is an initial in a light circle, a "not" is one struck through in a dark
square, and a dash stands for nobody. Those on the guest in hand are gold. If a spot's notes don't all
fit, it has a button such as "+7", which lists them all and changes nothing. The note that a press would
step is always among those drawn. A replay shows none.

**The porter checks a "not",** which is wrong if it denies what's truly at its spot. He ignores a
"maybe", and hidden notes. Unless the rooms are already right, he points to wrong marks first, then to
wrong notes, and otherwise gives the hint that he'd give with no notes. "Rub out" removes just the wrong
notes, and a spot stops glowing once its wrong note is gone or hidden. He drops the subject once every
guest has a room, so that a note never stands in the way of the alarm.

Each change to a note is one step in the same Undo history as the marks.

## The rules

1. Guests leave a corridor nearest room first, and a vacant room leaves no gap.
2. Where two queues meet they take turns, and the posted side goes first. When one runs out, the
   other continues.
3. Merging never changes the order within a queue.
4. Every guest appears outside exactly once.
5. The clues distinguish the placement of the vacancies from every other.
6. A statement means what its words say, and the chatter after it is never a clue.
7. What a hint names is enough to settle its spots. It's withdrawn if a mark that was there when it
   was given is changed or rubbed out, unless it's pointing out mistakes. Changing a note doesn't
   withdraw it.
8. A night's puzzle never changes, since links and saved marks refer to it. That holds even if its
   hotel's place in the round does.
9. On a sheet with no wrong marks, dealing a queue by its true split never moves or rubs out a mark.
10. An unreadable entry for one night never costs another night's marks, notes, ticks or stamp, and
    an unreadable entry of notes costs only that night's notes.
11. A save from an earlier version opens with all that it holds.
12. Writing, moving, dealing or rubbing out a mark, and "Show me", never change or lose a note.
13. Notes never change a mark, a deal or a verdict, and the porter never calls a true note wrong.
14. Two tabs' changes to different notes both survive.
15. Work that a tab has shown is either kept or said to be unsaved, whatever another tab opens.
16. The porter changes nothing until you've been shown his hint and have asked him to.
17. Only a night's own guests are ever in its marks and notes.

Rule 5 means that exactly one plan fits the clues. The list alone can never do that, since
any placement of the vacancies can give any order outside. That's why the guests also make statements.

## What's proved

These hold for hotels of any shape that have stairs. The files that are named have the claims.

- **The drill** keeps rules 1 to 4, on every landing and in the street. The replay, the statements and
  the verdict all use that drill (`queues.stet`, `wings.stet`, `hotel.stet`).
- **A puzzle** has exactly one answer. That's checked each time one is set, and the check is proved to
  miss no other answer (`puzzle.stet`, `search.stet`).
- **The verdict** is given just when each of the night's guests has one room, and nobody else has any.
  It's "solved" for the true plan and no other. It crosses exactly the lines and statements that your
  plan contradicts, so "Not quite" always has a cross, and "solved" has none (`verdict.stet`).
- **The porter** has nothing to add only when the rooms are right (`hints.stet`). Otherwise:
  - If any marks are wrong, he points to just those, and "Rub out" clears just those.
  - If not, he points to just the spots that show a wrong "not", and "Rub out" takes no other note.
  - If there are none, he names at most two statements, whatever your notes say. With the list and
    your marks, they settle the spots that he points to. That he always finds such a step is only tested.
  - "Show me" fills in those spots, writes no wrong mark and loses no right one.
- **Your marks** never have a guest in two rooms, or twice in one queue. Writing, rubbing out or swapping
  marks changes no other spot, except that a guest leaves their old room, or their old place in that
  queue. Your plan has just the guests that you've penciled in rooms (`sheet.stet`).
- **A spot** refuses a guest who isn't staying that night, and indoors it takes any other mark
  (`spots.stet`). That the page always asks it is only tested.
- **A note** shows just when no mark hides it. Stepping it goes from none to "maybe", to "not" and back,
  and changes no other. A hidden note can't be stepped, and clearing its spot keeps it (`notes.stet`).
- **Dealing** splits a queue into two that merge back into it, and offers just the splits that there's
  room for. If the queue can fit in order around a corridor's guests without moving them, a way is found
  (`wings.stet`, `unshuffle.stet`). The rest of dealing is only tested: reading the queue from your
  marks, counting each side's places, deciding who could be in the queue, skipping vacant rooms, taking
  the nearest ones and penciling them in.
- **Combining two tabs' work** makes one tab's change and keeps the other's marks and notes, except that
  a guest who's moved leaves their old spot (`sheet.stet`, `notes.stet`). That the work then gets saved
  is only tested.
- **The begun night that a hotel reopens** is the last in the save's order of changes, or the lowest if
  none is in that order (`register.stet`). Keeping that order, and telling whether a night is begun, are
  only tested.
- **"Rub out everything"** happens only after a yes in a dialog (`app.stet`). That rests on Stet's
  experimental model of a page. What it clears, and what Undo brings back, are only tested.

The proofs share these gaps:

- Nothing proves that the code never panics, or that setting a puzzle ever finishes.
- They rely on the code that says whether a statement is true (`Statement.holds`), and who was at a spot
  (`Spot.truth`). Both are only tested.
- It's only tested that a smudge refuses a guest who's already on the clerk's list.
- Apart from the last two in the list, they're about the rules and not the page. It's only tested that
  the page gives the rules the right values, shows their answers and saves your work.

## What's only tested

- **Rule 6,** along with the rooms' numbers, floors and corridors. `reader.tests` works out every
  true sentence from hand-written floor plans, and is compared with the code on 200 plans in each hotel.
- **Rule 7,** after the hint has been given: that it goes when a mark does. Also that it names no
  statement to spare, and when a spot with a wrong note stops glowing.
- **Rule 8,** for ten nights in each hotel, which `published.txt` records, and by digest for about 5,800
  in all, of which 14 are in the largest. A change to rarer nights could still pass. If those tests
  fail, mend the setter and not the record. The browser is checked on one night in each hotel. A
  hotel's nights come from its `stream` in `venues.stet`, so that must never change or be reused.
- **Rule 9,** on drawn sheets in every hotel. On sheets with wrong marks too, and under every split,
  each dealt corridor is compared with a search of all its rooms.
- **Rule 10,** with hand-written bad entries and drawn ones, in each part of a save.
- **Rule 11,** on a hand-written save in each earlier layout.
- **Rules 12 to 14,** in the page. The functions that mark, deal and judge are never given the notes,
  and those that change notes can only read the marks. That the page keeps the two apart as it undoes,
  saves and follows other tabs is tested with each kind of move, and with a tab that missed a save.
- **Rule 15.** Scripts work in one tab while another is really busy opening Grand Insomnia or finding a
  hint. Drawn sessions fill and free the storage. The moment that a tab waits to catch up is judged by
  time, which has been tried with the processor slowed up to twelve times. The warning is checked to be
  in sight and clear of the controls, at each end of the page, in four windows.
- **Rule 16,** with taps, a held click and keys that are all made while the porter is thinking.
- **Rule 17,** after each event of the page's tests, which include holding a mouse or a finger down while
  the night changes.
- That what a screen reader is given of a hint is just what glows, for each kind of hint. No real screen
  reader has been tried. What shows in light and dark forced colors is checked by its pixels.
- That a puzzle is found for a night, and can be solved using at most two statements at a time, so
  that the porter finds a hint. Small puzzles are also checked by trying every guest in every room.
  The Nightcap gets both checks on nights drawn from its whole range.
- That each landing has a statement about it, that The Nightcap's signs vary, and the round's order.
  Also that the cards under **Hotels** all show at 1280 by 800, and need no sideways scrolling at 390.
- That the alarm is offered just when there's a verdict to give, and that only a smudge in the street
  is written on. These are tested after each event of the page's tests (`game.stet`).
- The order of a spot's notes, the replay's movements, saving, and all that the page draws and does.

## The code

| In site/src | What it has |
|-|-|
| rules/ | The drill, the clues, the solver, the setter, marks and notes, with nearly all the proved claims |
| scene/ | Where things go in the picture, and where each guest is at each moment of a replay |
| state/ | The page's vars, and what changes them |
| views/ | The HTML and SVG, each file with its own styles |

The scripts in test/ drive the built site in Chromium, since a page test can't make a tab busy or force
its colors.

The page uses Stet's look, dialog, toasts, tooltips, shortcuts, icons, undo, and the drag helper from
extra/sortable. It leaves these parts:

- **Sortable's lists,** which close up their gaps and move a row. Here the gaps are the puzzle, and a
  guest is copied from one queue to the next.
- **Zoomable,** which takes drags, double clicks and the arrow keys, all of which the board needs. On
  a phone, a wide hotel scrolls sideways. It scrolls to a hint by itself, but not during a drag or a
  replay.
- **Toasts for a hint or a verdict,** which should stay for as long as it's being thought about.
- **Toasts and notices for unsaved work,** which can be dismissed, and lie over the controls.
- **Tooltips for the notes that don't fit,** which need a pointer to rest on the spot or the keyboard's
  focus, where a finger's press would change a note. A dialog lists them.
