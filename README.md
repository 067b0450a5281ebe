# Roll Call in Bathrobes

This is a logic puzzle in a web page. The fire drill is over, the guests are in the street, and nobody
can remember their room. You have the night clerk's smudged list of who came out when, and a few
statements from the guests. From those, you work out who slept where and which rooms were vacant.

The drill follows four rules:

1. Guests leave a corridor nearest room first, and a vacant room leaves no gap.
2. Where two queues meet they take turns, and the posted side goes first. When one runs out, the
   other continues.
3. Merging never changes the order within a queue.
4. Every guest appears outside exactly once.

## Running it

    stet run --watch    # serves it at http://127.0.0.1:8080
    stet test           # needs Node 22.15 or later, and Chromium. --scripts adds those in test/
    stet prove
    stet release        # writes the site to site/dist

It's written in Stet, whose pages are experimental. It has only been tried in Chromium.

## Your first night

Open http://127.0.0.1:8080/?hotel=slippers&night=1, which is The Two Slippers, night 1. It has five
guests and one vacancy, and its sign says that the right goes first.

    101  102  103   stairs   104  105  106

The list reads Hana, Gus, Felix, June and a smudge. Only Cleo is unlisted, so she came out last. Gus
says that a room next door to his was vacant, and June says that Gus was right next door.

1. Each corridor had at least two guests, and they took turns. So Hana and Felix came from the right,
   and Gus and June from the left.
2. Rooms across the stairs aren't next door, so the vacancy is on Gus's side. That leaves no room there
   for Cleo, so the right is full: Hana had 104, Felix 105 and Cleo 106.
3. Gus slept between June and the vacancy, so he had 102. He came out before June, so she was farther
   from the stairs, in 101, and 103 was vacant.

Choose each guest in the street and then their door, or drag them there. Cleo is in the road, under
"Smudged off the list". You can leave 103 blank, or choose it with nobody in hand to mark it vacant.
Now choose **Sound the alarm**, and watch your plan come downstairs. The clerk says "All present and
correct!", and stamps the notebook "All accounted for".

Larger hotels have landings, each with a scratch queue. Choosing a stairway *deals* the queue below it
back to its two sides. **Ask the porter** gives a hint, and **Notes** lets you write "maybe" and "not".
By keyboard, use the arrows, a guest's initial, X and Delete. **How to play** explains the rest.

## What's proved

A *spot* is a room or a place in a queue, and a *mark* is what you've penciled there. These hold for
hotels of any shape that have stairs, and the files that are named have the claims.

- **The drill** keeps rules 1 to 4 on every landing and in the street (`queues.stet`, `wings.stet`,
  `hotel.stet`).
- **A puzzle** has exactly one answer. That's checked each time one is set, and the check is proved to
  miss no other answer (`puzzle.stet`, `search.stet`).
- **The verdict** is given just when each of the night's guests has one room, and nobody else has any.
  It's "solved" for the true plan and no other, and crosses exactly the clues that your plan contradicts
  (`verdict.stet`).
- **The porter** has nothing to add only when the rooms are right. Otherwise he points to just the wrong
  marks, or else to just the spots that show a wrong "not", and "Rub out" takes no others. If there are
  none, he names at most two statements, whatever your notes say. With the list and your marks, they
  settle the spots that he points to. "Show me" fills those in, writes no wrong mark and loses no right
  one (`hints.stet`).
- **Your marks** never have a guest in two rooms, or twice in one queue. Changing one changes no other
  spot, except that a guest leaves their old one. Your plan has just the guests that you've penciled in
  rooms (`sheet.stet`).
- **A spot** refuses a guest who isn't staying, and indoors it takes any other mark (`spots.stet`).
- **A note** shows just when no mark hides it. It steps from none to "maybe", to "not" and back, and
  changes no other. A hidden one can't be stepped, and clearing its spot keeps it (`notes.stet`).
- **Dealing** splits a queue into two that merge back into it, and offers just the splits that there's
  room for. If a side's queue can fit in order around a corridor's guests without moving them, a way is
  found (`wings.stet`, `dealing.stet`). The rest of dealing is only tested.
- **Combining two tabs' work** makes one's change and keeps the other's marks and notes, except that a
  guest who's moved leaves their old spot (`sheet.stet`, `notes.stet`).
- **The begun night that a hotel reopens** is the last in the save's order of changes, or the lowest if
  none is in it (`reopening.stet`). Keeping that order, and telling what's begun, are only tested.
- **"Rub out everything"** happens only after a yes in a dialog (`app.stet`). That rests on Stet's
  experimental model of a page.

Nothing proves that the code never panics, or that setting a puzzle ever finishes. The proofs rely on
the code that says whether a statement is true (`Statement.holds`) and who was at a spot (`Spot.truth`),
which is only tested.

## What's only tested

Everything else is only tested, including rules 6 to 17 below, apart from what's named above. So is
whether the page gives the proved code the right values, shows its answers and saves your work, and
whether a smudge refuses a listed guest.

- **A puzzle is found for each night that's tried,** and the porter always has a next step, with no
  statement to spare. Small puzzles are also solved by trying every guest in every room.
- **Statements are read independently** from hand-written floor plans (`reader.tests`), and compared with
  the code on 200 plans in each hotel.
- **Puzzles are compared with those that were published.** `published.txt` has ten nights in each hotel,
  and digests cover about 5,800, of which 14 are in the largest. A change to rarer nights could still
  pass. The browser is checked on one night in each hotel.
- **Dealing is compared with a search** of each corridor's rooms, on drawn sheets under every split.
- **Saving is tried** with each earlier layout, drawn damage, full storage, and tabs that are busy or
  have missed a save.
- **The page is tried** by mouse, finger and key, in several windows and in forced colors. What a screen
  reader is given is tested, but no real one has been tried.

## The finer rules

The rules that must always hold are numbered on from the drill's four, and listed by subject.

### Hotels and nights

There are seven hotels, of 6 to 14 rooms. The round goes The Two Slippers, The Nightcap, The Seagull,
Hotel Marmalade, Twin Gables, The Corkscrew and Grand Insomnia. The cards under **Hotels** and the "On
to" links follow that order, and a first visit opens The Two Slippers.

Each hotel sets a puzzle from the night's number, 1 to 999,999, which is in the address, so a link
shares it. Its signs are posted afresh each night, and at least one statement is about each landing. The
largest takes about a second to set.

- **Rule 5.** Exactly one plan fits the clues, so they distinguish its vacancies from every other
  placement. The list alone never can, which is why the guests make statements.
- **Rule 6.** A statement means what its words say, and the chatter after it is never a clue.
- **Rule 8.** A night's puzzle never changes, even if its hotel's place in the round does, since links
  and saved marks refer to it.
- **Rule 17.** Only a night's own guests are ever in its marks and notes. When the night changes, any
  press or drag ends without changing anything. A press is also dropped if it's made while the new
  night is still being set.

A night is *begun* if it's unsolved, and has a mark, a note or a tick. A hotel reopens at the begun night
that was changed last, or the lowest if an older save can't tell, or else at its first unsolved night.
That goes for its card, its "On to" link and an address with no valid night, except that the open
hotel's card keeps the open night while that's unsolved. Each card names its night, and says if it's
begun.

In a replay, a guest who reaches the street stands over their own name, and the notebook shows whom the
list expected. On a phone, a wide hotel scrolls sideways, with a cue where more is hidden. It scrolls to
a hint by itself, but not during a drag or a replay.

### Dealing

Each side is dealt its *share* of the queue. A blank place is someone unknown, who could be anyone with
no other place in that queue. If you've penciled such a guest where they land, your guess stays.

Guests already in a corridor stay put if its share can fit around them all, in order, in rooms that
aren't marked vacant. The rest take the nearest rooms that keep the order, and anyone who can't be in
the share leaves. If it can't fit, they all take the nearest rooms that aren't marked vacant. If there
are too few of those, they take the nearest rooms, vacant or not, and needn't spare as many vacancies as
they could.

- **Rule 9.** On a sheet with no wrong marks, dealing a queue by its true split never moves or rubs out
  a mark.

### Notes

A note is "maybe" or "not", on one spot, about one guest or about nobody. The **Notes** button, or N,
turns noting on and off, and it's off whenever a night opens. While it's on:

- Pressing a blank spot steps the note on the guest in hand, who stays in hand, or else the note on
  nobody. Dropping a dragged guest steps their note, and lets go of them.
- Typing an initial or X steps that note, and Delete clears the notes that the spot shows. Those leave
  the hand as it is, and so does undoing or redoing a note.
- Pressing a guest picks them up, or puts them back if that's where they were just picked up.
- A smudge takes notes on unlisted guests only. "Rub out", dealing and "Show me" still work on marks.

A mark hides its spot's notes, and those on its guest in the other rooms or the rest of that queue,
until it goes. A note that would be hidden can't be written or stepped, and the bar says why. Notes on
the guest in hand are gold. If a spot's notes don't all fit, a button such as "+7" lists them, and the
one that a press would step is always drawn. A replay shows none.

- **Rule 12.** Writing, moving, dealing or rubbing out a mark, and "Show me", never change or lose a
  note.
- **Rule 13.** Notes never change a mark, a deal or a verdict, and the porter never calls a true note
  wrong.

### The porter

The porter ignores a "maybe" and a hidden note. A "not" is wrong if it denies what's truly at its spot,
and he points to it until it's gone or hidden, or every guest has a room. A screen reader is told which
spots and statements a hint means, as it changes and at each of them. In forced colors they're framed,
and the hotel keeps its own colors.

- **Rule 7.** What a hint names is enough to settle its spots. It's withdrawn if a mark that was there
  when it was given is changed or rubbed out, unless it's pointing out mistakes. Changing a note doesn't
  withdraw it.
- **Rule 16.** The porter changes nothing until you've been shown his hint and have asked him to. Until
  it has appeared, a press does nothing if it lands on its buttons, or where "Ask the porter" was.

### Undo

Each change to the marks or the notes is one step. **Rub out everything** clears the night's marks, notes
and ticks, but not its stamp, and one Undo brings them all back. Ticking off a statement isn't itself a
step, so Undo and Redo leave other ticks alone. The history lasts until you leave the night, or another
tab changes its marks or notes.

## Saving

Your *work* is your marks, notes, ticks and stamps. It's kept in the browser as `roll-call`, and shared
by its tabs. The night that was opened last is kept apart, as `roll-call.latest`, so that opening a
puzzle never undoes another tab's work. Until that has been written, an older save's is used.

- **Rule 10.** An unreadable entry costs only itself, which is one night's marks, notes, ticks or stamp.
- **Rule 11.** A save from an earlier version opens with all that it holds.
- **Rule 14.** Two tabs' changes to different notes both survive.
- **Rule 15.** Work that a tab has shown is either kept or said to be unsaved, whatever another tab
  opens. A line under the bar says so for as long as any is unsaved, and can't be dismissed.

A tab that has been busy with a puzzle or a hint needs a moment to hear what the others have saved. A
move in that moment shows at once, and is saved when it's over, or as the tab is left.

Text that isn't a JSON object starts the player afresh. With that or an unreadable entry, the page says
so once, keeps the old text as `roll-call.unread` if there's room, and saves what it could read. A tab
that's already open leaves such a save alone until it has something to add, since a later version may
have written it.

Saving has these limits:

- If two tabs make changes at the same instant, faster than a person could switch, one of them may be
  lost with no warning.
- The moment that a busy tab waits is judged by time. That has been tried with the processor slowed up
  to twelve times.
- A tab whose storage was full saves everything at its next change, once there's room, unless another
  tab saves first. Then it may go on failing to save, and saying so. A reload loses its unsaved work.
- The unsaved line has a row of its own. If a phone's page is scrolled away from that row, the line waits
  at the edge of the screen, and the page scrolls past it.
- Going back to an older version may lose what that version doesn't know, such as notes or The
  Nightcap's work, and perhaps with no notice. A tab that still runs one may fail to save.

## The code

| In site/src | What it has |
|-|-|
| rules/ | The drill, the clues, the solver, the setter, marks and notes, with nearly all the proved claims |
| scene/ | Where things go in the picture, and where each guest is at each moment of a replay |
| state/ | The state that the views share, what changes it, and how it's saved |
| views/ | The HTML and SVG |

Many views have a style sheet beside them, but the styles for the bar, the masthead, the dialogs' frames
and the page's layout are in site/style.css.

In state/, `register` is a save's layout, `rescue` reads a damaged one, and `stored` keeps it in the
browser. `saving` makes changes to it, and `reopening` chooses a night from it.

A module's tests are beside it. `playing.tests` has the steps that the page tests share, and says why
some have a longer time limit. The scripts in test/ drive the built site in Chromium, since a page test
can't make a tab busy or force its colors.

The spec functions, `reader.tests`, `dealt_slowly` and `count_answers` repeat the code on purpose, so
keep them apart from what they check. If a test of the published puzzles fails, mend the setter and not
the record. A hotel's nights come from its `stream` in `venues.stet`, so never change or reuse one.

The page uses Stet's look, dialog, toasts, tooltips, shortcuts, icons, undo, and the drag helper from
extra/sortable. It leaves these parts:

- **Sortable's lists** close up their gaps and move a row. Here the gaps are the puzzle, and a guest is
  copied from one queue to the next.
- **Zoomable** takes drags, double clicks and the arrow keys, all of which the board needs.
- **Toasts and notices** can be dismissed, and lie over the controls. That doesn't suit unsaved work, or
  a hint or a verdict, which should stay while it's being thought about.
- **Tooltips** need a resting pointer or the keyboard's focus, and a finger's press would change a note.
  So a dialog lists the notes that don't fit.
