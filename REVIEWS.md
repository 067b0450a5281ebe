# Reviews

Both bugs below have since been fixed, and the owner has answered the questions. README.md says what
holds today.

## 2027-01-08, at 4f93828

One bug, and three things for the owner to decide. All were seen in the built site, in headless Chromium.

### Bug: work is lost while another tab opens Grand Insomnia

**Input.** In a new browser, open `?hotel=seagull&night=1`, and put Kofi in 101. Open **Hotels**, and
Ctrl+click Grand Insomnia, so that it opens in a second tab. Carry straight on in the first tab: about
0.7 seconds after the click, mark 203 vacant and tick the first statement. Wait a few seconds.

**The right answer.** The mark and the tick stay. README.md says that marks, notes, ticks and solved
nights are kept and shared by tabs, and nothing was changed in the second tab.

**What it did.** Both showed, and then vanished once the second tab had loaded. There was no warning,
Undo was disabled, and a reload didn't bring them back. Kofi stayed.

- A note, and the stamp for a night that's solved in that time, were lost in the same way.
- It also happens if the second tab opens the hotel by its address, or is already open and goes there
  by its card.
- It happened in all 16 tries, with moves made from 0.3 to 1 second after the hotel was chosen. With the
  second tab's processor slowed four times, that tab took 11 seconds, and three moves in a row were lost.
- Nothing was lost after waiting 5 seconds, or in one try each with The Nightcap and The Corkscrew.
- Two tabs that typed notes at the same moment, faster than a person could, kept 32 of 48 (rule 14).

### For the owner to decide

1. **Should a tab that can't save warn again?** The limit that README.md gives for full storage is real,
   and was accepted "so long as it warns". Fill the storage, make a mark, wait 8 seconds, free the space,
   and make a mark in another tab. The first tab then saves nothing more. Once its warning is dismissed,
   later marks fail with no new one, and a reload loses them. Ticks are lost too, which README.md doesn't
   say.
2. **Is it all right that a rollback loses The Nightcap's work?** README.md names this gap. Mark a room
   there, open the version at 22db720 once, and return to this one: the mark is gone, and only the old
   version gave a notice. A tab that was *already open* on the old version doesn't do what README.md
   says. It left The Nightcap's work alone, warned that it couldn't save, and lost its own new marks.
3. **Should dealing give up as few vacancies as it can?** At The Seagull, night 1, mark 101 and 102
   vacant, and deal the street "4 left, 2 right". Kofi and Ada take both vacant rooms, and 103 stays
   blank. README.md's "vacant ones only if they need them" can be read as promising to take just one.

### What else was tried, and held

- **The proved rules, in the page.** A separate solver read only the picture and the words, on 132 nights
  across all seven hotels, including 1 and 999,999. Each had one answer. A drawn plan got the right street
  order and crosses, all 823 hints were sound, and following them solved every night.
- **3,150 random moves** by mouse, drag and key, with deals, hints and "Rub out everything". Undo, Redo
  and reloading gave back the same work, and marks and notes never changed each other.
- **Saving:** two tabs taking turns, a tab back from the back/forward cache, a damaged save that arrives
  in an open tab, full storage in one tab, and a save of 2,000 nights, where a move took 0.1 seconds.
- **The controls:** Back and shortcuts while a dialog is open, keys during a drag, double clicks, touch,
  odd addresses, and windows from 320 to 1280 pixels wide.

## 2027-01-08, second review, at c7105e3

One small bug, and three things for the owner to decide. All were seen in the built site, in headless
Chromium. The code hasn't changed since the review above, so its bug and its questions still stand.

### Bug: a guest can be carried into a night where they aren't staying

**Input.** In a new browser, open `?hotel=slippers&night=1`. Put June in 101, Gus in 102, Hana in 104,
Felix in 105 and Cleo in 106, which is the true plan. Go to The Seagull by its card under **Hotels**.
Hold the mouse down on Kofi in the street, without moving it, and go Back, as with the mouse's side
button. Still holding, move to 103 and let go. Choose **Sound the alarm**.

**The right answer.** The drop does nothing, since Kofi isn't one of this night's five guests, and the
alarm solves the night. That's what happens if the drag has already begun when you go Back. README.md
says that the alarm is offered just when there's a verdict to give.

**What it did.** Kofi went into 103, so six people slept in a hotel of "5 guests, 1 vacancy". The bar
said "Everyone has a room", and the alarm was offered, but pressing it did nothing and gave no reason.

- Dropped on 101, he replaced June, and after a reload that room was blank.
- A finger that rests on him while the page goes Back carries him over too.
- It takes an unusual slip, and it's easily mended: Undo or a reload removes him, and the porter points
  to him.

### For the owner to decide

1. **Should a second tap on "Ask the porter" give the answer away?** On a phone, "Show me" appears
   where that button was. At Grand Insomnia, night 1, 390 pixels wide and with the processor slowed four
   times, the hint takes over a second. A second tap, one second after the first, chose "Show me" in all
   three tries. Felix was written on two landings, and the hint was gone. Undo can't unsee that. At full
   speed, a quick double tap did no harm.
2. **Should a hint be usable without seeing its glow?** At The Seagull, night 1, put Ada in 101 and Kofi
   in 102, and ask the porter. He says "the 2 glowing spots can't be right", and nothing that a screen
   reader is given says which. In high contrast (forced colors), a hint's spot is only a little grayer,
   and "not" loses its stroke, so only its square tells it from "maybe".
3. **Is it all right that going back to a version from before notes drops every hotel's notes?**
   README.md says that a version from before The Nightcap "keeps the other hotels'" entries. Note "maybe
   vacant" on The Seagull's 203, open the version at 02f9677 once, and return to this one. The marks and
   ticks are there, but the note is gone, and neither version gave a notice.

### What else was tried, and held

- **Setting a puzzle always finished,** with the rules built as a native program: all 999,999 nights of
  The Two Slippers and of The Nightcap, and 72,000 spread over the other five hotels. The slowest took
  0.3 seconds. In every hotel but Grand Insomnia, each was also solved by "Show me" alone, with no panic.
- **Rule 8 in the browser.** 1,000 nights, in all seven hotels, had the same statements in the page as in
  that program. Opening them all in one tab left it using 5 MB of script memory.
- **Rule 11, with real saves.** Four earlier versions (23d2579, 8b7d915, 02f9677 and 22db720) were built,
  and played in six hotels each. This one opened the same puzzles, with all the work that they'd saved.
- **Dealing.** 1,260 deals, on sheets with right and wrong marks, matched a separate model in the splits
  offered, the preview and every spot.
- **The replay.** 84 drawn plans, wound through in steps, had the right commentary, queues on each
  landing, and starting and finishing places.
- **Ticks** after Back, Forward and a reload, with the back/forward cache on and off.
- **Touch and keys:** drags on a scrolled phone, a second finger, turning the phone during a drag, Caps
  Lock, shortcuts from a checkbox, and winding a replay by key.
- **Storage:** blocked altogether (it warns, and plays on), and saves such as `""`, `[]` and `null`.
  Killing the browser lost a mark made 20 seconds before, but it lost a value stored by hand too, so
  that's the browser's doing.
