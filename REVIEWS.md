# Reviews

## 2027-01-08, at 4f93828

One bug, and three things for the owner to decide. All were seen in the built site, in headless Chromium.

### Bug: work is lost while another tab opens Grand Insomnia

**Input.** In a new browser, open `?hotel=seagull&night=1`, and put Kofi in 101. Open **Hotels**, and
Ctrl+click Grand Insomnia, so that it opens in a second tab. Carry straight on in the first tab: about
0.7 seconds after the click, mark 203 vacant and tick the first statement. Wait a few seconds.

**The right answer.** The mark and the tick stay. README.md says that marks, notes, ticks and solved
nights are kept and shared by tabs, and nothing was changed in the second tab.

**What it did.** Both showed, and then vanished once the second tab had loaded. There was no warning,
Undo was disabled, and a reload didn't bring them back. Kofi stayed.

- A note, and the stamp for a night that's solved in that time, were lost in the same way.
- It also happens if the second tab opens the hotel by its address, or is already open and goes there
  by its card.
- It happened in all 16 tries, with moves made from 0.3 to 1 second after the hotel was chosen. With the
  second tab's processor slowed four times, that tab took 11 seconds, and three moves in a row were lost.
- Nothing was lost after waiting 5 seconds, or in one try each with The Nightcap and The Corkscrew.
- Two tabs that typed notes at the same moment, faster than a person could, kept 32 of 48 (rule 14).

### For the owner to decide

1. **Should a tab that can't save warn again?** The limit that README.md gives for full storage is real,
   and was accepted "so long as it warns". Fill the storage, make a mark, wait 8 seconds, free the space,
   and make a mark in another tab. The first tab then saves nothing more. Once its warning is dismissed,
   later marks fail with no new one, and a reload loses them. Ticks are lost too, which README.md doesn't
   say.
2. **Is it all right that a rollback loses The Nightcap's work?** README.md names this gap. Mark a room
   there, open the version at 22db720 once, and return to this one: the mark is gone, and only the old
   version gave a notice. A tab that was *already open* on the old version doesn't do what README.md
   says. It left The Nightcap's work alone, warned that it couldn't save, and lost its own new marks.
3. **Should dealing give up as few vacancies as it can?** At The Seagull, night 1, mark 101 and 102
   vacant, and deal the street "4 left, 2 right". Kofi and Ada take both vacant rooms, and 103 stays
   blank. README.md's "vacant ones only if they need them" can be read as promising to take just one.

### What else was tried, and held

- **The proved rules, in the page.** A separate solver read only the picture and the words, on 132 nights
  across all seven hotels, including 1 and 999,999. Each had one answer. A drawn plan got the right street
  order and crosses, all 823 hints were sound, and following them solved every night.
- **3,150 random moves** by mouse, drag and key, with deals, hints and "Rub out everything". Undo, Redo
  and reloading gave back the same work, and marks and notes never changed each other.
- **Saving:** two tabs taking turns, a tab back from the back/forward cache, a damaged save that arrives
  in an open tab, full storage in one tab, and a save of 2,000 nights, where a move took 0.1 seconds.
- **The controls:** Back and shortcuts while a dialog is open, keys during a drag, double clicks, touch,
  odd addresses, and windows from 320 to 1280 pixels wide.
