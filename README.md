# Roll Call in Bathrobes

A logic puzzle in a web page. The fire drill is over, the guests are in the street, and nobody can
remember their room. From the night clerk's smudged list of who came out when, and a few things that
the guests recall, work out who slept where and which rooms were vacant.

    stet run --watch    # serves it at http://127.0.0.1:8080
    stet test           # needs Node 22.15 or later, and Chromium
    stet prove
    stet release        # writes the site to site/dist

It's written in Stet, whose pages are experimental. It has only been tried in Chromium.

## Playing

- Choose a guest and then a door, or drag them there. Choose a door with nobody in hand to mark it
  vacant. By keyboard, use the arrows, a guest's initial, X and Delete.
- Each landing has a scratch queue. Choose a stairway to deal the queue below it back to its two sides.
- **Ask the porter** for a hint. He points to a mistake, or to the statements that settle something next.
- **Sound the alarm** to watch your plan come downstairs, and see which clues it fits.

There are six hotels, of 6 to 14 rooms. Each sets a puzzle from the night's number, which is in the
address, so a link shares it. The largest takes about a second to set. Your marks and solved nights
are kept in the browser. Ticks on statements and the undo history last until you leave the puzzle.

## The rules

1. Guests leave a corridor nearest room first, and a vacant room leaves no gap.
2. Where two queues meet they take turns, and the posted side goes first. When one runs out, the
   other continues.
3. Merging never changes the order within a queue.
4. Every guest appears outside exactly once.
5. The clues distinguish the placement of the vacancies from every other.

Rule 5 is taken to mean that exactly one plan fits the clues. The list alone can never do that, since
any placement of the vacancies can give any order outside. That's why the guests also make statements.

## What's proved

These hold for hotels of any shape, for calls that return.

- Rules 1 to 4, for the code that works out the queue that leaves a hotel or any wing of it
  (`queues.stet`, `wings.stet`).
- Rule 5 is checked each time that a puzzle is set, and the check is proved to miss no rival plan
  (`search.stet`). So no `Puzzle` has a second answer (`puzzle.stet`), and the verdict is "solved" for
  the true plan and no other (`verdict.stet`). Here "fits" is as the code judges a statement.
- Splitting a queue gives two that merge back into it.
- The player's marks never have a guest in two rooms, or twice in one queue (`sheet.stet`).

## What's only tested

- That the code judges each statement as its words say, including the room numbers, and which rooms
  feed each landing.
- That a puzzle is found for a night, and can be solved using at most two statements at a time.
  Small puzzles are also checked by trying every guest in every room.
- The hints, penciling in a split queue, the clues that a wrong plan is said to contradict, the
  replay's movements, saving, and all that the page draws and does.

## The code

| In site/src | What it has |
|-|-|
| rules/ | The drill, the clues, the solver and the setter, with all the claims |
| scene/ | Where things go in the picture, and where each guest is at each moment of a replay |
| state/ | The page's vars, and what changes them |
| views/ | The HTML and SVG, each file with its own styles |

A change to the setter changes the puzzles that links and saved marks refer to.

The page uses Stet's look, dialog, tooltips, shortcuts, icons, undo, and the drag helper from
extra/sortable. It leaves these parts:

- **Sortable's lists,** which close up their gaps and move a row. Here the gaps are the puzzle, and a
  guest is copied from one queue to the next.
- **Zoomable,** which takes drags, double clicks and the arrow keys, all of which the board needs. On
  a phone, a wide hotel scrolls sideways.
- **Toasts,** since a hint or a verdict should stay for as long as it's being thought about.
