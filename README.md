# Embroidery sewing order

A full-screen terminal program for a digitizer. It loads a design's shapes and lets you reorder
and reverse them, while it previews the cloth and counts the color changes and thread cuts. It
proposes regroupings that keep the picture, and saves the sewing order with its thread list.

    stet build
    tmp/main examples/tulips.design tmp/tulips.order

Press `p`, Enter and `s`: the tulips go from 13 color changes to 6, and are saved in the second
file. If that file is already there, the program carries on from it. If its sheet is out of date, as
after you've changed a thread in the design, quitting asks whether to replace it. Each save writes
the whole sheet afresh, so a note that you've typed into it is dropped by the next one.

You can add, remove and rename shapes between runs. The saved order then opens with the steps that
are gone dropped, and the new ones as late as they can go: at the end, or for a new foundation, just
before its top stitching. A message gives both numbers, and the first added step is selected, so that
you can move it. The file stays as it was until you save. A sheet with no steps, or with fewer than
half of them in the design, is taken for another design's, and is refused and left alone.

A save writes the order on your screen, for the design as it was loaded. If the design's file has changed
since, or can't be read, the save says so, and you should open it again to update the sheet. After `y` at
the question, that's printed on standard error.

The program refuses to start if the second name ends in a slash, or its folder doesn't exist. Other
failures, such as a full disk or a folder that you may not write in, only come out on saving. There's
no "save as", so you then have to mend the cause and save again before you quit. Until a save
succeeds, quitting asks first, even if you've changed nothing.

## Keys
| Key | What it does |
|-|-|
| ↑ ↓, Page Up, Page Down, Home, End | Select a step, or move the one that's picked up |
| Space | Pick the step up, or put it down. Esc puts it back |
| `f` | Reverse the step's shape, so that it's sewn from its `E` to its `S`, or turn it forward again |
| `p` | Propose regroupings. Enter accepts one, Esc keeps your order, and Tab lets you look through its steps |
| `u`, `r` | Undo, redo |
| `z` | Zoom the preview in to single cells, or back out. `h` `j` `k` `l` pan it |
| `s`, `q` | Save, quit |

Each step is a shape's top stitching, or its foundation, marked `(fdn)`. A reversed shape's steps are
marked `←`. The Via column says how the needle gets there:

| Via | Meaning | Is the thread cut? |
|-|-|-|
| change | The thread is changed | yes |
| direct | The step starts where the one before it ended | no |
| hidden | By a straight travel stitch that later shapes cover, shown as `~~` | no |
| detour | A straight travel would show, so it goes round under later shapes, by moves up, down, left and right. It's shown as `~~`, and counts as a hidden travel | no |
| jump | Some of a straight travel would show, and there's no detour. Its whole path is marked `xx` | yes |

The list widens for long names, up to half of the screen. A name that still doesn't fit is cut in the
middle, as in `Made…-1147`.

The preview marks the selected step with `::`, where its sewing starts with `S` and where it ends with
`E`. `!!` marks a cell whose color you've changed by moving a step.

## A design file
    thread green #2e8b3d       // a name of one word, and its color
    thread red   #d0283a
    thread white #fafafa
    detour-limit 40            // optional, and before the first shape: a detour's most moves

    shape stem green at 1,2    // a name, a thread, and the column and row of its top left corner
      one-way                  // optional; this shape is never reversed
      S
      E
    shape bloom red            // without "at", the corner is 0,0
      foundation white         // optional; with no thread named, it's in the shape's own
      #.#
      ###
      SE#

In a drawing, `#` is a stitched cell and `.` is an empty one. `S` and `E` are the stitched cells where
sewing starts and ends, and `@` is both. A shape's rows all have the same width. Later shapes lie on
top of earlier ones. A shape that's `one-way` or drawn with `@` can't be reversed. The limit on a
detour may be from 0 to 1000, and is 60 unless you set it. A straight travel has no limit.

## Editing a sheet
Leave the line "Steps" as it is. Above it you may type notes anywhere and change anything, as long as
some line there still begins with `Sewing order`.

Under "Steps", you may move, delete, reword or write steps, and leave blank lines. These are all steps:

    1  c  top  red  start  from 7,0 to 6,0 reversed
    2. a top
    3 b foundation in pale blue from 3,0 to 3,0 go slowly

- A step begins with a word that starts with a digit, then the shape's name, then `top` or `foundation`.
- Either it ends there, or it goes on to `from`, a cell, `to` and a cell. Any words, or none, may come
  before and after those four.
- A shape is reversed if, on its top stitching's line, the word after the `to` cell begins with
  `reversed`. Swapping the two cells doesn't reverse it.

Any other line there gets the sheet refused and left alone, and the message says which line to mend or
delete. So does a step that only has `reversed` further on, as in `to 6,0 slowly reversed`, since that
could mean either. A sheet is also refused if it lists a step twice, or a foundation after its top
stitching.

Only the order of the lines, and each one's shape, layer and direction, are read. The rest is worked out
from the design, so the next save drops your notes and your own words.

## Limits
- The last save wins, and `q` doesn't look at the file again. So "saved" only means that the file was
  right at the time, and another run or program may have replaced or deleted it since.
- The warning that the design's file has changed is only printed after `y`, so typing `q` right behind
  `s` can hide it.
- Two designs that share half of a sheet's steps may replace each other's sheet.
- A shape that can no longer be reversed opens forward with no message.
- A design's indentation is ignored, and `one-way` belongs to the shape above it.
- With 16 colors, threads may look like each other or the cloth.
- An ORDER that links into a missing folder only fails on saving.

## How sure it is
The proofs hold for every design, but all of them stop at the same places:
- They start once the files have been read. That the program takes the right shapes, threads, cells,
  foundations, one-way marks and detour limit from your design file is only tested. So is that it finds
  and loads your saved order on starting.
- They end before anything is drawn. What the screen shows is only tested, and so is which key does
  what, except where a key is named below.
- They say what happens when an action finishes, and not that it can't panic.

Proved of the order and the picture:
- Every order has each shape's top stitching once, and its foundation, if it has one, once and
  earlier. That includes orders that were moved by hand or read from a file. So a foundation is
  always covered.
- Both layers of a shape go in one direction, and no shape that's one-way or starts where it ends is
  reversed.
- A shape starts and ends on its own cells.
- Each cell of the preview has the color of the last step sewn there. A cell counts as changed exactly
  if the design gives it another color, so a design that's sewn as written has none.
- Where the needle has to move between two steps of one thread, it takes a straight travel exactly if
  what's sewn afterwards covers every cell of that path. Otherwise there's a detour or a jump.
- The numbers of color changes, jumps and hidden travels, which include detours, are right for the
  order. Adding the first two up as cuts is only tested.

Proved of changing the order:
- Reversing turns both layers of the selected step's shape, and changes nothing else in the order. If
  the shape can't be reversed, the order, undo and redo stay as they are.
- A move by hand leaves every other shape's steps in their order. Its own shape's other layer stays
  where it was too, unless it's in the way, and then it's pushed along right beside the step.
- Putting a step back, or undoing a move, a reversal or an accepted proposal, brings back the very
  order that was there, and redo reverses an undo. No other action changes the order or what undo
  and redo lead to. That a new move leaves nothing to redo is only tested.
- A proposal has fewer color changes than your order, or as many and fewer jumps.

Proved of the sheet:
- A save writes the sheet of the order that's being shown. It lists each step in order, with its ends,
  its direction and its detour, and each loading of a thread in order, with the steps that it sews.
  Lining up the columns is only tested, as is the spelling of the counts, the colors and the Via words.
- With the same design, that sheet reads back as the same order, with the same directions.
- If it opens after the design has changed, the steps that the two share keep their saved order, and
  they're at least half of the sheet's. If any steps were added or dropped, a message gives the right
  numbers, and otherwise there's none. There's nothing to undo. That the sheet does open is only tested.

Those proofs don't cover a sheet that you've edited by hand. Of that, it's proved that a line which is
taken for a step is read as reversed exactly if, after its layer, it has `from`, a cell, `to`, a cell and
a word that begins with `reversed`. Recognizing those first four words is only tested, and so is the rest
of reading it.

Proved of saving and quitting:
- A file is only written during a save, and a save only follows `s`, or `y` at the question.
- The program writes nothing but whole sheets, and only by the standard library's all-or-nothing
  update. That this survives a crash or a failing disk is only tested.
- A save only replaces a file that would open with the design. That includes another design's sheet, if
  half of its steps are in this one. That no other kind of file would open, such as the design itself,
  is only tested.
- An order only counts as saved if the run opened with its sheet, or a save has reported success. That
  such a report means that the file was written is only tested.
- If the order differs from the one last saved or opened with, quitting takes a successful save, or `n`
  at the question. So it does if the last save failed, or if the run opened with an out-of-date sheet and
  hasn't replaced it. That Ctrl-C keeps to this is only tested, and so is that a change of spacing makes a
  sheet out of date. A signal ends the program without asking.

Checked at run time:
- On every detour, that it runs unbroken along rows and columns from where one step ends to where the
  next starts, is within the limit, and has every cell covered by later steps. It's proved that no
  detour reaches the list, the preview or the sheet without passing that check for its order.
- On every proposal, that it leaves each cell its color, sews each step once, foundation first, and
  only reverses shapes that may be. The searches themselves aren't proved. It's proved that no
  proposal can be shown or accepted without passing that check against the current order. If one
  fails it, that's a panic, which takes back the key and shows a message. It's tested that a panic
  keeps the program and your unsaved order.
- On every save, that no proposal is still on the screen.
- On every write, that it's to the file named as ORDER.

Only tested, besides those:
- The screen and the keys. Random keys are pressed on random designs, and a plain model checks the
  list, the counts, the preview's colors and detours, undo and the saved sheet after each. Another
  model checks a shrunk preview's colors, start and end, and it's tested that no proposal changes a
  color there. A preview that's panned has only example tests.
- That a detour is found whenever there is one, has the fewest moves and then the fewest turns, and is
  the same however its order was come to. A plain search checks that on random designs.
- That in a proposal, no single `f` would save a jump and turning back a shape would add one. Every
  shape is tried, on random designs and on the two large ones below.
- That a direction is read from the top stitching's line of an edited sheet, and that a shape which
  can no longer be reversed opens forward.
- Which lines are steps, that a step with added words is read as before or refused, and that notes above
  "Steps" are accepted. Each is tested on random lines, and test/large.py rewords every step of the two
  large sheets.
- That a save warns exactly if the design's file has changed, on random edits of its bytes.
- Where added steps go, and which way each shape is sewn once the design has changed. A plain model
  checks that on random edits of random designs, and test/large.py on the two large ones. Which step
  is selected, and that a sheet with a repeated step or a stray line is refused, have example tests.
- That a bad ORDER is refused at the start, that a search is announced, and that the keys typed behind
  it keep their order. The list's width and the cutting of names are tested on random names and
  screens.
- That the searches pass their check, on random designs of up to 40 shapes with holes and gaps, and
  starts and ends anywhere.
- That they find good orders. They matched the fewest color changes possible on random designs of up
  to six steps, but on a larger one a better order may exist. Even on a small one, there may be an
  order with fewer jumps. On two designs of 2,000 shapes, test/large.py bounds the color changes and
  the jumps at 5% above what they leave today.

Proposing takes 1.5 to 2 seconds for 2,000 shapes in 20 threads, 9 to 13 for 5,000 in 40, and 9 for
2,000 in 100, on designs like those of test/large.py. With `detour-limit 1000`, the 2,000 in 20 take
up to about 3.5 seconds, but took 17 where they all lay under a maze. Among 2,000 shapes, moving a
step by one place takes 10 to 30 ms at any limit.

The screen says "Working out proposals…" meanwhile. The search can't be stopped, and keys that you
press during it take effect afterwards, in order.
