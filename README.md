# Embroidery sewing order

An embroidery machine sews a design's shapes one after another, and later ones cover earlier ones.
The order decides how often the thread has to be changed or cut. This full-screen terminal program
helps a digitizer, who prepares designs for the machine, to find an order that needs less of both
and keeps the same picture. It saves that order, with its thread list, as a sheet to sew from.

## An example
Build the program, and name a design to load and a file to save the order in:

    stet build
    tmp/main examples/tulips.design tmp/tulips.order

The screen lists the order on the left, and previews the cloth on the right. These tulips were drawn
one flower at a time, so the top row says "13 color changes, 13 thread cuts (0 jumps), 0 hidden
travels". Press `p` for proposals, Enter to accept the best one, `s` to save and `q` to quit. The
picture is the same, and tmp/tulips.order now has this sheet:

    Sewing order
    6 color changes, 11 thread cuts (5 jumps), 2 hidden travels

    Thread list
    1  white   #fafafa  steps 1-2
    2  green   #2e8b3d  steps 3-5
    3  yellow  #f2c218  step 6
    4  brown   #6b4423  steps 7-8
    5  red     #d0283a  steps 9-13
    6  yellow  #f2c218  steps 14-16
    7  black   #202020  step 17

    Steps
    1   bloom-2  foundation  white   start   from 8,5 to 8,5
    2   wings    top         white   jump    from 14,0 to 15,0
    3   stem-1   top         green   change  from 4,7 to 4,14
    4   stem-2   top         green   hidden  from 9,14 to 9,5
    5   stem-3   top         green   detour  from 14,14 to 14,8 by 9,5 9,4 12,4 12,5 14,5 14,14
    6   bloom-2  top         yellow  change  from 8,5 to 9,5
    7   soil     foundation  brown   change  from 1,14 to 1,14
    8   soil     top         brown   direct  from 1,14 to 16,15
    9   bloom-1  foundation  red     change  from 3,7 to 3,7
    10  bloom-1  top         red     direct  from 3,7 to 4,7
    11  heart-2  top         red     jump    from 9,2 to 9,3
    12  bloom-3  foundation  red     jump    from 13,8 to 13,8
    13  bloom-3  top         red     direct  from 13,8 to 14,8
    14  heart-1  top         yellow  change  from 4,4 to 4,5
    15  heart-3  top         yellow  jump    from 14,5 to 14,6
    16  bee      top         yellow  jump    from 13,1 to 16,1
    17  stripes  top         black   change  from 14,1 to 16,1

## Reading the order
A **step** is what the machine sews without stopping. Each shape has one for its **top stitching**,
which is what you see. It may also have an earlier one for its **foundation**, which is stitched
under the same cells to hold the cloth steady.

The sheet has a line for each time that a thread is loaded, and then one for each step. A step's
line has the cells that it's sewn `from` and `to`, each as a column and a row. If the shape is sewn from
its end to its start, the word `reversed` follows.

A **travel** is a stitch that carries the thread from one step to the next. Where any travel would
show, the machine makes a **jump**, and the thread is cut. The word after a step's thread, which the
screen heads "Via", says how the needle gets there:

| Via | Meaning | Is the thread cut? |
|-|-|-|
| start | It's the first step | no |
| change | The thread is changed | yes |
| direct | The step starts where the one before it ended | no |
| hidden | By a straight travel stitch that later shapes cover, shown as `~~` | no |
| detour | A straight travel would show, so it goes round under later shapes, by moves up, down, left and right. It's shown as `~~`, and counts as a hidden travel | no |
| jump | Some of a straight travel would show, and there's no detour. Its whole path is marked `xx` | yes |

In the sheet, a detour's line ends with `by`, its first cell, each cell where it turns, and its last.

In the list on the screen, a foundation is marked `(fdn)`, and a reversed shape's steps are marked
`←`. The list widens for long names, up to half of the screen. A name that still doesn't fit is cut in
the middle, as in `Made…-1147`.

The preview marks the selected step with `::`, where its sewing starts with `S` and where it ends with
`E`. `!!` marks a cell whose color you've changed by moving a step.

## Keys
| Key | What it does |
|-|-|
| ↑ ↓, Page Up, Page Down, Home, End | Select a step, or move the one that's picked up |
| Space | Pick the step up, or put it down. Esc puts it back |
| `f` | Reverse the step's shape, so that it's sewn from its `E` to its `S`, or turn it forward again |
| `p` | Propose regroupings. Enter accepts one, Esc keeps your order, and Tab lets you look through its steps |
| `u`, `r` | Undo, redo |
| `z` | Zoom the preview in to single cells, or back out. `h` `j` `k` `l` pan it |
| `s`, `q` | Save, quit |

If you move a step past its shape's other layer, it pushes that layer along ahead of it.

After `p`, the screen says "Working out proposals…" until they're ready. The search can't be
stopped, and keys that you press during it take effect afterwards, in order.

## A design file
A design is a text file that lists its threads, and then draws its shapes on a grid:

    thread green #2e8b3d       // a name of one word, and its color
    thread red   #d0283a
    thread white #fafafa
    detour-limit 40            // optional, and before the first shape: a detour's most moves

    shape stem green at 1,2    // a name, a thread, and the column and row of its top left corner
      one-way                  // optional; this shape is never reversed
      S
      E
    shape bloom red            // without "at", the corner is 0,0
      foundation white         // optional; with no thread named, it's in the shape's own
      #.#
      ###
      SE#

In a drawing, `#` is a stitched cell and `.` is an empty one. `S` and `E` are the stitched cells where
sewing starts and ends, and `@` is both. A shape's rows all have the same width. Later shapes lie on
top of earlier ones. A shape that's `one-way` or drawn with `@` can't be reversed. The limit on a
detour may be from 0 to 1000, and is 60 unless you set it. A straight travel has no limit.

## Saving and quitting
The command is `tmp/main DESIGN ORDER`, and `s` saves in ORDER. A save writes the whole sheet afresh,
with the order on your screen, for the design as it was loaded. If the design's file has changed since,
or can't be read, the save says so, and you should open it again to update the sheet.

`q` and Ctrl-C ask first if you have unsaved changes, or if the last save failed. They also ask until
you've replaced a sheet that was out of date on opening, as after you've changed a thread in the design.
At that question, `y` saves and quits, `n` quits without saving, and Esc goes back. After `y`, any
warning about the design's file is printed on standard error. A signal ends the program without asking
or saving.

The program refuses to start if ORDER ends in a slash, or its folder doesn't exist. Other failures,
such as a full disk or a folder that you may not write in, only come out on saving. There's no "save
as", so you then have to mend the cause and save again.

## Carrying on from a saved order
If ORDER is already there, the program opens with the order in it. The file stays as it was until you
save.

You can add, remove and rename shapes between runs. The saved order then opens with the steps that
are gone dropped, and the new ones as late as they can go: at the end, or for a new foundation, just
before its top stitching. A message gives both numbers, and the first added step is selected, so that
you can move it. A sheet with no steps, or with fewer than half of them in the design, is taken for
another design's, and is refused and left alone.

## Editing a sheet
Leave the line "Steps" as it is. Above it you may type notes anywhere and change anything, as long as
some line there still begins with `Sewing order`.

Under "Steps", you may move, delete, reword or write steps, and leave blank lines. These are all steps:

    1  c  top  red  start  from 7,0 to 6,0 reversed
    2. a top
    3 b foundation in pale blue from 3,0 to 3,0 go slowly

- A step begins with a word that starts with a digit, then the shape's name, then `top` or `foundation`.
- Either it ends there, or it goes on to `from`, a cell, `to` and a cell. Any words, or none, may come
  before and after those four.
- A shape is reversed if, on its top stitching's line, the word after the `to` cell begins with
  `reversed`. Swapping the two cells doesn't reverse it.

Any other line there gets the sheet refused and left alone, and the message says which line to mend or
delete. So does a step that only has `reversed` further on, as in `to 6,0 slowly reversed`, since that
could mean either. A sheet is also refused if it lists a step twice, or a foundation after its top
stitching.

Only the order of the lines, and each one's shape, layer and direction, are read. The rest is worked out
from the design, so the next save drops your notes and your own words.

## Limits
- The last save wins, and `q` doesn't look at the file again. So "saved" only means that the file was
  right at the time, and another run or program may have replaced or deleted it since.
- The warning that the design's file has changed is only printed after `y`, so typing `q` right behind
  `s` can hide it.
- Two designs that share half of a sheet's steps may replace each other's sheet.
- A shape that can no longer be reversed opens forward with no message.
- A design's indentation is ignored, and `one-way` belongs to the shape above it.
- With 16 colors, threads may look like each other or the cloth.
- An ORDER that links into a missing folder only fails on saving.
- Proposing takes 1.5 to 2 seconds for 2,000 shapes in 20 threads, 9 to 13 for 5,000 in 40, and 9 for
  2,000 in 100, on designs like those of test/large.py. With `detour-limit 1000`, the 2,000 in 20 take
  up to about 3.5 seconds, but took 17 where they all lay under a maze.
- Among 2,000 shapes, moving a step by one place takes 10 to 30 ms at any detour limit.

## How sure it is
The proofs hold for every design. They start once the files have been read, end before anything is
drawn, and don't rule out a panic. `stet prove` checks them, and `stet test --scripts` runs the tests.

### Proved
- **Orders.** Every order has each step once, and each foundation before its top stitching. Both layers
  of a shape go one way, and a shape that's one-way or drawn with `@` is never reversed.
- **The picture.** Each cell has the color of the last step sewn there, and counts as changed exactly
  if the design gives it another. A shape starts and ends on its own cells.
- **Travels.** The needle takes a straight travel between two steps of one thread exactly if it has to
  move and later stitching covers the whole path. The numbers of color changes, jumps and hidden
  travels are right.
- **Changes.** A move keeps every other shape's steps in their order, and reversing turns only the
  selected shape. Putting a step back, undo and redo bring back the very order that was there.
- **Proposals.** Each has fewer color changes than your order, or as many and fewer jumps.
- **Sheets.** A save writes the steps, ends, directions, detours and threads of the order being shown,
  and with the same design, that sheet reads back as the same order.
- **A changed design.** If an unedited sheet opens, at least half of its steps are in the design, they
  keep their order, and the numbers of added and dropped steps are reported correctly.
- **Edited sheets.** A line that's taken for a step is read as reversed exactly if the word after its
  `to` cell begins with `reversed`.
- **Saving.** Only `s`, or `y` at the question, writes a file. It writes a whole sheet, by the standard
  library's all-or-nothing update, and only replaces a file that would open with the design.
- **Quitting.** After an unsaved change or a failed save, or with a sheet that was found to be out of
  date, `q` only ends the run by a save that reports success, or by `n` at the question.

### Checked as it runs
The searches aren't proved, but it's proved that nothing they find is shown or saved without passing
its check. If a search fails it, the program takes back the key and says so.
- **Each proposal** leaves every cell its color, sews each step once, foundation first, and only
  reverses shapes that may be reversed.
- **Each detour** runs unbroken from one step to the next, within the limit and under later steps.
- **Each save** is made with no proposal on the screen, and only to the file named as ORDER.

### Only tested
Everything else is only tested, much of it against plain models on random designs. That includes:
- **Starting.** The design is read correctly, a saved order is found, and a bad ORDER is refused.
- **The screen and the keys.** The list, the preview and the sum of the cuts are right, and each key
  does its job. A new move leaves nothing to redo, and a panic keeps your unsaved order.
- **Detours.** One is found whenever there is one, with the fewest moves and then the fewest turns.
- **Proposals.** The searches pass their check, and no single `f` would then save a jump. They matched
  the fewest color changes on designs of up to six steps, but may miss them on larger ones, and may miss
  the fewest jumps on any. test/large.py bounds both for two designs of 2,000 shapes.
- **Sheets.** The columns line up, and the counts, colors and Via words are spelled correctly.
- **A changed design.** The sheet does open, with the right directions and added steps in their places.
- **Edited sheets.** A step is told from a note, its `from` and `to` cells are found, and a shape takes
  its top stitching's direction. A step with added words is read as before, or is refused.
- **Saving.** A save that reports success has written the file, and a crash or a failing disk leaves
  the old sheet or the new one. No other kind of file, such as the design, would open and so be
  replaced. A save warns exactly if the design's file has changed.
- **Quitting.** Ctrl-C asks whenever `q` would, and even a change of spacing puts a sheet out of date.
