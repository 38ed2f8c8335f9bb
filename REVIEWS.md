# Reviews

## 2027-01-09, at 0481ca2
I ran the built program on a terminal, and found two bugs. Neither comes up in everyday use.

### Bugs, worst first
Both start from this design:

    thread red #ff0000
    thread blue #0000ff
    shape a red
    SE
    shape b blue at 3,0
    foundation
    SE
    shape c red at 6,0
    SE

**1. Straight after a failed save, `q` discards the only copy of an order without asking.**
- Input: with no ORDER file, press End, `f`, Space, Home, Space and `s`, which reverses `c`, moves it to
  the top and saves. While the program runs, overwrite ORDER with other text. Press `s`, and then `q`.
- Right answer: `q` asks. The changes made in this run are in no file, and the program has just found
  that out. Rule 8 of NOTES.md says that no key but `n` ends a run that has unsaved changes.
- What it did: `s` said "Couldn't save over the file", and the top row said "not saved". Then `q` exited
  with 0 at once, and the order was lost. The same happens if ORDER's folder is removed after a save.

**2. A note under "Steps" is taken for a saved step if it names a new shape, and nothing is said.**
- Input: save the order as above, and quit. Type the reminder `add leaf top stitching` into the sheet,
  right under "Steps". Add `shape leaf blue at 4,0`, drawn as `SE`, at the end of the design, and open it.
- Right answer: exit with 1 and leave the file alone, as the ticket and NOTES.md say of a line under
  "Steps" that isn't a step. It does so until `leaf` is in the design. Even if the sheet were to open,
  `leaf` is an added step, which goes last and has to be reported (rule 13).
- What it did: it opened with `leaf` as step 1, with 2 color changes where there was 1, and with no
  "The design has changed" message. With the note at the end of the sheet, `leaf` is last, but there's no
  message and step 1 is selected. In the ticket's case 1, a last line `check d top tension` gives "1 step
  added" where 2 were. `q` does ask in each case, and the file is unchanged until a save.

### For the owner to decide
Each of these follows the rules as they're written. I tried each, and it can cost a user some work.
- **Should a save ask if the file has changed since this run read or wrote it?** Leave one run open, add
  a shape to the design, and place it and save in a second run. `s` in the first run replaces that sheet
  with one that lacks the shape. The second run still says "saved", and `q` quits at once. So it does
  if the file has been deleted.
- **Is half of the steps enough to tell two designs apart?** The sheet of a design with `fill`, `outline`,
  `stem` and `bud` opens with an unrelated one that has `fill`, `outline` and `tail`. It gives the usual
  message, and `s` then replaces it.
- **Should opening say when it changes a direction?** Make a reversed shape `one-way`, and it opens
  forward with no message. So does a shape whose line is cut short before the end of `reversed`. The only
  signs are "not saved" and the question on quitting.
- **Should a hand-written step be dropped like any other?** A sheet with lines such as `2. a top` opens,
  but once `a` is removed from the design, it's refused. The other way round, the note
  `2 layers foundation` counts as a dropped step.

### What I tried, and found right
- 273 random designs, each edited and reopened up to three times, with odd names (`Steps`, `reversed`,
  Unicode spaces, control characters) and cells at the edge of the grid. A separate model checked the
  message, the order and directions on opening, each travel and detour, and 664 accepted proposals.
- A sheet cut short at every byte of its steps, doubled, empty, with CRLF or a byte order mark, and one
  file pasted into the other.
- ORDER as the design, a link, a folder or a 255-byte name, and replaced or moved during the run. Two
  runs saving at once, 30 times.
- With unsaved changes, every ASCII key in every mode, pastes, the mouse, and screens from 0 by 0 to 900
  by 500. A signal ends the run without saving, as the owner has settled.
- Proposing on cross-stitch of 22,500 shapes, 2,000 overlapping scales in 50 threads, 5,000 shapes in one
  thread, and a design of a million cells. None took over 3 seconds. I didn't retry the slow maze, which
  the ticket accepts.

## 2027-01-09, at 36e69ff
A second review of the same code, which looks where the first didn't. I ran the built program on a
terminal, and found two small bugs, both in opening a sheet that was edited by hand. The two above
haven't been fixed yet.

### Bugs, worst first
Both start from the design above. With no ORDER file, press End, `f`, Space, Home, Space, `s` and `q`,
which saves this first step, given without its padding:

    1 c top red start from 7,0 to 6,0 reversed

**1. A word that's added to a step's line loses the shape's saved direction, with no message.**
- Input: on that line, change `red` to `dark red`, and open the sheet.
- Right answer: `c` opens reversed. NOTES.md says that only the shape and the layer are read besides,
  and that a shape is reversed if its line has `reversed` right after the `to` cell, as this one does.
- What it did: `c` opened forward, and nothing was said. `q` only said that the saved sheet differs, as
  it does after any note, and `y` then wrote `from 6,0 to 7,0`. It opens forward too if the thread and
  the Via word are deleted, or if the line ends `reversed, go slowly`. `reversed go slowly` is read right.

**2. A note at the very top of the sheet makes the program refuse it.**
- Input: type `Order for Mrs Smith` as a new first line of the sheet, and open it.
- Right answer: it opens. NOTES.md says that a note above "Steps" is accepted on opening, and README.md
  that a typed note is dropped by the next save.
- What it did: it exited with 1, saying "it isn't a saved sewing order. To start afresh, name a new
  file." The file is unharmed, but a user who takes that advice redoes the order. It's the same with a
  blank first line, or with the title as `Sewing order for Mrs Smith`. On line 2, the note is accepted.

### For the owner to decide
None of these breaks a written rule. I tried each, and it can mislead a user.
- **Should a save notice that the design's file has changed during the run?** With the program open,
  change `c` to blue in the design, and press `s` and `q`. It quits at once, and the new sheet says to sew
  `c` in red. Only the next run would find it out of date.
- **Should the design reader refuse two slips that it now takes silently?** Rows with different
  indentation are all moved to the left, so `S#`, ` ##` and `  #E` make an upright block, and not a
  slant. And a `one-way` that's written just above a `shape` line goes to the shape before, even across
  a blank line, so `f` reverses the shape that it was meant for.
- **Should a thread ever look like bare cloth?** On a terminal of 16 colors, such as `TERM=xterm`, `screen`
  or `linux`, olive (`#808000`) and beige (`#c8b090`) get the cloth's color, so their shapes can't be seen
  unless they're selected. Gold, tan and orange all look alike there.
- **Should ORDER be refused if it's a link into a folder that doesn't exist,** as on a drive that isn't
  plugged in? The run starts, and each save says "access is denied", which names the wrong cause. Saving
  works once the folder is there.

### What I tried, and found right
- 3,000 zoomed and panned previews of 300 random designs, after mouse clicks, the wheel, moves, undo,
  proposals and resizing. A separate model checked each cell's color and mark, and the list was compared
  with the saved sheet.
- On those designs, of up to 18 steps and some with a picture changed by hand, `p` always reached the
  fewest color changes that a full search could.
- Ctrl-Z at the question and `fg`, a closed terminal, and a resize or a signal during a long search. 29
  longer key codes and terminal replies in each mode, and none saved or ended a run with unsaved changes.
- A save that hits a limit on file size, keeps the file's owner and mode, or goes through a link to a new
  file. ORDER's folder swapped, or removed and made again, during the run. A design piped in is refused.
- Proposing on 16 large designs: garlands, dithered cross-stitch, shapes under a net and large fills. The
  slowest took 11 seconds, for 40,000 shapes in 40 threads. 300 large fills on 600 by 600 cells used the
  most memory, about 680 MB.
