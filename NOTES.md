# Notes

## Rules that must always hold
1. A proposed reordering never changes the color that I see in any cell.
2. A travel stitch counts as hidden only if shapes sewn later cover its whole path. If it's a detour,
   on the screen or in the sheet, it's also unbroken and within the limit.
3. Every shape is sewn, none is sewn twice, and a foundation is always sewn before its top stitching.
4. A one-way shape is never sewn in reverse, whatever I press, accept or open.
5. The preview and the counts are those of the order that I'm looking at.
6. What's saved is the order on my screen, with the threads in the order that I'll load them.
7. Nothing is written until I ask for a save. Saving never writes or destroys my design, and never
   leaves half of a sewing order.
8. No key but `n` at the question ends a run that has unsaved changes, whose last save failed, or that
   opened with an out-of-date sheet and hasn't replaced it.
9. The steps that the sheet and the design share open in the order that I saved them, and I'm told
   whenever opening adds or drops a step.
10. If I add words to a saved step's line, it's read as the same step in the same direction, or the
    sheet is refused. Words that spell out another step or direction are the exception.

## Other rules that a user would notice
These are the ones that neither SPEC.md nor README.md gives.

### Designs and travels
- Columns and rows go from 0 to 1,000,000,000, which only keeps the arithmetic from overflowing.
- The N of `detour-limit N` is written in digits alone, with no sign.
- Two threads with different names are different colors, even if their `#rrggbb` is the same.
- A foundation begins and ends where its top stitching starts, which for a reversed shape is its `E`.
  Other shapes may be sewn between the two.
- A travel's path includes its two ends, and for a straight one, any cell that the line only touches at
  a corner. The step that it leads to may cover it, as well as any later one.
- One order always gives the same detours, however it was come to.
- The cut after the last step isn't counted.

### Reversing and proposals
- Reversing a shape is a change like a move for undo, redo, saving and quitting. `f` does nothing while
  a step is picked up or a proposal is shown. If a shape can't be reversed, `f` says why and changes
  nothing.
- A move by hand may change the picture, and the screen says how many cells then differ from the design.
  A proposal keeps the picture as it is at that moment, and may have two overlapping shapes of one
  thread trade places.
- A proposal may trade a color change for more jumps, so its row shows both the changes and the cuts.
- "Gather" joins up one thread's steps and leaves the others in their order. "Reroute only" keeps the
  sequence of threads, and is offered even if it only turns shapes. "Regroup all" may move anything,
  and is only offered if it beats the others.
- Every proposal, a "Gather" too, may turn any shape of any thread either way, if `f` could. Turning
  back any one shape that it turned would add a jump.

### Opening a sheet
- A step is known by its shape's name and its layer. One whose line was deleted from the sheet counts as
  added, even if it's the top stitching of a foundation that's still listed.
- A new foundation takes its shape's direction. Other new steps go forward and in the design's order,
  even if that changes the picture. There's nothing to undo, and if none was added, step 1 is selected.
- "Steps" is the first line that's just that word, so a note above it can't be. The line that begins
  with `Sewing order` only counts if it isn't indented.
- In a step's line, a cell is two numbers with a comma between them, and no sign or space. If the line
  has two pairs of `from` and `to` cells, the first counts.
- The design has no say in which lines are steps. A repeated step, a foundation after its top stitching
  or a `reversed` further on gets the sheet refused even if that step would be dropped, and the last of
  those does so even on a foundation's line.

### Saving and quitting
- If ORDER exists and can't be opened, the program refuses to start and leaves it alone. If such a file
  turns up during a run, a save is refused, and says to move it away, or which line to mend or delete.
  A save replaces any file that would open.
- Once a save has written the sheet, the design's file counts as changed if any byte differs from what
  was loaded, or it isn't a regular file. The order still counts as saved.
- A sheet is out of date if it isn't byte for byte what `s` would write on opening. With no file yet, no
  change and no failed save, quitting doesn't ask.
- The question gives the first reason that holds: the order differs from the one last saved or opened
  with, the out-of-date sheet hasn't been replaced, or the last save failed. `n` leaves the file as it
  was, and Ctrl-C does nothing while the question is up.
- The exit code is 0 after a quit, 1 if a file or the terminal can't be used, 2 for a wrong command
  line and 130 after Ctrl-C.

### The screen
- The list is at least 42 columns wide. A thread that no step uses doesn't widen it, and nor does
  scrolling, reordering or reversing. The `←` takes no room from a name.
- A name that doesn't fit is also cut in a proposal's title, and in the line that describes a step. On a
  screen of 80 columns or more, a name's last four characters always show.
- A preview that doesn't fit is shrunk, and says by how much. Each tile then shows its commonest
  thread, and in a tie the one that the design lists last. On a terminal without colors, each thread
  is drawn as two letters.
- If a key runs into any bug, the program takes back that key, says so and carries on with the order as
  it was. The details are printed when it quits.
