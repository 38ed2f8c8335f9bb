# Notes

## Rules that must always hold
1. A proposed reordering never changes the color that I see in any cell.
2. A travel stitch counts as hidden only if shapes sewn later cover its whole path.
3. A shape's foundation is always sewn before its top stitching.
4. Every shape is sewn, and none is sewn twice.
5. The preview and the counts are those of the order that I'm looking at.
6. What's saved is the order on my screen, with the threads in the order that I'll load them.
7. Saving never destroys my design, and never leaves half of a sewing order.
8. No key but `n` at the question ends a run that has unsaved changes, or that opened with an
   out-of-date sheet and hasn't replaced it.
9. Nothing is written until I ask for a save.
10. A detour, on the screen or in the sheet, is unbroken and within the limit, and shapes sewn after
    it cover every one of its cells.
11. A one-way shape is never sewn in reverse, whatever I press, accept or open.
12. The steps that the sheet and the design share open in the order that I saved them.
13. Whenever opening adds or drops a step, I'm told, and the file isn't changed until I ask for a save.
14. Once a save has failed, no key but `n` at the question ends the run until a save succeeds.
15. If I add words to a saved step's line, it's read as the same step in the same direction, or the
    sheet is refused. Words that spell out another step or direction are the exception.

## Other rules that a user would notice
- A straight travel's path includes its two ends, and any cell that the line only touches at a corner.
- A detour is only taken where the straight travel would show. Each of its cells, both ends included,
  is covered by the step that it leads to or a later one. It has the fewest moves, and then the
  fewest turns, and one order always gives the same detours.
- The N of `detour-limit N` is written in digits alone, with no sign.
- Foundation stitching is optional, has the same cells as its shape, may have a thread of its own, and
  begins and ends where the top stitching starts, which for a reversed shape is its `E`. It's a step
  of its own, so other shapes may be sewn between it and its top stitching.
- Reversing a shape turns both of its layers, and is a change like a move for undo, redo, saving and
  quitting. `f` does nothing while a step is picked up or a proposal is shown. On a shape that's
  one-way or drawn with `@`, it says why and changes nothing.
- A proposal may have two overlapping shapes of one thread trade places, since no cell changes color.
- A move by hand may change the picture. The screen says how many cells then differ from the design,
  and a proposal keeps the picture as it is at that moment.
- A color change is also a thread cut. The cut after the last step isn't counted.
- A step that's moved past its shape's other layer pushes that layer along ahead of it.
- Color changes count before cuts, so a proposal may trade a color change for more jumps. Its row
  shows both numbers.
- "Gather" joins up one thread's steps and leaves the others in their order. "Reroute only" keeps the
  sequence of threads, and is offered even if it only turns shapes. "Regroup all" may move anything,
  and is only offered if it beats the others.
- Every proposal, a "Gather" too, may turn any shape of any thread either way, if `f` could. In each,
  no single `f` would save a jump, and turning back any one shape that it turned would add a jump.
- Two threads with different names are different colors, even if their `#rrggbb` is the same.
- The thread list has a line for each time that a thread is loaded.
- The design file is never written. If the order's file exists and can't be opened, the program refuses
  to start and leaves it alone. If such a file turns up during a run, a save is refused until it's been
  moved away. A save replaces any file that would open.
- A step is known by its shape's name and its layer. Opening drops the steps that the design no longer
  has. A new foundation goes just before its top stitching, in that shape's direction. Other new steps
  go at the end, forward and in the design's order, even if that changes the picture.
- If steps were added or dropped, the run opens with a message that gives both numbers, with nothing to
  undo, and with the added step that's highest in the list selected, or else step 1.
- A step whose line was deleted from the sheet counts as added, even if it's the top stitching of a
  foundation that's still listed.
- A sheet can't be opened if it has no steps, if fewer than half of them are in the design, or if a line
  under "Steps" isn't a step. Nor can one that lists a step twice, or a foundation after its top
  stitching, even if that step would be dropped.
- One rule says which lines under "Steps" are steps, whether or not the design has them, and README.md
  gives it. A cell there is two numbers with a comma between them, and no sign or space. If another line
  stops a save, the message gives its number and says to mend or delete it, as it does on starting.
- In the sheet, `from` and `to` are as sewn. After them, each line of a reversed shape has the word
  `reversed`. A detour's line ends with `by`, its first cell, each cell where it turns, and its last.
- Only the shape and layer of each step are read from a saved order, and not its number or its detour.
  A shape is reversed if, on its top stitching's line, the word after the `to` cell begins with
  `reversed`. If the design no longer allows that, it opens forward, and the sheet is out of date.
- If a line has two pairs of `from` and `to` cells, the first counts. A line that only has `reversed`
  further on is refused, even if it's a foundation's or its step would be dropped.
- "Steps" is the first line that's just that word, so a note above it can't be. A file has a sheet's
  title if any line above that begins with `Sewing order`, with no indent.
- With unsaved changes, `q` and Ctrl-C ask first, and Ctrl-C does nothing while the question is up.
  A signal ends the program without asking or saving.
- Once a save has written the sheet, it compares the design's file with what was loaded. If any byte
  differs, or it can't be read or isn't a regular file, the message says that it has changed. The order
  still counts as saved. Only after `y` at the question is that message printed on standard error.
- If a run opens with a file that isn't byte for byte what `s` would write, `q` and Ctrl-C ask until a
  save succeeds. While the order is unchanged, the question says that the saved sheet differs, and
  `n` leaves the file as it was. With no file yet and no change, they don't ask.
- After a failed save, the question says "The last save failed.", unless the order differs from the one
  last saved or opened with, or the run opened with an out-of-date sheet and hasn't replaced it.
- If a key runs into a bug, the program takes back that key, says so and carries on with the order as
  it was. The details are printed when it quits.
- The list is 42 columns wide, or as much wider as the longest shape and thread names in it need, up
  to half of the screen. A thread that no step uses doesn't count. Scrolling, reordering and
  reversing don't change its width, and the `←` takes no room from a name.
- A name that doesn't fit is cut in the middle with `…`, in the list, in a proposal's title and in the
  line that describes a step. On a screen of 80 columns or more, its last four characters always show.
- A preview that doesn't fit is shrunk, and says by how much. Each tile then shows its commonest
  thread, and in a tie the one that the design lists last. On a terminal without colors, each thread
  is drawn as two letters.
- Columns and rows go from 0 to 1,000,000,000, which only keeps the arithmetic from overflowing.
- The exit code is 0 after a quit, 1 if a file or the terminal can't be used, 2 for a wrong command
  line and 130 after Ctrl-C.
