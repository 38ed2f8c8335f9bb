# Embroidery sewing order

A full-screen terminal program for a digitizer. It loads a design's shapes and lets you reorder
them, while it previews the cloth and counts the color changes and thread cuts. It proposes
regroupings that keep the picture, and saves the sewing order with its thread list.

    stet build
    tmp/main examples/tulips.design tmp/tulips.order

Press `p`, Enter and `s`: the tulips go from 13 color changes to 6, and are saved in the second
file. If that file is already there, the program carries on from it.

## Keys
| Key | What it does |
|-|-|
| ↑ ↓, Page Up, Page Down, Home, End | Select a step, or move the one that's picked up |
| Space | Pick the step up, or put it down. Esc puts it back |
| `p` | Propose regroupings. Enter accepts one, Esc keeps your order, and Tab lets you look through its steps |
| `u`, `r` | Undo, redo |
| `z` | Zoom the preview in to single cells, or back out. `h` `j` `k` `l` pan it |
| `s`, `q` | Save, quit |

Each step is a shape's top stitching, or its foundation, marked `(fdn)`. The Via column says how the
needle gets there:

| Via | Meaning | Is the thread cut? |
|-|-|-|
| change | The thread is changed | yes |
| direct | The step starts where the one before it ended | no |
| hidden | By a straight travel stitch that later shapes cover, shown as `~~` | no |
| jump | A travel stitch would show, along the cells marked `xx` | yes |

The preview marks the selected step with `::`, its start with `S` and its end with `E`. `!!` marks a
cell whose color you've changed by moving a step.

## A design file
    thread green #2e8b3d       // a name of one word, and its color
    thread red   #d0283a
    thread white #fafafa

    shape stem green at 1,2    // a name, a thread, and the column and row of its top left corner
      S
      E
    shape bloom red            // without "at", the corner is 0,0
      foundation white         // optional; with no thread named, it's in the shape's own
      #.#
      ###
      SE#

In a drawing, `#` is a stitched cell and `.` is an empty one. `S` and `E` are the stitched cells where
sewing starts and ends, and `@` is both. A shape's rows all have the same width. Later shapes lie on
top of earlier ones.

## How sure it is
Proved, for every design:
- Every order has each shape's top stitching once, and its foundation, if it has one, once and
  earlier. That includes orders that were moved by hand or read from a file. So a foundation is
  always covered.
- The colors that are worked out for the preview are those of the last step sewn in each cell.
- A travel is counted as hidden exactly if later steps cover every cell of its path. The numbers of
  color changes, jumps and hidden travels are those of the order that they're kept with. Looking up
  a step's start and end points is only tested.
- A proposal has fewer color changes than your order, or as many and fewer jumps.

Checked at run time, on every proposal: that it leaves each cell its color, and sews each step once,
foundation first. The searches themselves aren't proved. It's proved that no proposal can be shown or
accepted without passing that check against the current order.

Only tested: reading a design, drawing the screen, the keys, undo, the text of the saved order and
its thread list, and that a save survives a crash or a failing disk. It's also only tested that the
searches find good orders. They matched the fewest color changes possible on random designs of up to
six steps, but on a larger one a better order may exist.

Proposing takes about a second for 2,000 shapes in 20 threads, and 6 seconds for 5,000 in 40. The
screen waits meanwhile.
