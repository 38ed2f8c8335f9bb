#!/usr/bin/env python3
"""Regroups and saves two designs of 2,000 shapes in the built program, and then checks each saved
sheet against the rules, with nothing shared with the program's own code. Then it edits each design,
and checks that the saved order is brought up to date, and that a reworded sheet opens as it was."""
import fcntl, os, pty, random, re, select, struct, subprocess, termios, time

SIDE, SHAPES, THREADS, DETOUR_LIMIT = 200, 2000, 20, 60
WORKING = "Working out proposals…".encode()
WARNING = b"Saved, but the design's file has changed. Open it again to update the sheet."


def make_design(has_holes):
    rng, shapes = random.Random(1), {}
    lines = [f"thread t{n} #{rng.randrange(1 << 24):06x}" for n in range(THREADS)]
    for n in range(SHAPES):
        width, height = rng.randint(2, 20), rng.randint(2, 20)
        left, top = rng.randint(0, SIDE - width), rng.randint(0, SIDE - height)
        cells = [(left + x, top + y) for y in range(height) for x in range(width)]
        start, end = rng.sample(cells, 2)
        threads = {"top": f"t{rng.randrange(THREADS)}"}
        lines.append(f"shape s{n} {threads['top']} at {left},{top}")
        if n % 2:
            threads["foundation"] = rng.choice([threads["top"], "t0"])
            lines.append(f"foundation {threads['foundation']}")
        if n % 7 == 0:
            lines.append("one-way")
        holes = {cell for cell in cells if has_holes and rng.random() < 0.3} - {start, end}
        marks = "".join({start: "S", end: "E"}.get(cell, "." if cell in holes else "#") for cell in cells)
        lines += [marks[at : at + width] for at in range(0, len(marks), width)]
        shapes[f"s{n}"] = dict(cells=set(cells) - holes, start=start, end=end, threads=threads, is_one_way=n % 7 == 0)
    with open("large.design", "w") as file:
        file.write("\n".join(lines))
    return shapes


def run_and_quit(script, before_quitting=lambda: None, quit_keys=b"q", is_warned=False):
    """Types each lot of keys and waits for its text. Returns how long each text took to show."""
    ours, theirs = pty.openpty()
    fcntl.ioctl(theirs, termios.TIOCSWINSZ, struct.pack("HHHH", 40, 120, 0, 0))
    command = [os.environ["PROGRAM"], "large.design", "large.order"]
    child = subprocess.Popen(command, stdin=theirs, stdout=theirs, stderr=subprocess.PIPE, start_new_session=True)
    try:
        seen, waits = b"", {}
        for keys, expected in script:
            os.write(ours, keys)
            began = time.time()
            while expected not in seen:
                assert time.time() < began + 50, f"it didn't show {expected}"
                if select.select([ours], [], [], 1)[0]:
                    seen += os.read(ours, 1 << 16)
            seen, waits[expected] = seen.partition(expected)[2], time.time() - began
        before_quitting()
        os.write(ours, quit_keys)
        # The runtime also notes there any search that takes long.
        errors = child.communicate(timeout=10)[1].splitlines()
        assert child.returncode == 0 and errors.count(WARNING) == is_warned, errors
        return waits
    finally:
        child.kill()


def regroup_and_save():
    waits = run_and_quit([(b"", b"Preview"), (b"p", WORKING), (b"", b"Regroup all"), (b"\rs", b"Saved")])
    assert waits[WORKING] < waits[b"Regroup all"], "the message has to come before the search"


def touches(start, end, cell):
    """Clips the line to the cell's square, and says whether any of it is left."""
    # Counted in this many parts of the line, each edge is crossed at a whole number.
    parts = 2 * max(abs(end[0] - start[0]), 1) * max(abs(end[1] - start[1]), 1)
    low, high = 0, parts
    for a, b, middle in zip(start, end, cell):
        if a != b:
            enters, leaves = sorted((2 * (middle - a) + side) * parts // (2 * (b - a)) for side in (-1, 1))
            low, high = max(low, enters), min(high, leaves)
    return low <= high


def path(start, end):
    columns, rows = (range(min(a, b), max(a, b) + 1) for a, b in zip(start, end))
    return ((x, y) for x in columns for y in rows if touches(start, end, (x, y)))


def fewest_moves(start, end, is_covered):
    """Returns None if there's no detour."""
    seen, front = set(), {start}
    for moves in range(DETOUR_LIMIT + 1):
        left = DETOUR_LIMIT - moves
        front = {c for c in front - seen if is_covered(c) and abs(c[0] - end[0]) + abs(c[1] - end[1]) <= left}
        if end in front:
            return moves
        seen |= front
        front = {cell for x, y in front for cell in ((x + 1, y), (x - 1, y), (x, y + 1), (x, y - 1))}


def check_detour(line, start, end, is_covered, moves):
    corners = [tuple(map(int, word.split(","))) for word in line.partition(" by ")[2].split()]
    legs = list(zip(corners, corners[1:]))
    assert (corners[0], corners[-1]) == (start, end), line
    assert all((a[0] == b[0]) != (a[1] == b[1]) and all(map(is_covered, path(a, b))) for a, b in legs), line
    assert sum(abs(a[0] - b[0]) + abs(a[1] - b[1]) for a, b in legs) == moves, line


def check_sheet(shapes):
    """Returns the numbers of color changes and jumps."""
    with open("large.order") as file:
        heading, thread_list, step_list = (part.splitlines()[1:] for part in file.read().split("\n\n"))
    steps = [line.split()[1:5] for line in step_list]

    # Each layer is sewn once, in its own thread, and each foundation before its top stitching.
    place = {(name, layer): at for at, (name, layer, _, _) in enumerate(steps)}
    assert len(place) == len(steps) == sum(len(shape["threads"]) for shape in shapes.values())
    assert all(shapes[name]["threads"][layer] == thread for name, layer, thread, _ in steps)
    assert all(at <= place[name, "top"] for (name, _), at in place.items())

    # Every cell has the color that the design gives it.
    last_cover = {cell: at for at, step in enumerate(steps) for cell in shapes[step[0]]["cells"]}
    designed = {cell: shape["threads"]["top"] for shape in shapes.values() for cell in shape["cells"]}
    assert {cell: steps[at][2] for cell, at in last_cover.items()} == designed

    # Both layers of a shape go one way, and a one-way shape goes forward.
    turned = {step[0] for step, line in zip(steps, step_list) if " reversed" in line}
    assert all((step[0] in turned) == (" reversed" in line) for step, line in zip(steps, step_list))
    assert turned and not any(shapes[name]["is_one_way"] for name in turned)

    def link_to(at, backward):
        """How a step is reached if the shapes in `backward` are reversed."""
        (before, layer, loaded, _), (name, _, thread, _) = steps[at - 1], steps[at]
        here = shapes[before]["end" if (layer == "top") != (before in backward) else "start"]
        there = shapes[name]["end" if name in backward else "start"]
        is_covered = lambda cell: last_cover.get(cell, -1) >= at
        if thread != loaded:
            return "change"
        if here == there:
            return "direct"
        if all(map(is_covered, path(here, there))):
            return "hidden"
        moves = fewest_moves(here, there, is_covered)
        if moves is not None and backward is turned:
            check_detour(step_list[at], here, there, is_covered, moves)
        return "jump" if moves is None else "detour"

    # Each step is reached as the sheet says.
    links = ["start"] + [link_to(at, turned) for at in range(1, len(steps))]
    assert links == [step[3] for step in steps]

    # No single f would save a jump, and turning any shape back would add one.
    for name, shape in shapes.items():
        around = {place[name, layer] + after for layer in shape["threads"] for after in (0, 1)} - {0, len(steps)}
        needed = sum(links[at] == "jump" for at in around) + (name in turned)
        if needed and not shape["is_one_way"]:
            assert sum(link_to(at, turned ^ {name}) == "jump" for at in around) >= needed, name

    changes, jumps, hidden = links.count("change"), links.count("jump"), links.count("hidden") + links.count("detour")
    counts = f"{changes:,} color changes, {changes + jumps:,} thread cuts ({jumps:,} jumps), {hidden:,} hidden travels"
    assert heading == [counts], heading
    assert [line.split()[1] for line in thread_list] == [step[2] for step in steps if step[3] in ("start", "change")]
    return changes, jumps


def saved_steps():
    with open("large.order") as file:
        lines = file.read().partition("\nSteps\n")[2].splitlines()
    return [(line.split()[1], line.split()[2], " reversed" in line) for line in lines]


def check_redrawing(shapes):
    """Renames a fifth of the shapes, and gives a foundation to a tenth that had none."""
    renamed, founded = [name for name in shapes if name[-1] in "01"], {name for name in shapes if name[-1] == "2"}
    with open("large.design") as file:
        text = re.sub(r"shape s(\d*[01]) ", r"shape new-s\1 ", file.read())
    with open("large.design", "w") as file:
        file.write(re.sub(r"(shape s\d*2 .*)", r"\1\nfoundation", text))

    expected = []
    for name, layer, is_reversed in saved_steps():
        if name not in renamed:
            expected += [(name, "foundation", is_reversed)] * (name in founded) + [(name, layer, is_reversed)]
    expected += [(f"new-{name}", layer, False) for name in renamed for layer in sorted(shapes[name]["threads"])]

    # Only cells that change are drawn, and the d of "Saved" is already there from "The design".
    run_and_quit([(b"", b"800 steps added, 600 steps dropped."), (b"s", b"Save")])
    assert saved_steps() == expected


def check_rewording():
    """Adds words to every step, removes the design during the run, and saves at the question."""
    with open("large.order") as file:
        saved = file.read()
    with open("large.order", "w") as file:
        file.write("Order for Mrs Smith\n" + re.sub(r"from (.*)", r"or so from \1 go slowly", saved))

    script = [(b"", b"Preview"), (b"q", b"Saving")]
    run_and_quit(script, lambda: os.remove("large.design"), quit_keys=b"y", is_warned=True)
    with open("large.order") as file:
        assert file.read() == saved


# As designed, each has over 2,000 color changes. The searches leave 163 with 597 jumps, and 232 with
# 860, and these bounds allow 5% more. With no detours and no turning, they left 826 and 1,402 jumps.
for has_holes, most_changes, most_jumps in [(False, 171, 626), (True, 243, 903)]:
    shapes = make_design(has_holes)
    regroup_and_save()
    changes, jumps = check_sheet(shapes)
    assert changes <= most_changes and jumps <= most_jumps, (has_holes, changes, jumps)
    check_redrawing(shapes)
    check_rewording()
    os.remove("large.order")
