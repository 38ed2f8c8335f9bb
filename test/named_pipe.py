#!/usr/bin/env python3
"""Puts a named pipe with no writer in place of the design's file, and checks that a save doesn't wait."""
import fcntl, os, pathlib, pty, select, struct, subprocess, termios, time

DESIGN = "thread red #ff0000\nthread blue #0000ff\nshape a red\nSE\nshape b blue at 3,0\nfoundation\nSE\nshape c red at 6,0\nSE"
WARNING = b"Saved, but the design's file has changed. Open it again to update the sheet."
design, order = pathlib.Path("a.design"), pathlib.Path("a.order")


def run_and_quit(keys, expected, once_open=lambda: None):
    ours, theirs = pty.openpty()
    fcntl.ioctl(theirs, termios.TIOCSWINSZ, struct.pack("HHHH", 24, 80, 0, 0))
    command = [os.environ["PROGRAM"], design, order]
    child = subprocess.Popen(command, stdin=theirs, stdout=theirs, start_new_session=True)

    def wait_for(text):
        seen, deadline = b"", time.time() + 10
        while text not in seen:
            assert time.time() < deadline, f"it didn't show {text}, but {seen}"
            if select.select([ours], [], [], 1)[0]:
                seen += os.read(ours, 1 << 16)

    try:
        wait_for(b"Preview")
        once_open()
        os.write(ours, keys)
        wait_for(expected)
        os.write(ours, b"q")
        assert child.wait(timeout=10) == 0
    finally:
        child.kill()


def put_pipe():
    design.unlink()
    os.mkfifo(design)


design.write_text(DESIGN)
run_and_quit(b"\x1b[Ff \x1b[H s", b"Save")
saved = order.read_bytes()
run_and_quit(b"s", WARNING, once_open=put_pipe)
assert order.read_bytes() == saved
