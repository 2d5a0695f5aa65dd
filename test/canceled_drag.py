#!/usr/bin/env python3
"""Cancels a drag on the large study, while the desk is seconds behind the keys."""
import os
import signal

import large_study

LEFT, RIGHT = b"\x1b[D", b"\x1b[C"

# With no pause, Esc, O and H would be the Home key.
for keys in [(b"h", b"h"), (LEFT, LEFT), (b"O", b"H")]:
    desk = large_study.open_desk("+++ ", "Dragging XII", columns=120, rows=40)
    for press in range(31):
        os.write(desk.terminal, RIGHT if press % 2 else LEFT)
        desk.watch(1 / 30)
    for key in [b"\x1b", *keys, b" "]:
        os.write(desk.terminal, key)
        desk.watch(0.5)

    # The answer to this key shows that the desk has caught up.
    desk.press("s", "set aside")
    desk.stop(signal.SIGINT)
    assert large_study.moved_grades() == [[]] * 5, keys
