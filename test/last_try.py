#!/usr/bin/env python3
# Stops the built program, PROGRAM, while a pass is unsaved, by really closing its terminal and by a
# real SIGTERM. It isn't in Stet, since only src/save may use files.
import os
import pty
import signal
import termios


def wait_for(terminal, text):
    shown = b""
    while text not in shown:
        shown += os.read(terminal, 65536)


def start(folder):
    pid, terminal = pty.fork()
    if pid == 0:
        termios.tcsetwinsize(0, (24, 80))
        os.dup2(os.open(f"{folder}.log", os.O_WRONLY | os.O_CREAT), 2)
        os.execv(os.environ["PROGRAM"], ["paddy", "--save", f"{folder}/save"])
    wait_for(terminal, b"Battery")
    return pid, terminal


def check(ending, is_mended):
    folder = f"{ending.name}-{is_mended}"
    open(folder, "w").close()
    pid, terminal = start(folder)
    os.write(terminal, b"\r")
    wait_for(terminal, b"Not saved")
    if is_mended:
        os.remove(folder)

    if ending == signal.SIGHUP:
        os.close(terminal)
    else:
        os.kill(pid, ending)

    assert os.waitstatus_to_exitcode(os.waitpid(pid, 0)[1]) == -ending
    assert os.path.exists(f"{folder}/save") == is_mended
    lost = f"paddy: your latest play wasn't saved, as a file is in the folder's place: {folder}/save\n"
    assert open(f"{folder}.log").read() == ("" if is_mended else lost)


signal.alarm(60)
for ending in (signal.SIGHUP, signal.SIGTERM):
    for is_mended in (True, False):
        check(ending, is_mended)
