#!/usr/bin/env python3
# Sends the built program's picture and verdict to real files, pipes and sockets, by every name.
import os
import socket
import subprocess
from pathlib import Path

OPTIONS = "--plate 24 --controls A1,B6,D2 --drift 0 --edge 4 --plates 2".split()
TOLERANCES = {0: "100", 1: "0"}  # by the exit code that they give


def start(code, out, stdout, stderr=subprocess.PIPE):
    command = [os.environ["PROGRAM"], *OPTIONS, "--tolerance", TOLERANCES[code], "--out", out]
    return subprocess.Popen(command, stdout=stdout, stderr=stderr)


# Each of these returns the exit code, the standard output and the standard error of a run.
def into_file(code, out):
    with open("printed", "wb") as file:
        run = start(code, out, file)
    _, errors = run.communicate()
    return run.returncode, Path("printed").read_bytes(), errors


def into_pipe(code, out):
    run = start(code, out, subprocess.PIPE)
    printed, errors = run.communicate()
    return run.returncode, printed, errors


def into_socket(code, out):
    ours, theirs = socket.socketpair()
    with theirs:
        run = start(code, out, theirs)
    with ours:
        printed = ours.makefile("rb").read()
    _, errors = run.communicate()
    return run.returncode, printed, errors


def picture_and_verdict_arrive_whole_and_apart(code):
    _, verdict, _ = into_pipe(code, "maps.svg")
    picture = Path("maps.svg").read_bytes()
    assert picture.endswith(b"</svg>\n") and verdict.startswith([b"PASS", b"FAIL"][code])

    for capture in [into_file, into_pipe, into_socket]:
        for out in ["-", "/dev/stdout", "/dev/fd/1", "/dev/./stdout", "link-to-stdout"]:
            assert capture(code, out) == (code, picture, verdict), (capture.__name__, out)

        for out in ["maps.svg", "link-to-maps", "stdout"]:
            Path(out).write_bytes(b"an earlier picture")
            assert capture(code, out) == (code, verdict, b""), (capture.__name__, out)
            assert Path(out).read_bytes() == picture, (capture.__name__, out)

    # Standard output is also the file that it was redirected to.
    for out in ["printed", "link-to-printed"]:
        assert into_file(code, out) == (code, picture, verdict), out


def full_disk():
    return open("/dev/full", "wb")


def closed_pipe():
    reader, writer = os.pipe()
    os.close(reader)
    return open(writer, "wb")


def lost_output_exits_with_3(code):
    for broken in [full_disk, closed_pipe]:
        # Standard output has the picture or the verdict, and standard error has whatever is left.
        for out, uses_stderr in [("maps.svg", False), ("-", True), ("/dev/stdout", True)]:
            with broken() as stream:
                run = start(code, out, stream)
            _, errors = run.communicate()
            assert run.returncode == 3, (broken.__name__, out, run.returncode)
            assert errors.startswith(b"platebias: the output was lost"), (broken.__name__, out)

            with broken() as stream:
                run = start(code, out, subprocess.DEVNULL, stream)
            assert run.wait() == (3 if uses_stderr else code), (broken.__name__, out, run.returncode)


os.symlink("/dev/stdout", "link-to-stdout")
os.symlink("maps.svg", "link-to-maps")
os.symlink("printed", "link-to-printed")
for code in TOLERANCES:
    picture_and_verdict_arrive_whole_and_apart(code)
    lost_output_exits_with_3(code)
