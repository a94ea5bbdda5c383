#!/usr/bin/env python3
"""Runs the built program, $PROGRAM, on large and awkward grids. An argument scales them up."""
import itertools
import os
import subprocess
import sys
import time

SCALE = int(sys.argv[1]) if len(sys.argv) > 1 else 1


def box(x, y, z, order=(0, 1, 2)):
    """A block whose points are at these x, y and z. `order` says which of them i, j and k follow."""
    return [x, y, z], order


def write_grid(blocks, form=""):
    with open("grid.xyz", "w") as out:
        print(len(blocks), file=out)
        for spans, order in blocks:
            print(*(len(spans[axis]) for axis in order), file=out)
        for spans, order in blocks:
            sizes = [len(spans[axis]) for axis in order]
            for axis in range(3):
                place = order.index(axis)
                repeats = [1, sizes[0], sizes[0] * sizes[1]][place]
                run = "".join(f"{value:{form}} " * repeats for value in spans[axis]) + "\n"
                out.write(run * [sizes[1] * sizes[2], sizes[2], 1][place])


def run(name, labels, options):
    with open("grid.labels", "w") as out:
        out.write("\n".join(labels))
    start = time.monotonic()
    command = [os.environ["PROGRAM"], "grid.xyz", "--labels", "grid.labels", *options]
    result = subprocess.run(command, capture_output=True, text=True)
    print(f"{name}: {time.monotonic() - start:.1f} s")
    return result


def check(name, blocks, *expected, gap=None, form=""):
    write_grid(blocks, form)
    return check_report(name, *expected, gap=gap)


def check_report(name, labels, exit_code, connections, counts, gap=None):
    result = run(name, labels, ["--gap", str(gap)] if gap else [])
    assert (result.returncode, result.stderr) == (exit_code, ""), (result.returncode, result.stderr)

    lines = result.stdout.splitlines()
    assert sum(line.startswith("connected") for line in lines) == 2 * connections
    kinds = ["connected", "labeled", "collapsed", "unmatched", "multiply-claimed"]
    kinds += ["cracked"] if gap else []
    totals = ", ".join(f"{counts.get(kind, 0)} {kind}" for kind in kinds)
    assert lines[-1] == f"# {sum(counts.values())} outer faces: {totals}", lines[-1]
    return result.stdout


def check_lattice(name, count, cells, form=""):
    """A cube of count^3 blocks, each with cells^3 cells, that are turned in all 48 ways."""
    turns = itertools.cycle(
        itertools.product(itertools.permutations(range(3)), itertools.product([1, -1], repeat=3))
    )
    blocks = []
    for corner, (order, signs) in zip(itertools.product(range(count), repeat=3), turns):
        spans = [range(at * cells, (at + 1) * cells + 1)[::sign] for at, sign in zip(corner, signs)]
        blocks.append(box(*spans, order))
    joins = 3 * count**2 * (count - 1)
    counts = {"connected": 2 * joins * cells**2, "unmatched": 6 * (count * cells) ** 2}
    return check(name, blocks, [], 1, joins, counts, form=form)


plain = check_lattice("large blocks", 4 * SCALE, 40)
assert check_lattice("the same, written as 1.000000E+01", 4 * SCALE, 40, form="E") == plain
check_lattice("many blocks", 25 * SCALE, 1)

copies = 20_000 * SCALE
cube = box([0, 1], [0, 1], [0, 1])
check("one block many times", [cube] * copies, [], 1, 0, {"multiply-claimed": 6 * copies})

slab = box(range(200 * SCALE + 1), range(201), [0, 1])
faces = 2 * (200 * SCALE * 201 + 200)
check("a large block twice", [slab] * 2, [], 1, 0, {"multiply-claimed": 2 * faces})

# Every face of kmin is a patch of its own.
side = 300 * SCALE
labels = [f"wall 1 {name}" for name in ["imin", "imax", "jmin", "jmax", "kmax"]]
for i, j in itertools.product(range(1, side + 1), repeat=2):
    labels.append(f"{['black', 'white'][(i + j) % 2]} 1 kmin {i}:{i + 1} {j}:{j + 1} 1:1")
sheet = box(range(side + 1), range(side + 1), [0, 1])
check("a checkerboard of labels", [sheet], labels, 0, 0, {"labeled": 2 * side**2 + 4 * side})

# A million loose faces, with a gap that's only just smaller than the cells.
across, up = range(0, 5000 * SCALE + 1, 10), range(0, 5001, 10)
faces, rims = 250_000 * SCALE, 2000 * (SCALE + 1)
sheets = [box(across, up, [0, 10]), box(across[::-1], up, [11, 21], (2, 0, 1))]
counts = {"cracked": 2 * faces, "unmatched": 2 * faces + rims}
check("cracked sheets", sheets, [], 1, 0, counts, gap=9)

welded = run("welding them", [], ["--gap", "9", "--weld"])
message = f"gridmatch: points moved: {len(across) * len(up)}\n"
assert (welded.returncode, welded.stderr) == (1, message), (welded.returncode, welded.stderr)
with open("grid.xyz", "w") as out:
    out.write(welded.stdout)
check_report("welded sheets", [], 1, 1, {"connected": 2 * faces, "unmatched": 2 * faces + rims})

# A mesh that's one unit deep, so that each face of kmin is within the gap of one of kmax.
counts = {"unmatched": 2 * faces + rims // 2}
check("a shallow sheet", [box(across, up, [0, 1])], [], 1, 0, counts, gap=1)

# A million long triangles, half of which share one corner, and half another.
count = 500_000 * SCALE
with open("grid.xyz", "w") as out:
    zeros, far = "0 " * (count + 1), f"{10 * count} " * (count + 1)
    rim = "".join(f"{10 * i} " for i in range(count + 1))
    print(1, count + 1, 2, 2, (zeros + rim) * 2, (zeros + far) * 2, zeros * 2, far * 2, file=out)
check_report("a fan", [], 1, 0, {"collapsed": count, "unmatched": 3 * count + 2}, gap=9)

# Every block's kmin has the same center.
count = 50_000 * SCALE
nested = [box([-10 * n, 10 * n], [-10 * n, 10 * n], [0, 10]) for n in range(1, count + 1)]
check("nested blocks", nested, [], 1, 0, {"unmatched": 6 * count}, gap=9)
