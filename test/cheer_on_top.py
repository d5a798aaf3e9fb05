#!/usr/bin/env python3
# Takes pictures of a cheer with each kind of thing open over the board, before it begins and after,
# and fails unless its words look just as they do with nothing open. A scene can't read pixels.
import pathlib, shutil, struct, subprocess, sys, tempfile, zlib

SQUARE = 'tab.click(css(".tile[aria-label^=Toys]"))'
OPENERS = {
    "nothing": "wait(0s)",
    "square": SQUARE,
    "question": SQUARE + '; wait(1s); tab.click(css("dialog button", text: "Free it"))',
    "ticket": 'tab.click("Column 2: Swim")',
}
SET_UP = (
    'all = parkers.the_parkers(); parkers.finish(all.mom, all.mia, ["Dishes", "Beds"]); '
    'parkers.get_ready(all.leo, "Cat"); parkers.get_ready(all.ava, "Toys"); '
    'tab = all.mom.open_tab("/")'
)
WIN = '_ = all.mom.send(Server.squares.approve(parkers.seen(all.mom, "Cat"))); wait(2s)'
GOLD = bytes([0xFF, 0xD4, 0x47])


# The pixels in the middle of a PNG, where the cheer's words are.
def middle_of(path):
    png, at, packed = path.read_bytes(), 8, b""
    while at < len(png):
        size, kind = struct.unpack(">I4s", png[at : at + 8])
        if kind == b"IDAT":
            packed += png[at + 8 : at + 8 + size]
        at += size + 12

    width, height, _, color = struct.unpack(">IIBB", png[16:26])
    step = {2: 3, 6: 4}[color]
    raw, stride, pixels = zlib.decompress(packed), width * step + 1, []
    above = bytearray((width // 2 + 80) * step)
    for y in range(height // 2 + 45):
        method, row = raw[y * stride], bytearray(raw[y * stride + 1 :][: len(above)])
        for i in range(len(row) if method else 0):
            left, corner = (row[i - step], above[i - step]) if i >= step else (0, 0)
            if method == 4:
                guess = min(left, above[i], corner, key=lambda n: abs(left + above[i] - corner - n))
            else:
                guess = (left, above[i], (left + above[i]) // 2)[method - 1]
            row[i] = (row[i] + guess) % 256
        if y >= height // 2 - 45:
            pixels += [row[i : i + 3] for i in range(len(row) - 160 * step, len(row), step)]
        above = row
    return pixels


with tempfile.TemporaryDirectory() as folder:
    copy = pathlib.Path(folder, "app")
    project = pathlib.Path(__file__).resolve().parent.parent
    shutil.copytree(project, copy, ignore=shutil.ignore_patterns(".git", "data", "out", "tmp"))
    shots = {
        (width, f"{name}-{when}-{width}"): f"tab.resize({width}, 800); {steps}"
        for width in (390, 1200)
        for name, opener in OPENERS.items()
        for when, steps in [("before", f"{opener}; {WIN}"), ("after", f"{WIN}; {opener}")]
    }
    lines = [f'{SET_UP}; {steps}; tab.screenshot("{name}")' for (_, name), steps in shots.items()]
    command, script = ["stet", "eval", "src/main.stet"], "\n".join(lines).encode()
    subprocess.run(command, cwd=copy, input=script, stdout=subprocess.DEVNULL, check=True)

    middles = {name: middle_of(copy / f"tmp/screenshots/{name}.png") for _, name in shots}
    covered = [name for width, name in shots if middles[name] != middles[f"nothing-before-{width}"]]
    if any(middles[f"nothing-before-{width}"].count(GOLD) < 5000 for width in (390, 1200)):
        sys.exit("There's no cheer in the middle of the window.")
    if covered:
        sys.exit("Something is over the cheer in: " + ", ".join(covered))
