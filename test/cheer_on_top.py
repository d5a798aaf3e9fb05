#!/usr/bin/env python3
# Takes pictures of a cheer with each kind of thing open over the board, before it begins and after,
# and fails unless its words are gold and the same in each. A scene can't read pixels.
import pathlib, shutil, struct, subprocess, sys, tempfile, zlib

SQUARE = 'tab.click(css(".tile[aria-label^=Toys]"))'
QUESTION = SQUARE + '; wait(1s); tab.click(css("dialog button", text: "Free it"))'

# By how far down the window the cheer's middle then is.
OPENERS = {
    400: {"nothing": "wait(0s)", "ticket": 'tab.click("Column 2: Swim")'},
    95: {"square": SQUARE, "question": QUESTION},
}
SET_UP = (
    'all = parkers.the_parkers(); parkers.finish(all.mom, all.mia, ["Dishes", "Beds"]); '
    'parkers.get_ready(all.leo, "Cat"); parkers.get_ready(all.ava, "Toys"); '
    'tab = all.mom.open_tab("/")'
)
WIN = '_ = all.mom.send(Server.squares.approve(parkers.seen(all.mom, "Cat"))); wait(2s)'
GOLD = bytes([0xFF, 0xD4, 0x47])


# The pixels of a PNG where the cheer's words are.
def words_in(path, middle):
    png, at, packed = path.read_bytes(), 8, b""
    while at < len(png):
        size, kind = struct.unpack(">I4s", png[at : at + 8])
        if kind == b"IDAT":
            packed += png[at + 8 : at + 8 + size]
        at += size + 12

    width, _, _, color = struct.unpack(">IIBB", png[16:26])
    step = {2: 3, 6: 4}[color]
    raw, stride, pixels = zlib.decompress(packed), width * step + 1, []
    above = bytearray((width // 2 + 80) * step)
    for y in range(middle + 45):
        method, row = raw[y * stride], bytearray(raw[y * stride + 1 :][: len(above)])
        for i in range(len(row) if method else 0):
            left, corner = (row[i - step], above[i - step]) if i >= step else (0, 0)
            if method == 4:
                guess = min(left, above[i], corner, key=lambda n: abs(left + above[i] - corner - n))
            else:
                guess = (left, above[i], (left + above[i]) // 2)[method - 1]
            row[i] = (row[i] + guess) % 256
        if y >= middle - 45:
            pixels += [row[i : i + 3] for i in range(len(row) - 160 * step, len(row), step)]
        above = row
    return pixels


with tempfile.TemporaryDirectory() as folder:
    copy = pathlib.Path(folder, "app")
    project = pathlib.Path(__file__).resolve().parent.parent
    shutil.copytree(project, copy, ignore=shutil.ignore_patterns(".git", "data", "out", "tmp"))
    shots = [
        (f"{name}-{when}-{width}", width, middle, steps)
        for width in (390, 1200)
        for middle, openers in OPENERS.items()
        for name, opener in openers.items()
        for when, steps in [("before", f"{opener}; {WIN}"), ("after", f"{WIN}; {opener}")]
    ]
    lines = [
        f'{SET_UP}; tab.resize({width}, 800); {steps}; tab.screenshot("{name}")'
        for name, width, _, steps in shots
    ]
    command = ["nice", "-n", "19", "stet", "eval", "src/main.stet"]
    script = "\n".join(lines).encode()
    subprocess.run(command, cwd=copy, input=script, stdout=subprocess.DEVNULL, check=True)

    first, covered = {}, []
    for name, width, middle, _ in shots:
        words = words_in(copy / f"tmp/screenshots/{name}.png", middle)
        if words != first.setdefault((width, middle), words) or words.count(GOLD) < len(words) / 2:
            covered.append(name)
    if covered:
        sys.exit("Something is over the cheer in: " + ", ".join(covered))
