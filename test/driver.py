"""Very large and awkward maps, and what the large*.py scripts do with them."""
import contextlib, fcntl, os, pty, random, re, select, struct, subprocess, termios, time

FAR = 50_000_000


def district():
    """A city of 100,000 streets, 20,000 places and 10,000 areas, with 700,000 points."""
    rng = random.Random(1)
    for n in range(100_000):
        x, y = n % 250 * 240, n // 250 * 100
        points = [(x + 40 * step, y + rng.randrange(9) * (step % 6 > 0)) for step in range(7)]
        yield f"{'highway' if y % 2000 == 0 else 'street'} Street {n}", points
    for n in range(30_000):
        x, y = rng.randrange(60_000), rng.randrange(40_000)
        if n % 3:
            yield f"{'village' if n % 100 == 1 else 'landmark'} Place {n}", [(x, y)]
        else:
            yield f"wood Wood {n}", [(x, y), (x + 300, y + 20), (x + 200, y + 250)]


def short_streets(gap):
    """125,000 streets, half of which end `gap` metres from the middle of another."""
    for n in range(62_500):
        x, y = n % 250 * 120, n // 250 * 120
        yield "street", [(x, y), (x + 100, y)]
        yield "street", [(x + 50, y + gap), (x + 50, y + 90)]


def joined():
    return short_streets(1)


def apart():
    return short_streets(2)


def crossed():
    """Each street of a pair passes under or over the other."""
    return short_streets(-9)


def strewn():
    """125,000 streets at random, with bridges everywhere."""
    rng = random.Random(1)
    for _ in range(125_000):
        x, y = rng.randrange(20_000), rng.randrange(20_000)
        yield "street", [(x, y), (x + rng.randrange(-300, 300), y + rng.randrange(-300, 300))]


def grid():
    """125,000 streets of 80 m."""
    for n in range(62_500):
        x, y = n % 250 * 80, n // 250 * 80
        yield "street", [(x, y), (x + 80, y)]
        yield "street", [(x, y), (x, y + 80)]


def comb():
    """One road, on which 125,000 streets end."""
    yield "road", [(0, 0), (1_250_000, 0)]
    for n in range(125_000):
        yield "street", [(10 * n, 1), (10 * n, 50)]


def covered():
    """125,000 streets end on one that's under another all the way."""
    yield "street", [(0, -3), (1_250_010, -3)]
    yield "street", [(0, 0), (1_250_000, 0)]
    for n in range(125_000):
        yield "street", [(10 * n, 0), (10 * n, 50)]


def chain():
    """125,000 streets from end to end, each of which is a leg."""
    for n in range(125_000):
        yield f"street Lane {n}", [(30 * n, n % 2 * 40), (30 * n + 30, 40 - n % 2 * 40)]


def vast():
    """Lines that cross the whole grid, and a shore that's one long zigzag."""
    for n in range(2_000):
        yield f"motorway M{n}", [(-FAR, -FAR + 50_000 * n), (FAR, FAR - 50_000 * n)]
    yield "water Ocean", [(400 * n, n % 2 * (FAR - 400 * n)) for n in range(20_000)]


def one_row():
    """Every name wants the same row, and each comes west of the last."""
    for n in range(15_000):
        yield f"city C{n}", [(-40 * n, 0)]


def piled():
    """Far more places than can be named, all within 40 m."""
    for n in range(100_000):
        yield f"landmark Stopcock {n}", [(n % 40, n // 40 % 40)]


def eastward():
    """One road, whose name is repeated 200,000 times in a row at the closest scales."""
    yield "motorway M", [(-FAR, 0), (FAR, 0)]


def westward():
    yield "motorway M", [(FAR, 0), (-FAR, 0)]


def in_order():
    """150,000 places in one row, which choose where their names go in this order."""
    return [(f"city C{n}", [(200 * n, 0)]) for n in range(150_000)]


def backward():
    return reversed(in_order())


def shuffled():
    places = in_order()
    random.Random(1).shuffle(places)
    return places


@contextlib.contextmanager
def opened(features, **landmarks):
    """Gives a function that types keys, and returns the seconds until some text is drawn."""
    with open("large.map", "w") as file:
        for heading, points in features():
            print(f"{heading}:", *(f"{x},{y}" for x, y in points), file=file)
        for name, point in landmarks.items():
            print(f"landmark {name}: {point}", file=file)

    terminal, child_end = pty.openpty()
    fcntl.ioctl(child_end, termios.TIOCSWINSZ, struct.pack("HHHH", 50, 160, 0, 0))
    program = subprocess.Popen(
        [os.environ["PROGRAM"], "large.map"], stdin=child_end, stdout=child_end, stderr=child_end
    )

    def press(keys, expected):
        started, shown = time.monotonic(), b""
        os.write(terminal, keys.encode())
        while expected.encode() not in re.sub(rb"\x1b\[[0-9;?]*.| ", b"", shown):
            assert select.select([terminal], [], [], 30)[0], f"{keys!r} didn't show {expected}"
            shown += os.read(terminal, 1 << 16)
        assert b"panic" not in shown
        seconds = time.monotonic() - started
        print(f"{features.__name__}: {keys!r} took {seconds:.2f} s")
        return seconds

    try:
        yield press
        press("0?", "symbols")
        os.write(terminal, b"qq")
        while program.poll() is None:
            if select.select([terminal], [], [], 0.1)[0]:
                os.read(terminal, 1 << 16)
        assert program.returncode == 0
    finally:
        program.kill()


def explore(features):
    """Returns how many seconds the map took to open."""
    with opened(features, Needle="107,9") as press:
        opening = press("", "help")
        press("/needle", "landmark")
        press("\r", "┤80m")
        press("+++", "┤20m")
        press("m" + "H" * 20, "Atohere:40mW")
        return opening


def drive(features, finish, straight, length):
    """Each step should take under 1 s, but the machine may be slow or busy."""
    with opened(features, Start="0,0", Finish=finish) as press:
        press("", "help")
        press("/start\rm/finish\rm", straight)
        assert press("w", f",drive{length}") < 5
        assert press("d", "Directions") < 5
        assert press("\r", "▓") < 5
        assert press("+", "┤50m") < 5


def roam(features):
    """Each step should take under 0.5 s, but the machine may be slow or busy."""
    with opened(features) as press:
        assert press("", "help") < 5
        assert press("---?", "symbols") < 5
        assert press("xmL", "Atohere") < 2
        for _ in range(11):
            assert press("c+?", "symbols") < 2
            assert press("xmL", "Atohere") < 2


def expect_same_work(*maps):
    """These are one map written in several ways, so none should take much longer than another."""
    seconds = []
    for features in maps:
        before = os.times().children_user
        explore(features)
        seconds.append(os.times().children_user - before)
    assert max(seconds) < 10 * min(seconds), f"they took {seconds} s"
