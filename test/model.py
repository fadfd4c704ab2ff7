#!/usr/bin/env python3
# Compares the built program, $PROGRAM, with a model that's written from SPEC.md and NOTES.md, and
# shares no code with it. The proofs are about the source, and this runs the processor's own vector
# instructions.
import ipaddress
import os
import random
import subprocess

LAST = 2**32 - 1
MULTICAST = range(0xE0000000, 0xF0000000)
UNICAST = [range(0x01000000, 0x7F000000), range(0x80000000, 0xE0000000)]

# These two RPs have the same hash for this group.
TIED_GROUP, TIED_RPS = 0xEF010203, [0x0A008720, 0x0A0097AC]


def hash_of(group, rp):
    mixed = group << 32 | rp
    mixed = (mixed ^ mixed >> 29) * 0x9E3779B97F4A7C15 % 2**64
    mixed = (mixed ^ mixed >> 32) * 0xD6E8FEB86659FD93 % 2**64
    return mixed >> 32


def dotted(address):
    return str(ipaddress.IPv4Address(address))


def entry(address, length, rp, is_preferred=False):
    size = 2 ** (32 - length)
    first = address - address % size
    return range(first, first + size), length, rp, is_preferred


def answer_line(table, group):
    ranks = [
        (length, is_preferred, hash_of(group, rp), rp, span[0])
        for span, length, rp, is_preferred in table
        if group in span
    ]
    if not ranks:
        return f"{dotted(group)} none"
    length, _, _, rp, first = max(ranks)
    return f"{dotted(group)} {dotted(rp)} {dotted(first)}/{length}"


# Each octet has one, two or three digits.
def any_address(rng):
    return sum(rng.randrange(rng.choice([10, 100, 256])) << shift for shift in (0, 8, 16, 24))


def is_unicast(address):
    return any(address in span for span in UNICAST)


def any_rp(rng):
    if rng.randrange(5) == 0:
        return rng.choice(UNICAST)[rng.choice([0, -1])]
    address = any_address(rng)
    return address if is_unicast(address) else any_rp(rng)


def any_multicast(rng):
    return MULTICAST[any_address(rng) % len(MULTICAST)]


# The ranges nest around a few addresses, and some have more RPs than fit in one quad.
def any_table(rng, count, shortest):
    centers = [MULTICAST[0], MULTICAST[-1]] + [any_multicast(rng) for _ in range(3)]
    table = [entry(TIED_GROUP, 32, rp) for rp in TIED_RPS]
    for _ in range(count):
        address = rng.choice(centers) ^ rng.getrandbits(rng.randint(1, 28))
        length = rng.randint(shortest, 32)
        for _ in range(rng.choice([1, 1, 2, 4, 5, 9])):
            table.append(entry(address, length, any_rp(rng)))
    return table


# Marks about this share of the entries. Some of those stay in the table without the mark too.
def with_marks(rng, table, share):
    marked = []
    for each in table:
        if rng.random() < share:
            marked += [(*each[:3], True)] + [each] * rng.randrange(2)
        else:
            marked.append(each)
    return marked


def groups_for(rng, table):
    groups = {0, LAST, TIED_GROUP} | {any_address(rng) for _ in range(200)}
    groups |= {any_multicast(rng) for _ in range(200)}
    for span, *_ in table:
        groups |= {span[0] - 1, span[0], rng.choice(span), span[-1], span[-1] + 1}
    return rng.sample(sorted(groups), len(groups))


# Most lines are left as the shortcuts expect them.
def as_text(rng, lines):
    forms = ["{}\n"] * 200 + ["{}\r\n", " \t{}\n", "{} # a note\n", "\n# 1.2.3.4\n{}\n"]
    return "".join(rng.choice(forms).format(line) for line in lines).encode()


def write_table(rng, table, name="table"):
    lines = [
        f"{dotted(span[0])}/{length} {dotted(rp)}" + " preferred" * is_preferred
        for span, length, rp, is_preferred in table
    ]
    text = as_text(rng, lines)
    with open(name, "wb") as file:
        file.write(text)
    return text


def check(seed, count, shortest, share):
    rng = random.Random(seed)
    table = with_marks(rng, any_table(rng, count, shortest), share)
    groups = groups_for(rng, table)
    expected = [answer_line(table, group) for group in groups]
    for options in ([], ["--scan"]):
        rng.shuffle(table)
        write_table(rng, table)
        command = [os.environ["PROGRAM"], "lookup", "table"] + options
        output = subprocess.check_output(command, input=as_text(rng, map(dotted, groups)))
        for got, wanted in zip(output.decode().split("\n"), expected + [""], strict=True):
            assert got == wanted, f"seed {seed} {options}: got {got!r}, not {wanted!r}"

    marked = {each[:3] for each in table if each[3]}
    marked_spans = {span for span, _, _ in marked}
    count = len(marked | {each[:3] for each in table if each[0] not in marked_spans})
    output = subprocess.check_output([os.environ["PROGRAM"], "bench", "table", "--groups", "1000"])
    assert output.decode().startswith(f"candidates:  {count:,}\n"), f"seed {seed}: {output}"


# Returns the number of the first line that no router could use, and the word for what's wrong.
def first_impossible(text):
    for number, line in enumerate(text.decode().split("\n"), 1):
        words = line.partition("#")[0].split()
        if not words:
            continue
        if not ipaddress.IPv4Network(words[0]).subnet_of(ipaddress.IPv4Network("224.0.0.0/4")):
            return number, "multicast"
        if not is_unicast(int(ipaddress.IPv4Address(words[1]))):
            return number, "unicast"
    return None


# Puts two entries that may be impossible in a good table, and returns what was wrong, if anything.
def check_refusal(seed, share):
    rng = random.Random(seed)
    table = any_table(rng, rng.choice([0, 5, 100]), 4)
    ends = [end for span in [MULTICAST] + UNICAST for end in (span[0], span[-1])]
    odd = [0, LAST, any_address(rng)] + [end + step for end in ends for step in (-1, 0, 1)]
    for _ in range(2):
        address = rng.choice([any_multicast(rng), rng.choice(odd)])
        rp = rng.choice([any_rp(rng), rng.choice(odd)])
        table.insert(rng.randint(0, len(table)), entry(address, rng.randint(0, 32), rp))

    bad = first_impossible(write_table(rng, with_marks(rng, table, share)))
    options = rng.choice([["lookup"], ["lookup", "--scan"], ["bench", "--groups", "1"]])
    command = [os.environ["PROGRAM"]] + options + ["table"]
    got = subprocess.run(command, input="239.1.2.3\n", capture_output=True, text=True)
    if bad is None:
        assert (got.returncode, got.stderr) == (0, ""), f"seed {seed}: {got}"
        return None

    number, word = bad
    start = f"rp-lookup: line {number} of the table: expected a {word} "
    assert (got.returncode, got.stdout) == (2, ""), f"seed {seed}: {got}"
    assert got.stderr.startswith(start), f"seed {seed}: {got}, not {start!r}"
    return word


# Returns the lines of the report, and those of the list.
def diff_lines(old, new, groups, compared):
    moves = []
    for group in sorted(groups):
        was, now = (answer_line(table, group).split(" ", 1)[1] for table in (old, new))
        if was.split()[0] != now.split()[0]:
            moves.append((dotted(group), f"{was} -> {now}"))

    shared = {}
    for group, change in moves:
        shared.setdefault(change, []).append(group)

    lost = sum(change.endswith("none") for _, change in moves)
    gained = sum(change.startswith("none") for _, change in moves)
    last = f"moved {len(moves)} of {compared}, lost {lost}, gained {gained}"
    report = [f"{change} groups {len(each)} first {each[0]}" for change, each in shared.items()]
    return report + [last], [f"{group} {change}" for group, change in moves] + [last]


def jumbled(rng, lines):
    lines = lines + rng.sample(lines, rng.randint(0, len(lines)))
    return rng.sample(lines, len(lines))


# The model looks up every group that could move. So without a file of groups, the entries that
# differ are narrow, and with one, its ranges are. They cluster on both sides of round addresses.
def check_diff(seed, has_file, share):
    rng = random.Random(seed)
    centers = [MULTICAST[0], MULTICAST[-1]]
    centers += [any_multicast(rng) >> bits << bits for bits in (14, 19, 24)]
    rps = [any_rp(rng) for _ in range(7)]

    def nearby(shortest):
        address = rng.choice(centers) + rng.randint(-300, 300)
        address = min(max(address, MULTICAST[0]), MULTICAST[-1])
        return entry(address, rng.randint(rng.choice([shortest, 23]), 32), rng.choice(rps))

    def entries(shortest):
        found = [nearby(shortest) for _ in range(rng.choice([0, 2, 12]))]
        return [
            (*each[:2], rp, False) for each in found for rp in rng.sample(rps, rng.randint(1, 6))
        ]

    # The `remarked` entries are in both tables, but each table has its own marks on them.
    both = with_marks(rng, entries(4), share)
    only_old, only_new, remarked = (entries(4 if has_file else 23) for _ in range(3))
    old, new = (both + with_marks(rng, own + remarked, share) for own in (only_old, only_new))
    if has_file:
        spans = [nearby(23) for _ in range(rng.choice([1, 20]))]
        singles = [rng.choice([any_address, any_multicast])(rng) for _ in range(100)]
        groups = {group for span, *_ in spans for group in span}
        groups |= {group for group in singles if group in MULTICAST}
        lines = [f"{dotted(span[0])}/{bits}" for span, bits, *_ in spans] + [*map(dotted, singles)]
        options = ["--only", "groups"]
    else:
        groups = {group for span, *_ in only_old + only_new + remarked for group in span}
        lines, options = [], []

    report, listed = diff_lines(old, new, groups, len(groups if has_file else MULTICAST))
    for more, expected in [([], report), (["--list"], listed)] * 2:
        write_table(rng, jumbled(rng, old), "old")
        write_table(rng, jumbled(rng, new), "new")
        with open("groups", "wb") as file:
            file.write(as_text(rng, jumbled(rng, lines)))
        command = [os.environ["PROGRAM"], "diff", "old", "new"] + options + more
        got = subprocess.run(command, capture_output=True, text=True)
        assert (got.returncode, got.stderr) == (int(len(expected) > 1), ""), f"seed {seed}: {got}"
        for line, wanted in zip(got.stdout.split("\n"), expected + [""], strict=True):
            assert line == wanted, f"seed {seed} {command}: got {line!r}, not {wanted!r}"

    return got.returncode


# Gives a few lines comments that are made of line breaks and their parts, and has one of the three
# readers read them. Returns the words that the message has to have, if they're refused.
def check_comments(seed):
    rng = random.Random(seed)
    breaks = [each.encode() for each in "\v\f\x85\u2028\u2029"]
    parts = [bytes([byte]) for byte in b"\xc2\x85\xe2\x80\xa7\xa8\xa9\xff\t#"] + [b"\xe2\x80"]
    parts = parts * 4 + breaks + [b"x" * rng.randrange(100)] * 20
    comments = [b"".join(rng.choices(parts, k=rng.randrange(8))) for _ in range(3)]
    source, contents, arguments = rng.choice([
        ("table", [b"", b"239.0.0.0/8 10.0.0.1"], ["lookup", "lines", "239.1.2.3"]),
        ("input", [b"", b"239.1.2.3"], ["lookup", "empty"]),
        ("groups", [b"", b"139.1.2.3", b"239.1.2.3"], ["diff", "empty", "empty", "--only=lines"]),
    ])
    starts = rng.choices(contents, k=len(comments))
    text = rng.choice([b"\n", b"\r\n"]).join(map(b"#".join, zip(starts, comments)))
    for name, data in [("lines", text), ("empty", b"")]:
        with open(name, "wb") as file:
            file.write(data)

    with open("lines", "rb") as file:
        command = [os.environ["PROGRAM"]] + arguments
        got = subprocess.run(command, stdin=file, capture_output=True, text=True)

    bad = [at for at, comment in enumerate(comments, 1) if any(each in comment for each in breaks)]
    if bad:
        start, words = f"rp-lookup: line {bad[0]} of the {source}: ", "line break"
    elif source == "groups" and b"239.1.2.3" not in starts:
        start, words = "rp-lookup: ", "no multicast group"
    else:
        assert (got.returncode, got.stderr) == (0, ""), f"seed {seed}: {got}"
        return None

    answers = starts[: bad[0] - 1].count(b"239.1.2.3") if source == "input" else 0
    assert (got.returncode, got.stdout) == (2, "239.1.2.3 none\n" * answers), f"seed {seed}: {got}"
    assert got.stderr.startswith(start) and words in got.stderr, f"seed {seed}: {got}"
    return words


assert len({hash_of(TIED_GROUP, rp) for rp in TIED_RPS}) == 1
assert {check_comments(seed) for seed in range(600)} == {None, "line break", "no multicast group"}
for share in (0, 0.3):
    for seed in range(24):
        check(seed, count=[0, 5, 40, 300][seed % 4], shortest=[4, 8, 18][seed % 3], share=share)

    assert {check_refusal(seed, share) for seed in range(300)} == {None, "multicast", "unicast"}
    for has_file in (False, True):
        assert {check_diff(seed, has_file, share) for seed in range(40)} == {0, 1}
