#!/usr/bin/env python3
# Compares the built program, $PROGRAM, with a model that's written from SPEC.md, README.md and
# NOTES.md, and shares no code with it. The proofs are about the source, and this runs the
# processor's own vector instructions.
import ipaddress
import os
import random
import subprocess
from dataclasses import dataclass, replace
from pathlib import Path

LAST = 2**32 - 1
MULTICAST = range(0xE0000000, 0xF0000000)
UNICAST = [range(0x01000000, 0x7F000000), range(0x80000000, 0xE0000000)]

# These two RPs have the same hash for this group.
TIED_GROUP, TIED_RPS = 0xEF010203, [0x0A008720, 0x0A0097AC]


def hash_of(group, rp):
    mixed = group << 32 | rp
    mixed = (mixed ^ mixed >> 29) * 0x9E3779B97F4A7C15 % 2**64
    mixed = (mixed ^ mixed >> 32) * 0xD6E8FEB86659FD93 % 2**64
    return mixed >> 32


def dotted(address):
    return str(ipaddress.IPv4Address(address))


def span_around(address, length):
    size = 2 ** (32 - length)
    first = address - address % size
    return range(first, first + size)


def prefix_length(span):
    return 33 - len(span).bit_length()


def span_text(span):
    return f"{dotted(span.start)}/{prefix_length(span)}"


@dataclass(frozen=True)
class Entry:
    span: range
    rp: int
    is_preferred: bool = False

    def rank(self, group):
        return prefix_length(self.span), self.is_preferred, hash_of(group, self.rp), self.rp

    def line(self):
        return f"{span_text(self.span)} {dotted(self.rp)}" + " preferred" * self.is_preferred


def answer(table, group):
    containing = [entry for entry in table if group in entry.span]
    if not containing:
        return "none"
    winner = max(containing, key=lambda entry: entry.rank(group))
    return f"{dotted(winner.rp)} {span_text(winner.span)}"


# Standbys and repeats are left out.
def candidates(table):
    marked_spans = {entry.span for entry in table if entry.is_preferred}
    return {entry for entry in table if entry.is_preferred or entry.span not in marked_spans}


@dataclass
class Outcome:
    arguments: list
    code: int
    stdout: str
    stderr: str


# Standard input is an open file, or bytes to send through a pipe. The output is decoded by hand,
# since text mode would hide a stray CR.
def run(arguments, stdin=b""):
    source = {"input": stdin} if isinstance(stdin, bytes) else {"stdin": stdin}
    done = subprocess.run([os.environ["PROGRAM"], *arguments], capture_output=True, **source)
    return Outcome(arguments, done.returncode, done.stdout.decode(), done.stderr.decode())


def expect_accepted(seed, got, code=0):
    assert (got.code, got.stderr) == (code, ""), f"seed {seed}: {got}"


def expect_lines(seed, got, lines, code=0):
    expect_accepted(seed, got, code)
    for line, wanted in zip(got.stdout.split("\n"), lines + [""], strict=True):
        assert line == wanted, f"seed {seed} {got.arguments}: got {line!r}, not {wanted!r}"


def expect_refused(seed, got, start, stdout=""):
    assert (got.code, got.stdout) == (2, stdout), f"seed {seed}: {got}"
    assert got.stderr.startswith(f"rp-lookup: {start}"), f"seed {seed}: {got}, not {start!r}"


# Each octet has one, two or three digits.
def any_address(rng):
    return sum(rng.randrange(rng.choice([10, 100, 256])) << shift for shift in (0, 8, 16, 24))


def is_unicast(address):
    return any(address in span for span in UNICAST)


def any_rp(rng):
    if rng.randrange(5) == 0:
        return rng.choice(UNICAST)[rng.choice([0, -1])]
    address = any_address(rng)
    return address if is_unicast(address) else any_rp(rng)


def any_multicast(rng):
    return MULTICAST[any_address(rng) % len(MULTICAST)]


# The ranges nest around a few addresses, and some have more RPs than fit in one quad.
def any_table(rng, count, shortest):
    centers = [MULTICAST[0], MULTICAST[-1]] + [any_multicast(rng) for _ in range(3)]
    table = [Entry(span_around(TIED_GROUP, 32), rp) for rp in TIED_RPS]
    for _ in range(count):
        address = rng.choice(centers) ^ rng.getrandbits(rng.randint(1, 28))
        length = rng.randint(shortest, 32)
        for _ in range(rng.choice([1, 1, 2, 4, 5, 9])):
            table.append(Entry(span_around(address, length), any_rp(rng)))
    return table


# Marks about this share of the entries. Some of those stay in the table without the mark too.
def with_marks(rng, table, share):
    marked = []
    for entry in table:
        if rng.random() < share:
            marked += [replace(entry, is_preferred=True)] + [entry] * rng.randrange(2)
        else:
            marked.append(entry)
    return marked


def groups_for(rng, table):
    groups = {0, LAST, TIED_GROUP} | {any_address(rng) for _ in range(200)}
    groups |= {any_multicast(rng) for _ in range(200)}
    for span in (entry.span for entry in table):
        groups |= {span[0] - 1, span[0], rng.choice(span), span[-1], span[-1] + 1}
    return rng.sample(sorted(groups), len(groups))


# Most lines are left as the shortcuts expect them.
def as_text(rng, lines):
    forms = ["{}\n"] * 200 + ["{}\r\n", " \t{}\n", "{} # a note\n", "\n# 1.2.3.4\n{}\n"]
    return "".join(rng.choice(forms).format(line) for line in lines).encode()


def write_table(rng, table, name="table"):
    text = as_text(rng, [entry.line() for entry in table])
    Path(name).write_bytes(text)
    return text


# Every twelve seeds go through each size of table with each limit on its ranges' width.
def table_for(rng, seed, share):
    table = any_table(rng, count=[0, 5, 40, 300][seed % 4], shortest=[4, 8, 18][seed % 3])
    return with_marks(rng, table, share)


def check_lookup(seed, share):
    rng = random.Random(seed)
    table = table_for(rng, seed, share)
    groups = groups_for(rng, table)
    expected = [f"{dotted(group)} {answer(table, group)}" for group in groups]
    for options in ([], ["--scan"]):
        rng.shuffle(table)
        write_table(rng, table)
        got = run(["lookup", "table"] + options, stdin=as_text(rng, map(dotted, groups)))
        expect_lines(seed, got, expected)


def check_bench(seed, share):
    rng = random.Random(seed)
    table = table_for(rng, seed, share)
    rng.shuffle(table)
    write_table(rng, table)
    got = run(["bench", "table", "--groups", "1000"])
    expect_accepted(seed, got)
    count = len(candidates(table))
    assert got.stdout.startswith(f"candidates:  {count:,}\n"), f"seed {seed}: {got}"


# Returns the number of the first line that no router could use, and the word for what's wrong.
def first_impossible(text):
    for number, line in enumerate(text.decode().split("\n"), 1):
        words = line.partition("#")[0].split()
        if not words:
            continue
        if not ipaddress.IPv4Network(words[0]).subnet_of(ipaddress.IPv4Network("224.0.0.0/4")):
            return number, "multicast"
        if not is_unicast(int(ipaddress.IPv4Address(words[1]))):
            return number, "unicast"
    return None


# Puts two entries that may be impossible in a good table, and returns what was wrong, if anything.
def check_refusal(seed, share):
    rng = random.Random(seed)
    table = any_table(rng, rng.choice([0, 5, 100]), 4)
    ends = [end for span in [MULTICAST] + UNICAST for end in (span[0], span[-1])]
    odd = [0, LAST, any_address(rng)] + [end + step for end in ends for step in (-1, 0, 1)]
    for _ in range(2):
        address = rng.choice([any_multicast(rng), rng.choice(odd)])
        rp = rng.choice([any_rp(rng), rng.choice(odd)])
        place = rng.randint(0, len(table))
        table.insert(place, Entry(span_around(address, rng.randint(0, 32)), rp))

    bad = first_impossible(write_table(rng, with_marks(rng, table, share)))
    options = rng.choice([["lookup"], ["lookup", "--scan"], ["bench", "--groups", "1"]])
    got = run(options + ["table"], stdin=b"239.1.2.3\n")
    if bad is None:
        expect_accepted(seed, got)
        return None

    number, word = bad
    expect_refused(seed, got, f"line {number} of the table: expected a {word} ")
    return word


# Returns the lines of the report, and those of the list.
def diff_lines(old, new, groups, compared):
    moves = []
    for group in sorted(groups):
        was, now = answer(old, group), answer(new, group)
        if was.split()[0] != now.split()[0]:
            moves.append((dotted(group), f"{was} -> {now}"))

    shared = {}
    for group, change in moves:
        shared.setdefault(change, []).append(group)

    lost = sum(change.endswith("none") for _, change in moves)
    gained = sum(change.startswith("none") for _, change in moves)
    last = f"moved {len(moves)} of {compared}, lost {lost}, gained {gained}"
    report = [f"{change} groups {len(each)} first {each[0]}" for change, each in shared.items()]
    return report + [last], [f"{group} {change}" for group, change in moves] + [last]


def jumbled(rng, lines):
    lines = lines + rng.sample(lines, rng.randint(0, len(lines)))
    return rng.sample(lines, len(lines))


# The model looks up every group that could move. So without a file of groups, the entries that
# differ are narrow, and with one, its ranges are. They cluster on both sides of round addresses.
def check_diff(seed, has_file, share):
    rng = random.Random(seed)
    centers = [MULTICAST[0], MULTICAST[-1]]
    centers += [any_multicast(rng) >> bits << bits for bits in (14, 19, 24)]
    rps = [any_rp(rng) for _ in range(7)]

    def nearby(shortest):
        address = rng.choice(centers) + rng.randint(-300, 300)
        address = min(max(address, MULTICAST[0]), MULTICAST[-1])
        span = span_around(address, rng.randint(rng.choice([shortest, 23]), 32))
        return Entry(span, rng.choice(rps))

    def entries(shortest):
        spans = [nearby(shortest).span for _ in range(rng.choice([0, 2, 12]))]
        return [Entry(span, rp) for span in spans for rp in rng.sample(rps, rng.randint(1, 6))]

    # The `remarked` entries are in both tables, but each table has its own marks on them.
    both = with_marks(rng, entries(4), share)
    only_old, only_new, remarked = (entries(4 if has_file else 23) for _ in range(3))
    old, new = (both + with_marks(rng, own + remarked, share) for own in (only_old, only_new))
    if has_file:
        spans = [nearby(23).span for _ in range(rng.choice([1, 20]))]
        singles = [rng.choice([any_address, any_multicast])(rng) for _ in range(100)]
        groups = {group for span in spans for group in span}
        groups |= {group for group in singles if group in MULTICAST}
        lines = [*map(span_text, spans), *map(dotted, singles)]
        options = ["--only", "groups"]
    else:
        groups = {group for entry in only_old + only_new + remarked for group in entry.span}
        lines, options = [], []

    report, listed = diff_lines(old, new, groups, len(groups if has_file else MULTICAST))
    for more, expected in [([], report), (["--list"], listed)] * 2:
        write_table(rng, jumbled(rng, old), "old")
        write_table(rng, jumbled(rng, new), "new")
        Path("groups").write_bytes(as_text(rng, jumbled(rng, lines)))
        got = run(["diff", "old", "new"] + options + more)
        expect_lines(seed, got, expected, code=int(len(expected) > 1))

    return got.code


# Gives a few lines comments that are made of line breaks and their parts, and has one of the three
# readers read them. Returns the words that the message has to have, if they're refused.
def check_comments(seed):
    rng = random.Random(seed)
    breaks = [each.encode() for each in "\v\f\x85\u2028\u2029"]
    parts = [bytes([byte]) for byte in b"\xc2\x85\xe2\x80\xa7\xa8\xa9\xff\t#"] + [b"\xe2\x80"]
    parts = parts * 4 + breaks + [b"x" * rng.randrange(100)] * 20
    comments = [b"".join(rng.choices(parts, k=rng.randrange(8))) for _ in range(3)]
    source, contents, arguments = rng.choice([
        ("table", [b"", b"239.0.0.0/8 10.0.0.1"], ["lookup", "lines", "239.1.2.3"]),
        ("input", [b"", b"239.1.2.3"], ["lookup", "empty"]),
        ("groups", [b"", b"139.1.2.3", b"239.1.2.3"], ["diff", "empty", "empty", "--only=lines"]),
    ])
    starts = rng.choices(contents, k=len(comments))
    text = rng.choice([b"\n", b"\r\n"]).join(map(b"#".join, zip(starts, comments)))
    Path("lines").write_bytes(text)
    Path("empty").write_bytes(b"")
    with open("lines", "rb") as file:
        got = run(arguments, stdin=file)

    bad = [at for at, comment in enumerate(comments, 1) if any(each in comment for each in breaks)]
    if bad:
        start, words = f"line {bad[0]} of the {source}: ", "line break"
    elif source == "groups" and b"239.1.2.3" not in starts:
        start, words = "", "no multicast group"
    else:
        expect_accepted(seed, got)
        return None

    answers = starts[: bad[0] - 1].count(b"239.1.2.3") if source == "input" else 0
    expect_refused(seed, got, start, stdout="239.1.2.3 none\n" * answers)
    assert words in got.stderr, f"seed {seed}: {got}"
    return words


assert len({hash_of(TIED_GROUP, rp) for rp in TIED_RPS}) == 1
assert {check_comments(seed) for seed in range(600)} == {None, "line break", "no multicast group"}
for share in (0, 0.3):
    for seed in range(24):
        check_lookup(seed, share)
        check_bench(seed, share)

    assert {check_refusal(seed, share) for seed in range(300)} == {None, "multicast", "unicast"}
    for has_file in (False, True):
        assert {check_diff(seed, has_file, share) for seed in range(40)} == {0, 1}
