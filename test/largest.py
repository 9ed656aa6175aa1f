#!/usr/bin/env python3
"""Runs the built relay with a full book, a full day of calls, 1,000 plans and the longest lines.

An argument is the number of full past days to import, which is 1 by default. The forecast uses 20.
"""
import datetime
import sys
import time
from concurrent.futures import ThreadPoolExecutor

from relay import TODAY, Client, running_relay

PAST_DAYS = int(sys.argv[1]) if len(sys.argv) > 1 else 1


def timed_listing(rep, line):
    began = time.monotonic()
    lines = rep.listing(line)
    print(f"{line}: {len(lines)} lines in {time.monotonic() - began:.3f} s")
    return lines


def longest(start, filler):
    return start + filler * ((2048 - len(start)) // len(filler))


def send_all(commands):
    def send_share(first):
        client = Client("rep")
        for command in commands[first::16]:
            client.expect(command)

    with ThreadPoolExecutor(16) as pool:
        list(pool.map(send_share, range(16)))


def fill(rep):
    rep.expect("HOURS 00:00 24:00 mon tue wed thu fri sat sun")
    rep.expect("ALLOWANCE 100")

    # Scores that fall through the evening give the forecast the most work.
    send_all([f"ACCOUNT a{i} {i} +1{i}" for i in range(3000)])
    for age in range(1, PAST_DAYS + 1):
        date = TODAY - datetime.timedelta(age)
        send_all([longest(f"IMPORT {date} 23:{59 - i // 60} +1{i}", " words") for i in range(3000)])

    send_all([longest(f"ACCOUNT a{i} 1000000000 +1{i}", " +999999999999999") for i in range(5000)])
    send_all([longest(f"DEAL a{i} deal 1000000000", " some-keyword") for i in range(5000)])
    send_all([longest(f"ALWAYS +2{i}", " name") for i in range(1000)])
    for command in ["ACCOUNT extra 1", "DEAL a0 extra 1", "ALWAYS +3"]:
        assert rep.ask(command).startswith("ERR full ")


def import_newest_first(rep):
    """Imports a full day in which each call lowers all that its number has been logged with."""
    date = TODAY - datetime.timedelta(PAST_DAYS + 1)
    known = " ".join(f"+4{n:02}" for n in range(20))  # The last 1,000 places are for these.
    send_all([f"ACCOUNT a{i} {2 * i}" for i in range(1, 50)] + [f"ACCOUNT a0 0 {known}"])
    filler = " words" if PAST_DAYS > 1 else " "  # Spaces are trimmed, for a quicker run.
    for prefix, numbers in [("+3", 40), ("+4", 20)]:
        for i in reversed(range(50)):
            starts = [f"IMPORT {date} 12:{i:02} {prefix}{n:02} a{i}" for n in range(numbers)]
            send_all([longest(start, filler) for start in starts])

    calls = timed_listing(rep, f"CALLS {date}")
    assert len(calls) == 3000 and all(" score=0 " in call for call in calls)


def make_plans(rep):
    """Makes long plans of every kind for today, which leave her out only from 20:00 to 23:30."""
    weekday = "mon tue wed thu fri sat sun".split()[TODAY.weekday()]
    starts = [f"{i // 60:02}:{i % 60:02}" for i in range(500)]
    commands = [f"OUT {weekday} {start} 20:00" for start in starts]
    commands += [f"IN today {start} 24:00" for start in starts[:499]]
    send_all([longest(command, " label") for command in commands + ["OUT today 20:00 23:30"]])
    assert rep.ask("OUT mon 23:00 24:00").startswith("ERR full ")


def spend_the_allowance(rep):
    rep.expect("READY")
    names = " ".join(f"a{i}" for i in range(400))
    began = time.monotonic()
    for i in range(100):
        caller = Client("gateway")
        caller.expect(longest(f"CALL +1{i} {names}", " x"), "OK ringing")
        assert rep.read().startswith(f"* RING +1{i} 1000000000 ")
        rep.expect(f"ANSWER +1{i}")
        assert caller.read() == "* ANSWERED"
        caller.expect("SAY " + "x" * 2044)
        assert rep.read() == "* SAID " + "x" * 2044
        caller.expect("HANGUP")
        assert rep.read() == "* ENDED"

    print(f"a whole call: {(time.monotonic() - began) / 100:.3f} s")


def leave_message(i):
    caller = Client("gateway")
    caller.expect(longest(f"CALL +1{i} deal", " words"), "OK voicemail")
    caller.expect(longest("MESSAGE", " words"))


def forget_everyone(rep):
    calls = timed_listing(rep, "CALLS")
    began = time.monotonic()
    assert rep.ask("FORGET +3").startswith("ERR missing ")  # This searches the whole log.
    print(f"FORGET: {time.monotonic() - began:.3f} s")

    send_all([f"FORGET +1{i}" for i in range(3000)])
    assert timed_listing(rep, "CALLS") == calls
    assert all(row.split()[1:] == ["1"] * 100 for row in timed_listing(rep, "BARS")[1:21])
    assert "left 0" in timed_listing(rep, "STATUS")


def check(rep):
    import_newest_first(rep)
    fill(rep)
    make_plans(rep)
    spend_the_allowance(rep)
    with ThreadPoolExecutor(50) as pool:
        list(pool.map(leave_message, range(100, 3000)))

    assert len(timed_listing(rep, "BOOK")) == 11000
    assert len(timed_listing(rep, "CALLS")) == 3000
    assert len(timed_listing(rep, "MESSAGES")) == 2900
    assert len(timed_listing(rep, "PLANS")) == 1000
    bars = timed_listing(rep, "BARS")
    assert [row.count("out") for row in bars] == [0] * 21 + [100] * 4
    assert "left 0" in timed_listing(rep, "STATUS")
    assert timed_listing(rep, "SUMMARY")[2].endswith("(50%)")

    assert bars[1].split()[1] != "1"
    forget_everyone(rep)

    # The day's log is still full, which doesn't stop voicemail or the always-connect list.
    leave_message(4999)
    assert len(timed_listing(rep, "CALLS")) == 3000

    # Nor does being out.
    rep.expect("DROP out today 20:00")
    rep.expect("OUT today 00:00 24:00")
    assert timed_listing(rep, "STATUS")[-1] == "out until 24:00"
    Client("gateway").expect("CALL +20", "OK ringing")


with running_relay() as server:
    check(Client("rep"))
    server.terminate()
    assert server.wait(30) == 0
