#!/usr/bin/env python3
"""Fills the built relay's inbox with the longest messages, first from strangers and then from the
numbers in her book."""
import subprocess
from concurrent.futures import ThreadPoolExecutor

from relay import Client, running_relay

FULL = "ERR full (there's no room for more)"


def set_up(*commands):
    rep = Client("rep")
    for command in commands:
        rep.expect(command)


def messages():
    return Client("rep").listing("MESSAGES")


def reach_voicemail(number):
    caller = Client("gateway")
    caller.expect(f"CALL {number} ".ljust(2048, "x"), "OK voicemail")
    return caller


def leave_message(number):
    return reach_voicemail(number).ask("MESSAGE ".ljust(2048, "x"))


def leave_at_once(numbers):
    with ThreadPoolExecutor(50) as pool:
        return list(pool.map(leave_message, numbers))


def strangers_leave_room():
    set_up("HOURS 00:00 24:00 mon tue wed thu fri sat sun", "AWAY")
    set_up("ACCOUNT acme 100 +1100", "ACCOUNT bolt 10 +1200", "ALWAYS +1900 school")
    assert leave_at_once([f"+7{i}" for i in range(200)] * 50) == ["OK"] * 10_000
    for number, expected in [("+555", FULL), ("withheld", FULL), ("+1100", "OK"), ("+1900", "OK")]:
        reply = leave_message(number)
        assert reply == expected, (number, reply)


def her_callers_fill_the_rest():
    earlier = messages()
    assert len(earlier) == 10_002
    assert " +1900 " in earlier.pop()
    set_up("DELETE 10002")

    # Of 1,050 callers who race for the last 999 places, exactly that many get one.
    numbers = [f"+8{i}" for i in range(21)]
    set_up(f"ACCOUNT many 1 {' '.join(numbers)}")
    replies = leave_at_once(numbers * 50)
    assert (replies.count("OK"), replies.count(FULL)) == (999, 51)
    assert leave_message("+1900") == FULL

    set_up("DELETE 1")
    assert leave_message("+555") == FULL
    assert leave_message("+1900") == "OK"
    later = messages()
    assert len(later) == 11_000 and later[:10_000] == earlier[1:]


def the_book_is_read_when_the_message_is_left():
    dropped, added = reach_voicemail("+1200"), reach_voicemail("+1300")
    set_up("DELETE 2", "ACCOUNT bolt 10 +1300")
    assert dropped.ask("MESSAGE Hello") == FULL
    assert added.ask("MESSAGE Hello") == "OK"


# The relay's own log gets a line for each call that the day has no room for, so it's discarded.
with running_relay(stderr=subprocess.DEVNULL):
    strangers_leave_room()
with running_relay(stderr=subprocess.DEVNULL):
    her_callers_fill_the_rest()
    the_book_is_read_when_the_message_is_left()
