#!/usr/bin/env python3
"""With memory full, nobody's claims stop others from signing in, making their first 50, or deleting."""
import socket
import time

from memory import RELAY_REFUSES_FIRST, add_short_lines, fill_memory
from relay import LONGEST_TEXT, Client, serving


def claim_most(name, place):
    """Signs a specialist in, who tries for 1,000 prefixes that match no job."""
    specialist = Client(name)
    replies = specialist.send([f"CLAIM {100_000 + place * 1000 + n}" for n in range(1000)])
    assert replies[:50] == [["OK"]] * 50, (place, replies[:50])
    assert all(reply in (["OK"], ["ERR", "try_later"]) for reply in replies)
    assert specialist.send(["CLAIM 100000"]) == [["ERR", "taken"] if place else ["OK"]]
    return specialist


def others_get_in(carl, filler):
    Client("ana").run(["CLAIM 64"] + [f"CLAIM 64{n}" for n in range(49)])
    Client("sue")
    Client("cora")
    carl.run([f"DELETE {filler}"])


OTHERS = {"ana": 2, "sue": 3, "cora": 1}

claimants = {f"s{place}": 2 for place in range(10)}
with serving({"carl": 1}, claimants | OTHERS, STET_MEMORY=RELAY_REFUSES_FIRST) as [carl]:
    filler = fill_memory(carl)
    for place, name in enumerate(claimants):
        claim_most(name, place)
    others_get_in(carl, filler)

# A large staff with the longest names and prefixes makes its claims after the reserve has gone to
# answers. One of them already has 1,000, which have to end when he hangs up.
claimants = {f"{place:0255}": 2 for place in range(80)}
with serving({"carl": 1, "ben": 2}, claimants | OTHERS, STET_MEMORY=RELAY_REFUSES_FIRST) as (carl, ben):
    first, *rest = claimants
    hoarder = claim_most(first, 0)
    ben.run(["CLAIM 29"])
    add_short_lines(carl)
    filler = fill_memory(carl)
    assert not ben.has_room_for(f"ANSWER {job} {LONGEST_TEXT}" for job in range(1, 8001))

    for place, name in enumerate(rest):
        prefixes = [f"7{place:03}{n:012}" for n in range(100)]
        specialist = Client(name)
        specialist.run([f"CLAIM {prefix}" for prefix in prefixes[:50]])
        specialist.has_room_for(f"CLAIM {prefix}" for prefix in prefixes[50:])

    hoarder.socket.shutdown(socket.SHUT_RDWR)
    time.sleep(2)
    ben.run(["CLAIM 100000", "CLAIM 100999"])
    others_get_in(carl, filler)
