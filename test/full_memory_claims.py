#!/usr/bin/env python3
"""With memory full, nobody's claims stop others from signing in, making their first 50, or deleting."""
from relay import Client, fill_memory, serving


def claim_most(name, place):
    """Signs a specialist in, who tries for 1,000 prefixes that match no job."""
    specialist = Client(name)
    replies = specialist.send([f"CLAIM {100_000 + place * 1000 + n}" for n in range(1000)])
    assert replies[:50] == [["OK"]] * 50, (place, replies[:50])
    assert all(reply in (["OK"], ["ERR", "try_later"]) for reply in replies)
    return specialist


def others_get_in(carl, filler):
    Client("ana").run(["CLAIM 64"] + [f"CLAIM 64{n}" for n in range(49)])
    Client("sue")
    Client("cora")
    carl.run([f"DELETE {filler}"])


OTHERS = {"ana": 2, "sue": 3, "cora": 1}

claimants = {f"s{place}": 2 for place in range(10)}
with serving({"carl": 1}, claimants | OTHERS, STET_MEMORY="40M") as [carl]:
    filler = fill_memory(carl)
    for place, name in enumerate(claimants):
        claim_most(name, place)
    others_get_in(carl, filler)
