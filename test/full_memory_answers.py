#!/usr/bin/env python3
"""Once long answers have used up the memory that they may, their reviews can still be collected."""
import itertools
import socket
import time

from memory import RELAY_REFUSES_FIRST
from relay import LONGEST_TEXT, Client, serving


def answer_until_refused(cora, ana, description):
    ana.run(["CLAIM 64"])
    for invoices in itertools.count(1):
        lines = [f"ADD I{invoices} {line} 640399 10 100 {description}" for line in range(1, 1001)]
        if not cora.has_room_for([f"OPEN I{invoices}", *lines, f"FINISH I{invoices}"]):
            break
    assert ana.has_room_for(f"ANSWER {job} {LONGEST_TEXT}" for job in range(1, 2001))
    assert not ana.has_room_for(f"ANSWER {job} {LONGEST_TEXT}" for job in itertools.count(2001))

    Client("sue")
    review = cora.take_review()
    assert review[0] == ["REVIEW", "I1"] and len(review) == 3002
    cora.socket.shutdown(socket.SHUT_RDWR)
    time.sleep(1)  # so that she's signed out, and doesn't just take over her session
    cora = Client("cora")
    assert cora.take_review() == review
    cora.run(["LIST", "SHOW I1 1"])
    cora.take("INVOICE", 1)
    while cora.take_review() != review:
        pass

    cora.run([f"DELETE I{number}" for number in range(1, invoices)])
    cora.send([f"DELETE I{invoices}"])  # Its OPEN may have been refused.
    cora.run(["OPEN new", "ADD new 1 640399 10 100 shoes", "STATUS new"])
    ana.run([f"ANSWER {cora.take('PENDING', 1)[0][1]} {LONGEST_TEXT}"])


def run_with(memory, description_size):
    with serving({"cora": 1, "ana": 2}, absent={"sue": 3}, STET_MEMORY=memory) as clients:
        answer_until_refused(*clients, "d" * description_size)


if __name__ == "__main__":
    run_with(RELAY_REFUSES_FIRST, description_size=200)
