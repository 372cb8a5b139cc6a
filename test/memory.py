"""What the full_memory scripts share: their values of STET_MEMORY, and ways to use it up.

The limit decides who refuses a new line first, and so what a case tests (src/memory.stet).
"""
import itertools

from relay import LONGEST_TEXT

# From about 80M up, lines go on until the store itself is full. So this tests that the store lets a
# change through, and it has room for the largest invoice.
STORE_REFUSES_FIRST = "100M"

# The same, for a case with 20,000 short open jobs. With 100M, it would run out of jobs first.
STORE_REFUSES_SOONEST = "80M"

# Below that, the relay stops lines while the store still has room. So this tests the room that the
# relay keeps for answers and the staff, and that reserve is quick to use up.
RELAY_REFUSES_FIRST = "40M"

# Below 40M it stops them sooner still, to leave room for its own code and connections.
CRAMPED = "24M"

SHORT_LINES = [(invoice, line) for invoice in "ABCDEFGH" for line in range(1, 1001)]

filler_names = itertools.count()


def fill_memory(clerk):
    """Adds invoices of 500 lines, and returns the name of the last that was accepted in full."""
    replies = []
    while ["ERR", "try_later"] not in replies:
        assert all(reply == ["OK"] for reply in replies), replies
        name = next(filler_names)
        lines = [f"ADD {name} {line} 84 1 1 {LONGEST_TEXT}" for line in range(1, 501)]
        replies = clerk.send([f"OPEN {name}", *lines])
    return name - 1


def add_short_lines(clerk):
    """Adds SHORT_LINES under the code 29. Once memory is full, they can still grow into its reserve."""
    for invoice, lines in itertools.groupby(SHORT_LINES, lambda key: key[0]):
        clerk.run([f"OPEN {invoice}"] + [f"ADD {invoice} {line} 29 1 1 x" for _, line in lines])
