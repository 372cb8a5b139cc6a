"""Builds invoices of any shape, and checks that they can be deleted while memory is full."""
import dataclasses

from memory import STORE_REFUSES_FIRST, fill_memory
from relay import LONGEST_TEXT, serving


@dataclasses.dataclass
class Shape:
    lines: int
    text: str = "x"
    recodes: int = 0
    parts: int = 1
    questions: int = 0  # about each part
    has_replies: bool = False
    earlier_reviews: int = 0  # Each has lines of its own.
    is_answered: bool = True


def draw_shape(rng):
    parts = rng.choice([1, 1, 2, 20])
    return Shape(
        lines=rng.randint(1, 200 // parts),
        text=LONGEST_TEXT[: rng.choice([1, 5, 30, 500])],
        recodes=rng.randint(0, 2),
        parts=parts,
        questions=rng.randint(0, 2),
        has_replies=rng.random() < 0.5,
        earlier_reviews=rng.choice([0, 0, 1]),
        is_answered=rng.random() < 0.7,
    )


def add_lines(cora, ana, invoice, lines, shape):
    cora.run([f"ADD {invoice} {line} 64 {shape.parts} 1 {shape.text}" for line in lines])
    for step in range(shape.recodes):
        ana.run([f"RECODE {job[1]} 64{step}" for job in ana.take("JOB", len(lines))])
    if shape.parts > 1:
        parts = "|".join([f"6499 1 * {shape.text}"] * shape.parts)
        ana.run([f"SPLIT {job[1]} {parts}" for job in ana.take("JOB", len(lines))])

    jobs = [job[1] for job in ana.take("JOB", len(lines) * shape.parts)]
    for question in range(1, shape.questions + 1):
        ana.run([f"ASK {job} {shape.text}" for job in jobs])
        if shape.has_replies:
            cora.run([f"REPLY {job}.{question} {shape.text}" for job in jobs])
    return jobs


def build(cora, ana, invoice, shape):
    cora.run([f"OPEN {invoice}"])
    for review in range(shape.earlier_reviews + 1):
        is_earlier = review < shape.earlier_reviews
        lines = range(review * shape.lines + 1, (review + 1) * shape.lines + 1)
        for first in range(0, len(lines), 25):  # A short desk is quicker.
            jobs = add_lines(cora, ana, invoice, lines[first : first + 25], shape)
            if is_earlier or shape.is_answered:
                ana.run([f"ANSWER {job} {shape.text}" for job in jobs])
        cora.run([f"FINISH {invoice}"])
        if is_earlier:
            cora.run([f"REOPEN {invoice}"] + [f"REMOVE {invoice} {line}" for line in lines])


def delete_each(shapes, clerk, name_size):
    """Expects that each invoice can be deleted, and leaves nothing to the next of its name."""
    invoices = [f"{number:0{name_size}}" for number in range(len(shapes))]
    with serving({clerk: 1, "carl": 1, "ana": 2}, STET_MEMORY=STORE_REFUSES_FIRST) as (cora, carl, ana):
        ana.run(["CLAIM 64"])
        for invoice, shape in zip(invoices, shapes):
            build(cora, ana, invoice, shape)

        for invoice, shape in zip(invoices, shapes):
            filler = fill_memory(carl)
            replies = cora.send([f"DELETE {invoice}"])
            assert replies == [["OK"]], (shape, replies)

        carl.send([f"DELETE {name}" for name in range(filler + 1)])
        cora.run(["OPEN mark", "FINISH mark"])
        while cora.take_review()[0] != ["REVIEW", "mark"]:
            pass
        for invoice in invoices:
            cora.run([f"OPEN {invoice}", f"FINISH {invoice}"])
            assert cora.take_review() == [["REVIEW", invoice], ["END", invoice]]
