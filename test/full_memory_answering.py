#!/usr/bin/env python3
"""A last answer still brings its review while memory is full, even on a large or corrected invoice."""
from memory import STORE_REFUSES_FIRST, fill_memory
from relay import LONGEST_NAME, LONGEST_TEXT, Client, run_cases, serving, split_into_most_parts

LINES = range(1, 1001)
PART = "64999 1 1 x"


# ## A first review


def answer_lines(cora, ana, lines):
    """Adds lines to invoice A, each with the most parts and the longest answers."""
    cora.run([f"ADD A {line} 641 20 20 {LONGEST_TEXT}" for line in lines])
    ana.run([split_into_most_parts(job[1], f"642 1 1 {LONGEST_TEXT}") for job in ana.take("JOB", len(lines))])
    ana.run([f"ANSWER {job[1]} {LONGEST_TEXT}" for job in ana.take("JOB", 20 * len(lines))])


def expect_answers(clerk):
    answers = [["ANSWER", "ana", LONGEST_TEXT]] * 19_980 + [["ANSWER", "ana", "fine"]]
    assert clerk.take("ANSWER", len(answers)) == answers


def largest_invoice():
    staff = {"cora": 1, "carl": 1, "ana": 2}
    with serving(staff, STET_MEMORY=STORE_REFUSES_FIRST) as (cora, carl, ana):
        ana.run(["CLAIM 64"])
        cora.run(["OPEN A"])
        for first in range(1, 1000, 9):
            answer_lines(cora, ana, range(first, first + 9))

        cora.run([f"ADD A 1000 64 1 1 {LONGEST_TEXT}", "FINISH A"])
        job = ana.take("JOB", 1)[0][1]
        ana.run([f"ASK {job} {LONGEST_TEXT}"] * 20)
        cora.run([f"REPLY {job}.{question} {LONGEST_TEXT}" for question in range(1, 21)])
        fill_memory(carl)

        for value in ["1", "*"]:
            too_many_parts = "|".join([f"1 1 {value} x"] * 2000)
            assert ana.send([f"SPLIT {job} {too_many_parts}"]) == [["ERR", "over_quota"]]

        ana.run([f"ANSWER {job} fine"])
        expect_answers(cora)

        cora = Client("cora")
        cora.run(["STATUS A", "LIST", "DELETE A"])
        expect_answers(cora)
        assert cora.notices.get(timeout=60) == ["END", "A"]
        expect_answers(cora)
        assert cora.send(["STATUS A"]) == [["ERR", "missing"]]


# ## Later reviews


def answer_jobs(specialist, count):
    specialist.run([f"ANSWER {job[1]} {LONGEST_TEXT}" for job in specialist.take("JOB", count)])


def lengthen_history(cora, ben, job):
    """Returns the job that follows 48 recodes and 20 replies, which has the code 6447."""
    ben.run([f"ASK {job} {LONGEST_TEXT}"] * 20)
    cora.run([f"REPLY {job}.{question} {LONGEST_TEXT}" for question in range(1, 21)])
    ben.run([f"RECODE {int(job) + step} 64{step}" for step in range(48)])
    return ben.take("JOB", 48)[-1][1]


def tenth_review():
    """Every line changes between reviews, and the last answers have the longest histories."""
    staff = {"cora": 1, "carl": 1, LONGEST_NAME: 2, "sue": 3}
    with serving(staff, STET_MEMORY=STORE_REFUSES_FIRST) as (cora, carl, ben, sue):
        ben.run(["CLAIM 64"])
        reviews = []
        for value in range(9):
            start, verb = ("REOPEN", "AMEND") if reviews else ("OPEN", "ADD")
            cora.run([f"{start} A"] + [f"{verb} A {line} 64 20 20 lot {value}" for line in LINES])
            jobs = [job[1] for job in ben.take("JOB", len(LINES))]
            ben.run([f"ANSWER {job} {LONGEST_TEXT}" for job in jobs[1:]])
            ben.run([split_into_most_parts(jobs[0], PART)])
            answer_jobs(ben, 20)
            cora.run(["FINISH A"])
            reviews.append(cora.take_review())

        cora.run(["REOPEN A", "AMEND A 2 64 20 20 x"])
        ben.run([split_into_most_parts(lengthen_history(cora, ben, ben.take("JOB", 1)[0][1]), PART)])
        answer_jobs(ben, 1)
        cora.run([f"DISPUTE A 2 64999 {LONGEST_TEXT}"])

        fill_memory(carl)
        cora.run(["REMOVE A 1", "FINISH A"])
        answer_jobs(ben, 19)
        fill_memory(carl)
        answer_jobs(sue, 1)
        reviews.append(cora.take_review())
        assert reviews[-1][0] == ["REVIEW", "A", "10"]
        assert reviews[-1][-3:] == [["REMOVED", "1"], ["CHANGED", "2"], ["END", "A"]]

        for number, review in enumerate(reviews, 1):
            cora.run([f"SHOW A {number}"])
            assert cora.take_review() == review
        cora.run(["DELETE A"])
        assert cora.send(["SHOW A 1"]) == [["ERR", "missing"]]


def small_lines():
    """A line that the store would pack takes long answers, or moves to the archive."""
    staff = {"cora": 1, "carl": 1, "ben": 2}
    with serving(staff, STET_MEMORY=STORE_REFUSES_FIRST) as (cora, carl, ben):
        ben.run(["CLAIM 64"])
        cora.run(["OPEN A", "ADD A 1 64 20 20 x", "FINISH A"])
        ben.run([split_into_most_parts(ben.take("JOB", 1)[0][1], PART)])
        ben.run([f"ANSWER {job[1]} ok" for job in ben.take("JOB", 20)])
        first = cora.take_review()
        cora.run(["REOPEN A", "ADD A 2 64 20 20 x", "FINISH A"])
        ben.run([split_into_most_parts(lengthen_history(cora, ben, ben.take("JOB", 1)[0][1]), PART)])

        fill_memory(carl)
        cora.run(["REMOVE A 1"])
        answer_jobs(ben, 20)
        assert cora.take_review()[-3:] == [["REMOVED", "1"], ["ADDED", "2"], ["END", "A"]]
        cora.run(["SHOW A 1"])
        assert cora.take_review() == first


if __name__ == "__main__":
    run_cases(largest_invoice, tenth_review, small_lines)
