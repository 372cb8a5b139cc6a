fn shoes(quantity: values.Quantity, value: values.Value) -> Goods {
  Goods { code: "6403", quantity, value, description: "shoes" }
}

fn share(job: JobNumber, quantity: values.Quantity, value: values.Value) -> Share {
  Share { job, goods: shoes(quantity, value) }
}

fn answer_to(version: Int) -> Answer { Answer { version, author: "ana", text: "fine" } }

test "a split has to add up to the last thousandth and the last cent" {
  var line = Line(shoes(10, 100), 1)
  expect line.divide(1, [share(2, 4, 40), share(3, 6.001, 60)]) fails :unbalanced
  expect line.divide(1, [share(2, 4, 40), share(3, 6, 59.99)]) fails :unbalanced
  expect line.divide(1, []) fails :unbalanced
  expect line == Line(shoes(10, 100), 1)
}

test "a part can be split again, and its shares take its place" {
  var line = Line(shoes(10, 100), 1)
  line.divide(1, [share(2, 4, 40), share(3, 6, 60)])
  line.answer(3, answer_to(1))
  line.divide(2, [share(4, 3.5, 40), share(5, 0.5, 0)])
  expect line.parts.map(part => (part.job, part.answer is none))
    == [(4, true), (5, true), (3, false)]
}

test "an answered part can't be answered again or split" {
  var line = Line(shoes(10, 100), 1)
  line.answer(1, answer_to(1))
  expect line.answer(1, answer_to(1)) fails :stale
  expect line.divide(1, [share(2, 10, 100)]) fails :stale
}

test "an amendment drops splits and answers, and late answers are refused" {
  var line = Line(shoes(10, 100), 1)
  line.divide(1, [share(2, 4, 40), share(3, 6, 60)])
  line.answer(2, answer_to(1))
  line.amend(shoes(12, 120), 4)
  expect line.answer(3, answer_to(1)) fails :stale
  expect line.answer(4, answer_to(1)) fails :stale
  expect line.parts == [Part { job: 4, goods: shoes(12, 120) }]
}

test "a line can have 20 parts, and no more" {
  var line = Line(shoes(20, 20), 1)
  line.divide(1, List.filled_by(20, index => share(index + 2, 1, 1)))
  expect line.divide(2, [share(30, 0.5, 1), share(31, 0.5, 0)]) fails :over_quota
  line.divide(2, [share(30, 1, 1)])
}
