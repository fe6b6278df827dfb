fn day(number: Int) -> Moment { Moment.epoch() + 24h * number }

fn waiver(count: Size, until_day: Int) -> Waiver {
  Waiver { id: "{until_day}", count, expires: day(until_day), reason: "", granted_by: "mia" }
}

fn inherited(count: Size, spare: Size) -> Budget {
  var budget = Budget { limit: spare }
  budget.inherit(count)
  budget
}

fn Budget.on_day(self, number: Int) -> (Int, Int, Int) {
  (@allowance(day(number)), @room(day(number)), @overdue(day(number)))
}

test "fixes lower the allowance, and new warnings use up the room for good" {
  var budget = inherited(100, spare: 2)
  budget.settle(fixed: 10, added: 0, now: day(0))
  expect budget.on_day(0) == (92, 2, 0)
  budget.settle(fixed: 0, added: 2, now: day(0))
  expect budget.on_day(0) == (92, 0, 0)
  budget.settle(fixed: 92, added: 0, now: day(0))
  expect budget.on_day(0) == (0, 0, 0)
}

test "a waiver ends at its expiry, and what was merged under it is then overdue" {
  var budget = inherited(100, spare: 0)
  budget.grant(waiver(5, until_day: 7))
  budget.settle(fixed: 0, added: 3, now: day(0))
  expect budget.room(day(7) - 1ms) == 2
  expect budget.on_day(7) == (100, 0, 3)
  budget.settle(fixed: 4, added: 0, now: day(8))
  expect budget.on_day(8) == (99, 0, 0)
}

test "fixes pay back the waiver that expires first" {
  var budget = inherited(100, spare: 0)
  budget.grant(waiver(2, until_day: 30))
  budget.grant(waiver(2, until_day: 7))
  budget.settle(fixed: 0, added: 4, now: day(0))
  budget.settle(fixed: 2, added: 0, now: day(1))
  expect budget.on_day(1) == (102, 0, 0)
  expect budget.on_day(7) == (102, 0, 0)
  expect budget.on_day(30) == (100, 0, 2)
}

type Few = Int where 0 <= it <= 4
type Step = merge(Few, Few) | grant(Few, Few) | wait(Few)

test "no history adds more warnings than the spare places and the waivers" (steps: List<Step>) {
  var budget = inherited(6, spare: 2), today = 0, granted = 2, ever_added = 0
  for step in steps {
    match step {
      :merge(fixed, added) => if fixed <= budget.warnings and added <= budget.room(day(today)) {
        budget.settle(fixed, added, day(today))
        ever_added += added
      }
      :grant(count, days) => {
        budget.grant(waiver(count, today + days))
        granted += count
      }
      :wait(days) => today += days
    }

    expect ever_added <= granted
    expect budget.allowance(day(today + 5)) <= 8
  }
}
