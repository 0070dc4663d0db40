const new_years_eve = time.Date { year: 2027, month: 12, day: 31 }
const new_year = time.Date { year: 2028, month: 1, day: 1 }
const last_day = time.Date { year: 9999, month: 12, day: 31 }

test "the latest date decides, in any order and with ties" {
  expect after_all([new_year, new_years_eve]) == :on(new_year)
  expect after_all([new_years_eve, new_year, new_year]) == :on(new_year)
  expect after_all([]) == :at_once
}

test "a quake with no date outlasts every date" {
  expect after_all([last_day, none]) == :undated and after_all([none, last_day]) == :undated
  expect not Opening.undated.has_come(last_day)
  expect Opening.at_once.order() < Opening.on(new_years_eve).order() < Opening.on(new_year).order()
  expect Opening.on(last_day).order() < Opening.undated.order()
}

test "a post opens on its date, and not the day before" {
  expect not Opening.on(new_year).has_come(new_years_eve)
  expect Opening.on(new_year).has_come(each(new_year, last_day))
}

test "a quake is released from its date, and never without one" {
  expect is_released(new_year, each(new_year, last_day))
  expect not is_released(new_year, new_years_eve) and not is_released(none, last_day)
}
