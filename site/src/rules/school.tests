import ./small_school { ann, ben, cat, dev, maths_7a, small_school, sue }

test "a duty comes from the person's week, and an empty slot is free" {
  school = small_school()
  expect school.duty(ann, Slot { weekday: 1, period: 1 }) == :teaching(maths_7a)
  expect school.duty(ben, Slot { weekday: 1, period: 2 }) == :planning
  expect school.duty(ben, Slot { weekday: 2, period: 2 }) == :free
}

test "someone who has left keeps their name, and has no lessons and no free periods" {
  var school = small_school()
  school.staff[dev].has_left = true
  expect school.duty(dev, Slot { weekday: 1, period: 2 }) == :off
  expect school.current_staff() == [ann, ben, cat, sue]
  expect school.classes() == ["7A", "8A"]
  expect school.name_of(dev) == "Dev"
  expect school.hire(Person { name: "Eve" }) == StaffId(6)
}

expect small_school().classes() == ["7A", "8A", "10A"]
expect small_school().find("ANN") == ann
expect small_school().find("Anna") is none
expect small_school().staff[ben].subjects() == ["Art", "Games"]
expect small_school().staff[sue].subjects() == ["Art"]
