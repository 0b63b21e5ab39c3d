// Spends all that there is, and returns how many slots that was.
fn slots_in(take haste: Haste) -> Int {
  var slots = 0
  while haste.is_allowed() {
    haste.spend_slot()
    slots += 1
  }

  slots
}

test "haste is two slots after a start, however much was saved before it" {
  var haste = Haste(100)
  haste.earn(each(0, 1000), speed: 0)
  haste.renew()
  expect slots_in(haste) == 2
}

test "data earns more haste at a higher speed, up to four slots" {
  (bytes, speed, slots) = each((49, 0, 0), (50, 0, 1), (50, 2, 3), (1000, 5, 4))
  var haste = Haste(100)
  haste.earn(bytes, Speed(speed))
  expect slots_in(haste) == slots
}
