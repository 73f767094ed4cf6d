test "the ringmaster starts with all eight powers" {
  expect Powers().held_by(:ringmaster).size == 8
  expect Powers().gift_count() == 0
}

test "a gift moves one power, and can't be made again" {
  var powers = Powers()
  powers.give(:purse, :odile)
  expect powers.give(:purse, :pim) fails AlreadyGiven {}
  expect powers.held_by(:performer(:odile)) == [Power.purse]
  expect powers.held_by(:performer(:pim)).is_empty()
  expect powers.held_by(:ringmaster).size == 7
}
