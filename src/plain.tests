test "the level stays between empty and full" {
  expect levels([-3, 9, -4, -20, 2], 10) == [7, 10, 6, 0, 2]
}

test "a tank that meets an hour's use with its last drop isn't dry" {
  expect dry_spells([-5, -5, 0], 10).is_empty()
}

test "dry hours in a row are one spell, and the record's end ends one" {
  expect dry_spells([-11, -1, 3, -3, -1], 10)
    == [Spell { start: 0, end: 2 }, Spell { start: 4, end: 5 }]
}

test "a record with no hours has no levels or spells" {
  expect levels([], 10).is_empty()
  expect dry_spells([], 10).is_empty()
}
