test "a bag gives each entry back as often as it was added" (entries: List<Entry>, other: Entry) {
  var bag = Bag(entries.size)
  for entry in entries + entries { bag.add(entry) }
  for entry in entries { expect bag.remove_one(entry) }

  listed = bag.list()
  expect listed.size == entries.size and bag.size == entries.size
  for entry in listed { expect entries.has(entry) and bag.remove_one(entry) }
  for entry in entries + [other] { expect not bag.remove_one(entry) }
}
