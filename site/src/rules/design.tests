import ./flight { Flight }
import ./samples { picnic, picnic_throws, queue, skim }

test "a design's round has its people, their towers, the lamp and the obstacles, in meters" {
  round = picnic.shared_round(picnic_throws)
  zora = Resident { person: :zora, bearing: 80.0, catch_limit: 11.0, height: 3.0 }
  expect round.title == "Zoë's picnic & pie #2" and not round.previews_whole_flight
  expect round.fixtures == [:tower(80.0, 3.0), :spoke(-120.0, 2.0, 7.0), :tree(40.0, 2.0, 1.0)]
  expect round.orders == [
    Order { dish: :fish, recipient: zora, solution: picnic_throws[0] },
    Order { dish: :pizza, recipient: thrower, solution: picnic_throws[1], lamp: spot(-20.0, 8.0) },
  ]
}

test "a skim past four neighbors has ten contacts" {
  round = queue.trial()
  expect Flight(round, round.orders[0], skim).contacts.map(contact => contact.instant)
    == [69, 156, 244, 331, 1029, 1116, 1204, 1291, 1378, 2000]
}
