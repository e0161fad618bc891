// The rounds, in the order that they're played. Saved stars are filed under a round's title.
import ./aim { Aim }
import ./resident { Resident }
import ./round { Dish, Order, Round, thrower }
import ./station { spot }
import ./vector { Vector }

pub const rounds: List<Round> = [
  Round {
    title: "Next door",
    story: "Lob the soup into Mina's circle. Just this once, the dots show the whole flight.",
    orders: [lunch(:soup, Resident { person: :mina, bearing: 45.0, catch_limit: 12.0 }, 15, 99)],
    fixtures: [:tree(-100.0, 3.2, 1.5), :tree(140.0, 2.6, 1.3)],
    previews_whole_flight: true,
  },
  Round {
    title: "Against the spin",
    story: "Throw to the left and the parcel turns light, and floats. Throw to the right and it sinks.",
    orders: [
      lunch(:salad, Resident { person: :priya, bearing: -100.0, catch_limit: 12.0 }, -85, 105),
      lunch(:sandwich, Resident { person: :mina, bearing: 60.0, catch_limit: 13.0 }, 0, 112),
    ],
    fixtures: [:tree(130.0, 3.2, 1.6)],
  },
  Round {
    title: "Gently does it",
    story: "Odile is ninety-one, and won't touch anything fast. Find a soft way over the tree.",
    orders: [
      lunch(:croissant, Resident { person: :odile, bearing: -55.0, catch_limit: 6.5 }, -57, 53),
    ],
    fixtures: [:tree(-28.0, 2.0, 1.1), :tree(80.0, 3.4, 1.6), :tree(-160.0, 2.8, 1.4)],
  },
  Round {
    title: "The upstairs neighbor",
    story: "Wen lives on your ceiling. The hub is in the way, but nothing flies straight in here.",
    orders: [lunch(:pizza, Resident { person: :wen, bearing: 180.0, catch_limit: 14.0 }, -69, 131)],
    fixtures: [:tree(-60.0, 2.0, 1.2), :tree(100.0, 3.0, 1.5)],
  },
  Round {
    title: "The orchard",
    story: "It's picking day, and two of the pickers are deep among the trees.",
    orders: [
      lunch(:sandwich, Resident { person: :priya, bearing: -135.0, catch_limit: 15.0 }, -73, 143),
      lunch(:fish, Resident { person: :mina, bearing: 105.0, catch_limit: 14.0 }, -54, 120),
    ],
    fixtures: [
      :tree(-72.0, 1.7, 1.0), :tree(-50.0, 1.6, 0.9), :tree(-162.0, 3.8, 1.7),
      :tree(150.0, 2.4, 1.4), :tree(55.0, 2.4, 1.3),
    ],
  },
  Round {
    title: "Mind the spokes",
    story: "Each spoke has one opening. Thread it.",
    orders: [
      lunch(:soup, Resident { person: :priya, bearing: -115.0, catch_limit: 14.0 }, -78, 134),
      lunch(:salad, Resident { person: :wen, bearing: 82.0, catch_limit: 15.0 }, -5, 142),
    ],
    fixtures: [:spoke(-70.0, 1.5, 6.0), :spoke(50.0, 6.0, 11.0), :spoke(170.0, 3.0, 7.0)],
  },
  Round {
    title: "The lookout",
    story: "Zora needs both hands for her telescope. Luckily, a parcel slows as it climbs.",
    orders: [
      lunch(
        :fish,
        Resident { person: :zora, bearing: 70.0, height: 5.0, catch_limit: 8.0 },
        -31,
        100,
      ),
    ],
    fixtures: [:tower(70.0, 5.0), :tree(-50.0, 3.0, 1.5), :tree(-130.0, 2.6, 1.4)],
  },
  Round {
    title: "Go long",
    story: "Juno skates off as you throw. Send it her way, and it will seem slow to her.",
    orders: [
      lunch(
        :pizza,
        // She stops about 2.6 m short of the spoke.
        Resident { person: :juno, bearing: -60.0, pace: -4.0, stops_at: 14.0, catch_limit: 4.5 },
        -90,
        72,
      ),
    ],
    fixtures: [:spoke(60.0, 3.0, 8.0)],
  },
  Round {
    title: "Boomerang",
    story: "Your own lunch has gone cold. Loop it through the heat lamp, and catch it yourself.",
    orders: [own_lunch(:soup, spot(-5.0, 7.5), -38, 69)],
    fixtures: [:tree(-90.0, 3.0, 1.5), :tree(70.0, 2.6, 1.4), :tree(170.0, 3.2, 1.6)],
  },
  Round {
    title: "Round the hub",
    story: "The lamp has moved to the far side. Go all the way round the hub, and home again.",
    orders: [own_lunch(:croissant, spot(180.0, 8.8), -71, 95)],
    fixtures: [:tree(-100.0, 2.6, 1.4), :tree(110.0, 2.6, 1.4)],
  },
  Round {
    title: "Stand still",
    story: "What if the parcel stayed where it is, and the whole station went round?",
    orders: [own_lunch(:sandwich, spot(180.0, 2.6), -90, 76)],
    fixtures: [:spoke(-120.0, 0.4, 5.0), :spoke(120.0, 0.4, 5.0)],
  },
  Round {
    title: "Rush hour",
    story: "Everyone wants lunch at once, and so do you.",
    orders: [
      lunch(:salad, Resident { person: :odile, bearing: -65.0, catch_limit: 7.0 }, -90, 61),
      lunch(
        :fish,
        Resident { person: :zora, bearing: 60.0, height: 4.0, catch_limit: 9.0 },
        -22,
        99,
      ),
      lunch(:croissant, Resident { person: :wen, bearing: 145.0, catch_limit: 14.0 }, -61, 130),
      own_lunch(:pizza, spot(-25.0, 8.0), -45, 77),
    ],
    fixtures: [
      :tower(60.0, 4.0), :spoke(-100.0, 4.0, 9.5), :tree(105.0, 2.2, 1.2), :tree(-150.0, 2.2, 1.2),
    ],
  },
]

pub fn index_of(title: Str) -> Int? { rounds.find_where(round => round.title == title) }

// The last two numbers are the angle and the speed of a throw that works.
fn lunch(dish: Dish, recipient: Resident, angle: Int, speed: Int) -> Order {
  Order { dish, recipient, solution: Aim { angle, speed } }
}

fn own_lunch(dish: Dish, lamp: Vector, angle: Int, speed: Int) -> Order {
  Order { ..lunch(dish, thrower, angle, speed), lamp }
}
