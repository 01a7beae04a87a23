// The made-up notebook that a first visit opens with. Its dates count back from today, so it always
// has something fresh, something stale, a repaving and a conflict.
import time { Date }
import ./evidence { Kind, TripId }
import ./heights { Height, foot, inch }
import ./notebook { Notebook }
import ./records { Lane, Obstacle, ObstacleId, Reading, Route, RouteId, Structure, Trip }

table Spot | title: Str              | place: Str                     | structure: Structure | lanes: Lane {
  dock     | "Dock Road signals"     | "Dock Rd north, at Front St"   | :signal              | 2
  canal    | "Canal Street arch"     | "Hwy 9 north, mile 2.1"        | :bridge              | 3
  rail     | "Union rail bridge"     | "Hwy 9 north, mile 6.8"        | :bridge              | 3
  exit     | "Exit 14 sign"          | "Hwy 9 north, mile 13.5"       | :gantry              | 3
  miller   | "Miller's Crossing"     | "Route 52 east, mile 3.0"      | :bridge              | 2
  mill     | "Feed mill wires"       | "Route 52 east, mile 9.4"      | :wire                | 2
  quarry   | "Quarry conveyor"       | "Route 52 east, mile 15.2"     | :bridge              | 2
  ridge    | "Ridge Road power line" | "Ridge Rd uphill, at the gate" | :wire                | 1
  school   | "School footbridge"     | "Brook Ave west, at 4th St"    | :bridge              | 2
  yard     | "Substation feeder"     | "Brook Ave west, at the yard"  | :wire                | 1
}

fn Spot.id(self) -> ObstacleId { ObstacleId(Int(self) + 1) }

fn feet(whole: Int, inches: Int) -> Height { whole * foot + inches * inch }

data Outing {
  days_ago: Int,
  title: Text,
  pole: Height,
  cleared: List<(Spot, Lane)>,
  touched: List<(Spot, Lane)> = [],
  measured: List<(Spot, Lane, Height)> = [],
  repaved: List<Spot> = [],
  remarks: Text = "",
}

const outings: List<Outing> = [
  Outing {
    days_ago: 540,
    title: "Crane house to Windy Ridge",
    pole: feet(14, 6),
    cleared: [
      (:dock, 2), (:canal, 2), (:rail, 3), (:exit, 3), (:miller, 2), (:mill, 2), (:quarry, 2),
      (:ridge, 1),
    ],
  },
  Outing {
    days_ago: 470,
    title: "Survey for the tower sections",
    pole: feet(17, 0),
    cleared: [(:dock, 1), (:exit, 1), (:exit, 2), (:ridge, 1)],
    touched: [(:canal, 2), (:rail, 1), (:miller, 1), (:quarry, 1)],
  },
  Outing {
    days_ago: 410,
    title: "Tower base to Windy Ridge",
    pole: feet(15, 9),
    cleared: [
      (:dock, 1), (:canal, 2), (:rail, 1), (:exit, 2), (:miller, 1), (:quarry, 1), (:ridge, 1),
    ],
  },
  Outing {
    days_ago: 280,
    title: "Boiler to the feed mill",
    pole: feet(15, 3),
    cleared: [(:dock, 2), (:canal, 1), (:rail, 2), (:exit, 3), (:miller, 2)],
    touched: [(:canal, 3), (:rail, 3)],
    measured: [(:canal, 3, feet(14, 10))],
    remarks: "The arch drops fast on the right. Stay in the middle.",
  },
  Outing {
    days_ago: 150,
    title: "Nacelle to Windy Ridge",
    pole: feet(16, 2),
    cleared: [
      (:dock, 1), (:canal, 2), (:rail, 1), (:exit, 2), (:miller, 1), (:mill, 1), (:mill, 2),
      (:ridge, 1),
    ],
    touched: [(:rail, 2), (:quarry, 2)],
    remarks: "Went round the conveyor by the haul road.",
  },
  Outing {
    days_ago: 62,
    title: "Transformer to Millbrook",
    pole: feet(16, 5),
    cleared: [(:dock, 2), (:canal, 2), (:school, 1), (:yard, 1)],
    touched: [(:canal, 1)],
    measured: [(:school, 2, feet(16, 9))],
  },
  Outing {
    days_ago: 18,
    title: "Control house to Windy Ridge",
    pole: feet(15, 2),
    cleared: [
      (:dock, 2), (:canal, 2), (:rail, 2), (:exit, 3), (:miller, 2), (:mill, 1), (:quarry, 2),
      (:ridge, 1),
    ],
    touched: [(:mill, 2)],
    repaved: [:miller],
    remarks: "New asphalt under Miller's Crossing. The phone line at the mill is sagging on the right.",
  },
]

fn Outing.trip(self, today: Date) -> Trip {
  Trip {
    id: TripId(@days_ago),
    day: today.plus_days(-@days_ago) else today,
    title: @title,
    remarks: @remarks,
    pole: @pole,
    readings: @cleared.map(((spot, lane)) => spot.reading(lane, :pass, @pole))
      + @touched.map(((spot, lane)) => spot.reading(lane, :strike, @pole))
      + @measured.map(((spot, lane, height)) => spot.reading(lane, :measurement, height)),
    repaved: @repaved.map(spot => spot.id()),
  }
}

fn Spot.reading(self, lane: Lane, kind: Kind, height: Height) -> Reading {
  Reading { obstacle: @id(), lane, kind, height }
}

fn Spot.obstacle(self) -> Obstacle {
  Obstacle { id: @id(), name: @title, place: @place, structure: @structure, lanes: @lanes }
}

fn route(id: Int, name: Str, spots: [Spot]) -> Route {
  Route { id: RouteId(id), name, stops: spots.map(spot => spot.id()) }
}

pub fn example_notebook(today: Date) -> Notebook {
  var book = Notebook()
  book.is_example = true
  {
    for spot in Spot.all { book.save_obstacle(spot.obstacle()) }
    book.save_route(route(1, "Port to Windy Ridge", Spot.all[..8]))
    book.save_route(route(2, "Port to Millbrook substation", [:dock, :canal, :school, :yard]))
    for outing in outings { book.save_trip(outing.trip(today)) }
  } catch _ {
    panic("the example notebook is inconsistent")
  }

  book
}
