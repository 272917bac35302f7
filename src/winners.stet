// Chooses the maps to print. Only this module can make a Winner, and only a Winner can be plotted.
import parallel
import ./frame { Frame }
import ./looks
import ./quadratic { MapName }
import ./routes { Route }
import ./trial

// `frame` fits the points of `route`, apart from rare strays.
pub type Winner {
  pub readonly name: MapName,
  pub readonly exponent: F64,
  pub readonly route: Frozen<Route>,
  pub readonly frame: Frame,
}
  claim trial.judge(@name.map()) is :chaotic(exponent) and identical(exponent, @exponent)
  // This follows from that verdict, and is what the verdict has to mean to a user.
  claim trial.stays_bounded(@name.map(), 4096) and @exponent > 0.01
  // What gets plotted is this map's own orbit, which stays bounded up to its last point.
  claim identical(@route.map, @name.map()) and trial.stays_bounded(@route.map, 4096 + @route.points)
  // It hasn't settled down by then, since its closing points still fill the frame.
  claim looks.detail_of(@frame, @route.closing(65_536)) is not none
  claim frame.around(@route.closing(65_536)) is some(fitted) and identical(fitted, @frame)

const closing_points = 1 << 16

// A winner has no trace of whether it was named or found, or of what was rehearsed beside it.
pub proof fn name_decides_winner(one: Winner, other: Winner) {
  require one.name == other.name and one.route.points == other.route.points
  claim identical(one, other)
}

pub spec fn are_different(winners: [Winner]) -> Bool {
  every i in 0..winners.size {
    every j in 0..i { winners[i].name != winners[j].name }
  }
}

pub table Flaw | complaint: LogLine {
  repeated     | "is given twice, but each sheet or present needs its own map"
  not_chaotic  | "isn't chaotic: it flies apart, collapses to a point or settles into a loop"
  unfit        | "isn't fit to print: it's chaotic at first, but flies apart or ends up drawing too little"
}

pub data Refusal { name: MapName, flaw: Flaw }

// Makes a winner of each map that was asked for by name, or refuses them all. They get the same
// trial and rehearsal as a search's maps do.
pub fn named(names: [MapName], points: Size) -> List<Winner> {
  claim if succeeds { result.size == names.size and are_different(result) }
  claim if succeeds {
    every i, winner in result { winner.name == names[i] and winner.route.points == points }
  }

  for i, name in names {
    invariant every k in 0..i {
      every j in 0..k { names[k] != names[j] }
    }

    if names[..i].has(name) { fail Refusal { name, flaw: :repeated } }
    if trial.judge(name.map()) is not :chaotic(_) { fail Refusal { name, flaw: :not_chaotic } }
  }

  var winners = List<Winner>()
  for i, rehearsed in take rehearse(names, points) {
    invariant winners.size == i and every k in 0..i { winners[k].name == names[k] }

    winners.push(rehearsed else fail Refusal { name: names[i], flaw: :unfit })
  }

  winners
}

// Fills `count` places with the favorites, and then with the first other maps that last for
// `points` points, as far as those go. Every map in `ranked` has to have passed its trial.
pub fn choose(ranked: [MapName], count: Int, points: Size, favorites: [Winner]) -> List<Winner> {
  proved require favorites.size <= count and are_different(favorites)
  proved require every favorite in favorites { favorite.route.points == points }
  claim favorites.size <= result.size <= count and are_different(result)
  claim every i, favorite in favorites { identical(result[i], favorite) }
  claim every winner in result { winner.route.points == points }

  var winners = copy favorites, tried = 0
  while winners.size < count and tried < ranked.size {
    names = ranked[tried..].first_items(with_understudies(min(count - winners.size, ranked.size)))
    tried += names.size
    for rehearsed in take rehearse(names, points) {
      winner = rehearsed else continue
      if winners.size < count and not winners.any(other => other.name == winner.name) {
        winners.push(winner)
      }
    }
  }

  winners
}

// A second round of rehearsals takes as long as the first, so each has some maps to spare.
fn with_understudies(needed: Int) -> Int { (needed + needed / 8 + 2).round_up(routes.width) }

// Some maps are chaotic for a long while, and then fly apart or fall into a loop. So this follows
// the very orbits that will be plotted, and gives none for any that's unfit to print at the end.
fn rehearse(names: [MapName], points: Size) -> List<Winner?> {
  claim are_rehearsals(result, names, points)

  groups = parallel.filled_by(names.size.ceil_div(routes.width), number => {
    rehearse_group(names.chunk_up_to(number, routes.width), points)
  })

  var rehearsed = List<Winner?>()
  for number, group in groups {
    invariant are_rehearsals(rehearsed, names.first_items(number * routes.width), points)

    rehearsed.extend(group)
  }

  rehearsed
}

fn rehearse_group(names: [MapName], points: Size) -> List<Winner?> {
  claim are_rehearsals(result, names, points)

  followed = routes.follow(names.map(name => name.map()), points)
  parallel.filled_by(names.size, lane => admit(names[lane], try followed[lane]))
}

spec fn are_rehearsals(rehearsed: [Winner?], names: [MapName], points: Size) -> Bool {
  rehearsed.size == names.size and every i, outcome in rehearsed {
    if outcome is some(winner) { winner.name == names[i] and winner.route.points == points }
  }
}

fn admit(name: MapName, take route: Route) -> Winner? {
  proved require identical(route.map, name.map())
  claim if result is some(winner) { winner.name == name and winner.route.points == route.points }

  :chaotic(exponent) =
    trial.judge(name.map()) else panic("the screen passed a map that fails its trial")

  closing = route.closing(closing_points)
  fitted = try frame.around(closing)
  if looks.detail_of(fitted, closing) is none { return none }
  Winner { name, exponent, route: Frozen.of(route), frame: fitted }
}
