import ./day { Day }
import ./rounds { Round }

// Every landing, from a plan of every leap with the stock that he really has.
fn plainly_found(town: Town, terraces: Terraces, terrace: Size, carried: Stock) -> Set<Landing> {
  var found = Set<Landing>()
  for spot in terraces.all[terrace].spots {
    for side in Side.all {
      for aim in Aim.all {
        leap = flight.plan(town, spot, carried, side, aim)
        if leap.ending is not :landed { continue }
        burst = leap.end().stock.balloons.filter(balloon => balloon.place is :burst(_))
        _ = found.add(Landing {
          terrace: terraces.number_at(leap.end().spot),
          burst: Bunch.of(burst.map(balloon => balloon.color)),
        })
      }
    }
  }

  found
}

// Each stock that he could have, by selling or tying some of the morning's balloons. Of those with
// the same load, it gives the first.
fn stocks_in(today: Day) -> Map<Load, Stock> {
  var stocks: List<Stock> = [today.stock]
  for balloon in today.stock.balloons {
    stocks = stocks.flat_map(before => {
      var tied = copy before, sold = copy before
      _ = tied.hand_over(balloon.color, :tied(today.town.railings[0]))
      if today.town.children.first_where(
        child => child.wants == balloon.color and not sold.has_served(child.spot)
      ) is some(child) {
        _ = sold.hand_over(balloon.color, :sold(child.spot))
      }

      [before, tied, sold]
    })
  }

  var by_load = Map<Load, Stock>()
  for stock in stocks {
    _ = by_load.get_or_insert(
      Load { held: Bunch.of(stock.colors_at(:held)), coins: stock.coins() },
      stock,
    )
  }

  by_load
}

test "the remembered landings are those of every leap, for every load in every town" {
  set_time_limit(120s)  // It plans about a million flights.
  today = each(Round.all).morning()
  terraces = Terraces(today.town)
  var landings = Landings()
  for load, carried in stocks_in(today) {
    for terrace in 0..terraces.all.size {
      remembered = Set.of(landings.from_terrace(today.town, terraces, terrace, load))
      expect remembered == plainly_found(today.town, terraces, terrace, carried)
    }
  }
}
