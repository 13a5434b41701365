// Several buyers use one learner at the same time, as the README says that tasks should.
import offers { Learner, Offer, Period, Season, Terms }
import sim
import tasks

shared port Seats = Learner { offer, accept, decline, move_close, accepted, open }

data Sale { offer: Offer, paid: Int, at: Moment }

// Asks for an offer three times, and thinks about each for up to twice its lifetime.
fn buy() -> List<Sale> {
  var sales = List<Sale>()
  for _ in 0..3 {
    quote = Seats.offer(Clock.now())
    expect Seats.open() + Seats.accepted() <= 3
    _ = tasks.sleep(Sim.below(5) * 1s)
    offer = quote?.offer else continue

    // The answer is sent twice, and the two race each other and the expiry.
    answers = tasks.map_index(2, _ => answer(offer))
    sales += answers.filter_map(sale => sale)
  }

  sales
}

fn answer(offer: Offer) -> Sale? {
  _ = tasks.sleep(Sim.below(2) * 1ms)
  now = Clock.now()
  if Sim.below(3) == 0 {
    Seats.decline(offer, now) catch _ {}
    return none
  }

  paid = Seats.accept(offer, now) catch _ { return none }
  Sale { offer, paid, at: now }
}

fn three_seats(season: Season? = none) -> Learner {
  Learner(Terms { prices: [10, 20, 30], stock: 3, opportunities: 15, lifetime: 2s, season })
}

test "buyers who act at once get no more than the stock, each at the price that they were offered"
    with Seats = three_seats() {
  sales = simulate(only: [], () => tasks.map_index(5, _ => buy())).flat_map(own => own)
  expect sales.size <= 3 and sales.size == Seats.accepted()
  expect Set.of(sales.map(sale => sale.offer.id)).size == sales.size
  for sale in sales {
    expect sale.paid == sale.offer.price and sale.at < sale.offer.expires
  }
}

// The season is so short that its close cuts every offer short.
fn three_seats_until(closes: Moment) -> Learner {
  season = Season { opens: closes - 3s, periods: [Period { ends: closes, weight: 1 }] }
  Learner(Terms { prices: [10, 20, 30], stock: 3, opportunities: 15, lifetime: 1m, season })
}

test "buyers who race the close get no sale at or after it" {
  simulate(only: [], () => {
    closes = Clock.now() + 3s
    with Seats = three_seats_until(closes) {
      sales = tasks.map_index(5, _ => buy()).flat_map(own => own)
      expect sales.size <= 3 and sales.size == Seats.accepted()
      expect sales.all(sale => sale.paid == sale.offer.price and sale.at < closes)
    }
  })
}

// Waits up to two seconds, and asks to close a second later. Returns that close, and the deadline.
fn close_early() -> (Moment, Moment) {
  _ = tasks.sleep((1 + Sim.below(4)) * 500ms)
  now = Clock.now()
  (now + 1s, Seats.move_close(now + 1s, now))
}

test "buyers who race a move of the close get no offer from then on, nor a sale from the deadline" {
  simulate(only: [], () => {
    opens = Clock.now()
    with Seats = three_seats(Season { opens, periods: [Period { ends: opens + 1h, weight: 1 }] }) {
      (bought, moved) = tasks.all(() => tasks.map_index(5, _ => buy()), () => close_early())
      (closes, deadline) = moved
      sales = bought.flat_map(own => own)
      expect sales.size <= 3 and sales.size == Seats.accepted()
      expect sales.all(sale => sale.paid == sale.offer.price and sale.at < deadline)
      expect sales.all(sale => sale.offer.made < closes)
    }
  })
}
