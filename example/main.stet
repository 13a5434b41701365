import offers { Learner, Terms }

fn main() {
  terms = Terms { prices: [20, 30, 40, 50], stock: 4, opportunities: 8, lifetime: 10m }
  var seats = Learner(terms)

  // Each person would pay up to this much, which the learner is never told.
  for budget in [25, 45, 30, 60, 20, 40, 35, 50] {
    quote = seats.offer(Clock.now()) else {
      Console.print("No seat is free")
      continue
    }

    if quote.offer.price <= budget {
      // This fails if it's too late, so call it before you charge them.
      price = seats.accept(quote.offer, Clock.now())
      Console.print("Sold for {price}")
    } else {
      // This frees the seat for the next person.
      seats.decline(quote.offer, Clock.now())
      Console.print("Declined at {quote.offer.price}")
    }
  }

  forecast = seats.forecast(Clock.now())
  Console.print("Seats left over: {forecast.expected_leftover.round()}")
  for point in forecast.curve {
    Console.print("Chance of a yes at {point.price}: {point.chance.to_fixed(2)}")
  }
}
