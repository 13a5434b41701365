// A range allows for every open offer being declined, and for every one being accepted.
import offers { Learner, Offer, Terms }
import ./helpers { at, must_offer, must_quote }

const start = at(0)

fn make_offers(edit learner: Learner, count: Size) -> List<Offer> {
  List.filled_by(count, _ => must_offer(edit learner, start))
}

fn first_point(edit learner: Learner, now: Moment) -> Text {
  point = learner.forecast(now).curve[0]
  "{point.chance.to_fixed(2)}, from {point.low.to_fixed(2)} to {point.high.to_fixed(2)}"
}

test "a range stays wide while people are silent, and narrows as they answer" {
  var learner = Learner(Terms { prices: [50], stock: 1000, opportunities: 1000, lifetime: 24h })
  made = make_offers(edit learner, 100)
  for offer in made[..10] { _ = learner.accept(offer, start) }

  now = start + 10m
  expect first_point(edit learner, now) == "0.91, from 0.06 to 1.00"
  for offer in made[10..50] { learner.decline(offer, now) }
  expect first_point(edit learner, now) == "0.20, from 0.06 to 0.68"
  for offer in made[50..] { learner.decline(offer, now) }
  expect first_point(edit learner, now) == "0.10, from 0.06 to 0.16"
}

test "a quote's range just holds its estimate and both outcomes, with its own offer as open" {
  var learner = Learner(Terms { prices: [10, 20, 30], stock: 99, opportunities: 99, lifetime: 10m })
  var open = List<Offer>()
  for n in 0..18 {
    offer = must_offer(edit learner, start)
    match n % 3 {
      0 => _ = learner.accept(offer, start)
      1 => learner.decline(offer, start)
      else => open.push(offer)
    }
  }

  now = start + each(0m, 4m)
  quote = must_quote(edit learner, now)
  open.push(quote.offer)
  expect Set.of(open.map(offer => offer.level)).size >= 2
  expect quote.forecast == learner.forecast(now)

  var declined = copy learner, accepted = copy learner
  for offer in open {
    declined.decline(offer, now)
    _ = accepted.accept(offer, now)
  }

  (if_no, if_yes) = (declined.forecast(now).curve, accepted.forecast(now).curve)
  for level, point in quote.forecast.curve {
    expect point.low == min(point.chance, min(if_no[level].low, if_yes[level].low))
    expect point.high == max(point.chance, max(if_no[level].high, if_yes[level].high))
  }
}
