// Asking for a forecast, for any time, changes no later offer, sale or forecast.
import offers { Learner, NotOpen, Offer, Terms }
import ./helpers { at, counts_at, estimate_at, leftover_at, must_offer, season, usual }

type Minute = Int where -2 <= it <= 14
type Few = Int where 0 <= it <= 5

// An answer names an offer by how many have been made since.
type Call =
  | offer
  | accept(Few)
  | decline(Few)
  | forecast
  | set_stock(Few)
  | set_opportunities(Few)
  | move_close(Minute)

// Just before the call, one of the two learners is asked for a forecast for the time `look`.
data Step { look: Minute, call: Call, now: Minute }

type Sale { learner: Learner, made: List<Offer> = [] }

// Makes the call, and returns all that the seller is told.
fn Sale.run(edit self, call: Call, now: Moment) -> Text {
  {
    match call {
      :offer => {
        quote = @learner.offer(now) else return "no offer"
        @made.push(quote.offer)
        return "{quote}"
      }
      :accept(back) => if @made.get(@made.size - 1 - back) is some(offer) {
        return "{@learner.accept(offer, now)}"
      }
      :decline(back) => if @made.get(@made.size - 1 - back) is some(offer) {
        @learner.decline(offer, now)
      }
      :forecast => return "{@learner.forecast(now)}"
      :set_stock(stock) => @learner.set_stock(stock, now)
      :set_opportunities(tens) => @learner.set_opportunities(10 * tens, now)
      :move_close(closes) => return "{@learner.move_close(at(closes), now)}"
    }
  } catch refusal {
    return "{refusal}"
  }

  "done"
}

test "a sale that's looked at for any times goes just as one that isn't" (
  seed: Int,
  steps: List<Step>,
) {
  terms = Terms { prices: [10, 20, 30], stock: 5, opportunities: 20, lifetime: 3m }
  in_season = Terms { ..terms, season: season(0, [(4, 2), (10, 1), (12, 0)]) }
  for learner in [Learner(terms, seed), Learner(in_season, seed)] {
    var watched = Sale { learner }, unwatched = Sale { learner }
    for Step { look, call, now } in steps {
      _ = watched.learner.forecast(at(look))
      expect watched.run(call, at(now)) == unwatched.run(call, at(now))
      expect watched.learner.open() == unwatched.learner.open()
    }
  }
}

test "a forecast for a later time counts expired offers as noes, but leaves them open" {
  var learner = Learner(Terms { ..usual, stock: 10 })
  made = List.filled_by(10, _ => must_offer(edit learner, at(0)))
  expect estimate_at(edit learner, 60) == "0.05"
  expect leftover_at(edit learner, 60) == "8.30"
  expect learner.open() == 10

  expect learner.accept(made[0], at(1)) == 50
  expect estimate_at(edit learner, 60) == "0.14"
  expect leftover_at(edit learner, 60) == "5.01"

  expect learner.offer(at(10)) is not none and learner.open() == 1
  expect learner.accept(made[1], at(9)) fails NotOpen { id: 2 }
}

test "a forecast for a later time doesn't move the start of a revised guess" {
  var learner = Learner(usual)
  _ = learner.forecast(at(90))
  learner.set_opportunities(200, at(50))
  expect counts_at(edit learner, [50, 75]) == [200, 17]
}

test "an offer that a forecast counted as expired can still be declined in time" {
  var learner = Learner(Terms { ..usual, stock: 10, opportunities: 1_000_000 })
  first = must_offer(edit learner, at(0))
  second = must_offer(edit learner, at(0))
  learner.decline(first, at(4))

  // The noes took 4 and 10, so the 84 minutes that are left give 12 tries.
  expect estimate_at(edit learner, 16) == "0.17" and leftover_at(edit learner, 16) == "1.12"

  // Now both took 4, which gives 21.
  expect learner.decline(second, at(4)) succeeds
  expect estimate_at(edit learner, 16) == "0.17" and leftover_at(edit learner, 16) == "0.22"
}
