// Each no holds a unit for a while, so a unit can be offered only so many times. That's its tries,
// and the expected leftover allows for them.
import offers { Learner, Offer, Terms }
import ./helpers { at, leftover_at, must_offer, season, usual }

const crowded = Terms { ..usual, stock: 20, opportunities: 1_000_000 }

// Twenty offers are made at 0, and two are accepted at once. Returns the other eighteen.
fn sell_two_of_twenty(edit learner: Learner) -> List<Offer> {
  var made = List<Offer>()
  for _ in 0..20 { made.push(must_offer(edit learner, at(0))) }
  for offer in made[..2] { _ = learner.accept(offer, at(0)) }
  made[2..]
}

test "the leftover allows for the time that each no holds a unit" {
  var learner = Learner(crowded)
  for offer in sell_two_of_twenty(edit learner)[..9] { learner.decline(offer, at(4)) }
  expect leftover_at(edit learner, 30) == "5.07"
  expect leftover_at(edit learner, 97) == "15.86"
}

test "until the first no, each try takes a lifetime, and only open time counts" {
  // With no answers the chance is a half, and there's time for two tries.
  var learner = Learner(Terms { ..crowded, season: season(80, [(90, 1), (100, 3)]) })
  expect leftover_at(edit learner, each(0, 80)) == "5.00"

  var quiet = Learner(Terms { ..crowded, season: season(80, [(90, 1), (100, 0)]) })
  expect leftover_at(edit quiet, 0) == "10.00"
}

test "noes that take no time leave nothing over in a crowd" {
  var learner = Learner(crowded)
  for offer in sell_two_of_twenty(edit learner) { learner.decline(offer, at(0)) }
  expect leftover_at(edit learner, 30) == "0.00"
  expect leftover_at(edit learner, 97) == "0.00"
}

test "the leftover counts its tries up to a moved close" {
  var learner = Learner(crowded)
  for offer in sell_two_of_twenty(edit learner)[..9] { learner.decline(offer, at(4)) }
  expect leftover_at(edit learner, 30) == "5.07"
  expect learner.move_close(at(65), at(30)) == at(65)
  expect leftover_at(edit learner, 30) == "9.55"
  expect learner.move_close(at(30), at(30)) == at(30)
  expect learner.offer(at(30)) is none
  expect learner.forecast(at(30)).expected_leftover == 18.0
}

test "the tries leave out the periods of weight 0" {
  var learner = Learner(Terms { ..crowded, season: season(0, [(44, 1), (86, 0), (100, 1)]) })
  for offer in sell_two_of_twenty(edit learner)[..9] { learner.decline(offer, at(4)) }
  expect leftover_at(edit learner, 30) == "10.84"
  expect leftover_at(edit learner, 50) == "13.97"
  expect learner.move_close(at(93), at(30)) == at(93)
  expect leftover_at(edit learner, 30) == "12.31"
}

type Tens = Int where 0 <= it <= 9
type Weight = Int where 1 <= it <= 5

// A period with some weight, and the quiet time after it. Each lasts some tens of minutes.
data Stretch { busy: Tens, weight: Weight, quiet: Tens }

test "quiet periods change no forecast, wherever they are" (first: Stretch, rest: List<Stretch>) {
  stretches = [first] + rest
  var packed = List<(Int, Size)>(), spread = List<(Int, Size)>(), times = List<(Int, Int)>()
  var busy_time = 0, all_time = 0
  for Stretch { busy, weight, quiet } in stretches {
    times.push((busy_time + 5, all_time + 5))
    busy_time += 10 + 10 * busy
    all_time += 10 + 10 * busy
    packed.push((busy_time, weight))
    spread.push((all_time, weight))
    if quiet > 0 {
      times.push((busy_time, all_time + 5))
      all_time += 10 * quiet
      spread.push((all_time, 0))
    }
  }

  var without = Learner(Terms { ..crowded, season: season(0, packed) })
  var among = Learner(Terms { ..crowded, season: season(0, spread) })
  for offer in sell_two_of_twenty(edit without) { without.decline(offer, at(9)) }
  for offer in sell_two_of_twenty(edit among) { among.decline(offer, at(9)) }
  for (early, late) in times {
    expect among.forecast(at(late)) == without.forecast(at(early))
  }
}
