import ./hinted { after_jobs_of, opening_of, work }

test "each job has to be one that a tool could do in its turn" {
  jobs: List<Job> = each(
    [:build(:bench(15)), :build(:landing(15))],
    [:build(:bench(33)), :build(:bench(33))],
    [:take_down(:bench(33))],
    [:take_down(:flight(22, 33))],
  )

  expect carried_out(Game(), jobs) is :snagged(_)
}

test "only the finished village has to be paid for" {
  benches: List<Job> = [:build(:bench(33)), :build(:bench(44)), :build(:bench(55))]
  expect carried_out(Game(), benches) is :snagged(_)
  expect carried_out(Game(), benches + [:take_down(:bench(33))]).found()?.stones_left() == 0
}

test "only the finished village sends anyone home" {
  var game = Game()
  work(edit game, [:build(:flight(55, 64))])
  game.run_until(70)
  expect game.beat(:widow).place == :flight(55, 64)
  cut = carried_out(game, [:take_down(:flight(55, 64))]).found() else panic("it's sound")
  expect sent_home(game, cut) == [:widow]
  mended = carried_out(game, [:take_down(:flight(55, 64)), :build(:flight(55, 64))]).found()
  expect mended?.snapshot() == game.snapshot()
}

test "a plan may leave someone without a round, but may not take one away" {
  expect carried_out(opening_of(2), [:build(:landing(15))]) is :works(_)
  expect carried_out(opening_of(3), [:take_down(:flight(6, 15))]) is :snagged(_)
}

test "a plan may part friends for good, but not strangers" {
  expect carried_out(opening_of(2), [:take_down(:bench(33))]) is :works(_)
  expect carried_out(after_jobs_of(1), [:take_down(:bench(33))]) is :snagged(_)
}

test "a plan may put off the date of two strangers" {
  after = carried_out(after_jobs_of(1), [:take_down(:bench(33)), :build(:bench(73))]).found()
  expect after?.forecast(Pair { first: :baker, second: :widow }) == 1051
}
