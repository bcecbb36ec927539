import ./closures { Closure }
import ./fixtures { hour }
import ./times { Boundary }

// Harvests lots named after their verdicts, and then applies each event at its hour.
fn stock_after(events: [(Int, Event)]) -> Stock {
  var closures = Map<Text, List<Closure>>(), stock = Stock()
  from = Boundary { moment: hour(0) }
  closures["rain"] = [Closure { line: 2, from, reopens: none, purify_hours: 44 }]
  closures["oil"] = [Closure { line: 2, from, reopens: none, purify_hours: none }]
  stock.apply(:harvest("good", "open"), 2, hour(0), closures)
  stock.apply(:harvest("held", "rain"), 3, hour(0), closures)
  stock.apply(:harvest("bad", "oil"), 4, hour(0), closures)
  for index, (at, event) in events { stock.apply(event, 5 + index, hour(at), closures) }
  stock
}

test "a harvest takes the restriction of its own bed" {
  stock = stock_after([])
  expect stock.restriction_of("good") == :cleared
  expect stock.restriction_of("held") == :held(44)
  expect stock.restriction_of("bad") == :barred
}

test "a merge reaches what's split off later, and not what was split off before" {
  stock = stock_after([
    (1, :split("before", "good")),
    (2, :merge("mix", ["good", "held"])),
    (3, :split("between", "mix")),
    (4, :merge("mix", ["bad", "mix"])),
    (5, :split("after", "mix")),
  ])

  expect stock.restriction_of("before") == :cleared
  expect stock.restriction_of("between") == :held(44)
  expect stock.restriction_of("after") == :barred
  expect stock.restriction_of("good") is none and stock.lots["good"] == :merged("mix")
}

test "a restriction passes from tank to tank" {
  stock = stock_after([
    (1, :split("other", "good")),
    (1, :enter("good", "t1")),
    (1, :enter("other", "t2")),
    (2, :enter("bad", "t1")),
    (3, :leave("good", "t1")),
    (3, :enter("good", "t2")),
  ])

  expect stock.restriction_of("other") == :barred and stock.restriction_of("held") == :held(44)
}

test "lots can be split and merged while they purify" {
  stock = stock_after([
    (0, :start("t")),
    (0, :enter("held", "t")),
    (0, :enter("good", "t")),
    (10, :merge("mix", ["held", "good"])),
    (20, :split("early", "mix")),
    (43, :leave("early", "t")),
    (44, :check("t")),
  ])

  expect stock.restriction_of("early") == :held(44) and stock.restriction_of("mix") == :cleared
}

test "events that contradict earlier ones are refused" {
  expect stock_after([(1, :harvest("bad", "open"))]) fails :name_taken("bad")
  expect stock_after([(1, :split("bad", "good"))]) fails :name_taken("bad")
  expect stock_after([(1, :merge("bad", ["good", "held"]))]) fails :name_taken("bad")
  expect stock_after([(1, :split("x", "y"))]) fails :unknown_lot("y")
  expect stock_after([(1, :merge("x", ["good", "x"]))]) fails :unknown_lot("x")
  expect stock_after([(1, :enter("x", "t"))]) fails :unknown_lot("x")
  expect stock_after([(1, :leave("good", "t"))]) fails :not_in_tank("good", "t")
  expect stock_after([(1, :stop("t"))]) fails :not_running("t")
  expect stock_after([(1, :start("t")), (2, :start("t"))]) fails :already_running("t")

  (merged, wet) = (Event.merge("bad", ["good", "bad"]), Event.enter("good", "t"))
  expect stock_after([(1, merged), (2, wet)]) fails :merged_away("good", "bad")
  expect stock_after([(1, merged), (2, :split("x", "good"))]) fails :merged_away("good", "bad")
  expect stock_after([(1, wet), (2, merged)]) fails :apart("bad", "good")
  expect stock_after([(1, wet), (2, :enter("good", "u"))]) fails :still_in_tank("good", "t")
  expect stock_after([(1, wet), (2, :check("t"))]) fails :not_running("t")

  shipped = Event.ship("good", none, "Inn", none)
  expect stock_after([(1, merged), (2, shipped)]) fails :merged_away("good", "bad")
  expect stock_after([(1, wet), (2, shipped)]) fails :tank_left_out("good", "t")
  expect stock_after([(1, :end("good", none)), (1, shipped)]) fails :already_ended("good")
  expect stock_after([(1, :ship("good", "t", "Inn", none))]) fails :not_in_tank("good", "t")
}
