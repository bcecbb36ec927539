import ./fixtures { hour }

// Lot a needs 44 hours, and has been purifying since hour 0.
fn purifying_tank() -> Tank {
  var tank = Tank()
  tank.start(hour(0))
  tank.admit("a", :held(44), hour(0))
  tank
}

test "a purification takes its full time" {
  var early = purifying_tank(), on_time = purifying_tank()
  expect early.release("a", hour(44) - 1s) == :held(44)
  expect on_time.release("a", hour(44)) == :cleared
}

test "plain wet storage purifies nothing" {
  var tank = Tank()
  tank.admit("a", :held(44), hour(0))
  tank.start(hour(100))
  expect tank.release("a", hour(143)) == :held(44)
}

test "hours on either side of a break don't add up" {
  var tank = purifying_tank()
  tank.stop(hour(40))
  tank.start(hour(40))
  tank.check(hour(83))
  expect tank.restriction == :held(44)
  tank.stop(hour(84))
  expect tank.restriction == :cleared
}

test "restricted oysters restart the clock, even if they need fewer hours and leave again" {
  var tank = purifying_tank()
  tank.admit("b", :held(2), hour(40))
  expect tank.release("b", hour(43)) == :held(44)
  tank.check(hour(83))
  expect tank.restriction == :held(44)
  tank.check(hour(84))
  expect tank.restriction == :cleared
}

test "a cleared newcomer needs its own hours, and doesn't restart the others' clock" {
  var tank = purifying_tank()
  tank.admit("b", :cleared, hour(40))
  tank.check(hour(44))
  expect tank.restriction == :held(44)

  var other = copy tank
  expect tank.release("a", hour(44)) == :cleared and tank.restriction == :held(44)
  expect other.release("b", hour(44)) == :held(44) and other.restriction == :cleared
}

test "a finished purification isn't passed on to the next lot" {
  var tank = purifying_tank()
  tank.admit("b", :held(2), hour(44))
  expect tank.restriction == :held(2)
}

test "barred oysters bar the tank until it's empty" {
  var tank = purifying_tank()
  tank.admit("b", :barred, hour(1))
  expect tank.release("b", hour(1)) == :barred
  expect tank.release("a", hour(9000)) == :barred
  tank.admit("c", :cleared, hour(9000))
  expect tank.restriction == :cleared
}

test "a part keeps its parent's hours, and a merged lot has the fewer" {
  var tank = purifying_tank()
  tank.split("part", "a")
  tank.admit("b", :cleared, hour(10))
  tank.merge("a", "b")
  expect tank.release("part", hour(44)) == :cleared
  expect tank.release("a", hour(53)) == :held(44)
}
