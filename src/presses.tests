const a = Button.button("a")
const b = Button.pad("b", :up)

test "only what differs is reported, with the releases first" {
  var presses = Presses()
  presses.settle([a], :lifted)
  presses.settle([a], :lifted)
  presses.settle([b], :canceled)
  expect presses.take_changes() == [:pressed(a), :released(a, :canceled), :pressed(b)]
  expect presses.down.keys() == [b]
}

test "a button that's held twice over is pressed once" {
  var presses = Presses()
  presses.settle([a, a], :lifted)
  presses.settle([a], :lifted)
  expect presses.take_changes() == [:pressed(a)]
}

test "a change is only taken once" {
  var presses = Presses()
  presses.settle([a], :lifted)
  _ = presses.take_changes()
  expect presses.take_changes().is_empty()
  presses.settle([], :lifted)
  expect presses.take_changes() == [:released(a, :lifted)]
}
