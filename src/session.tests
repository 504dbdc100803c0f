// The mistakes that a session reports, and its limits. The rest of its tests are in stories/.
import ./stories/helpers { on_bad_network }

fn mistake_in(commands: Str) -> Text? {
  var session = on_bad_network(0)
  _ = session.play(commands) catch e { return e.message }
  none
}

expect mistake_in("laptops cat ann") == "ann already has a laptop"
expect mistake_in("split ann | cat") == "no `laptops` line has named cat"
expect mistake_in("restart ann") == "ann's laptop is already running"

expect mistake_in("crash ann; ann: state a: b")
  == "ann's laptop has crashed, and hasn't been restarted"

expect mistake_in("ann: state new: N; bob: prove new by p") == "this laptop has no statement of new"
expect mistake_in("bob: retract lemma by p") == "this laptop has no proof of lemma by bob/p"
expect mistake_in("tick soon") == "expected a whole number from 0 to 2^56"

expect mistake_in("network loss 20 repeat 10 delay 100; network loss 20 repeat 10 delay 101")
  == "expected `network loss 0-99 repeat 0-100 delay 0-100`"

test "there can be 50 laptops over all of the lines, counting those that have crashed" {
  others = List.filled_by(47, index => "a{index}").join(" ")
  full = "laptops {others}; crash ann; laptops fiftieth"
  expect mistake_in("{full}; restart ann") is none
  expect mistake_in("{full}; laptops extra") == "there can be at most 50 laptops"
  expect mistake_in("laptops {others} fiftieth extra") == "there can be at most 50 laptops"
  expect mistake_in("{full}; laptops bob") == "bob already has a laptop"
}

expect mistake_in("explain cat nothing") == "no `laptops` line has named cat"
expect mistake_in("explain ann nothing") == "this laptop has no statement of nothing"
expect mistake_in("explain ann") is some(message) and message.contains("`explain LAPTOP NAME`")
