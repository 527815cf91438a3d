// Examples of the limits that README.md gives. The owner has chosen to keep each of these answers.
import pulses { Address, Button, Event, Protocol, Receiver, Rejection }
import ../testing/remote
import ../testing/samples { garage, stereo, tuner }
import ./helpers { ending_at, hear, timeline }

const up = Button { protocol: 0, code: 0x12 }
const garage_up = remote.burst(garage, up.code)

test "a mistimed frame that fits another protocol leaves its repeats to the button before it" {
  rival = Protocol { ..garage, header: [6000, 2000], repeat: [] }
  misread = Button { protocol: 1, code: 0x13 }
  var mistimed = remote.burst(garage, 0x13)
  mistimed[0] = 5_100
  bursts = ending_at(garage_up, [0])
    + ending_at(mistimed, [50_000])
    + ending_at(garage.repeat, [90_000, 130_000])
  expect timeline([garage, rival], bursts) == [
    (0, :press(up)),
    (50_000, :press(misread)),
    (90_000, :hold(up)),
    (130_000, :hold(up)),
    (200_000, :release(misread)),
    (280_000, :release(up)),
  ]
}

test "part of a frame can press a button of a shorter protocol" {
  longer = Protocol { ..stereo, bits: 12 }
  expect timeline([stereo, longer], ending_at(remote.burst(longer, 0x123)[..17], [0]))
    == [(0, :press(up)), (150_000, :release(up))]
}

test "a flash beside a repeat signal loses the rest of a push, unless the timeout outlasts it" {
  bursts = ending_at(garage_up, [0])
    + ending_at(garage.repeat, [100_000, 300_000, 400_000])
    + ending_at([4000, 1000, 500, 3000, 50], [200_000])
  expect timeline([garage], bursts)
    == [(0, :press(up)), (100_000, :hold(up)), (250_000, :release(up))]
  expect timeline([Protocol { ..garage, timeout: 250_000 }], bursts) == [
    (0, :press(up)),
    (100_000, :hold(up)),
    (300_000, :hold(up)),
    (400_000, :hold(up)),
    (650_000, :release(up)),
  ]
}

test "a lone flash ends the hold of a protocol with one bit, but not of one with two" {
  key = Button { protocol: 0, code: 1 }
  (one_bit, two_bits) = (Protocol { ..garage, bits: 1 }, Protocol { ..garage, bits: 2 })
  later = ending_at([50], [20_000]) + ending_at(garage.repeat, [40_000])
  expect timeline([one_bit], ending_at(remote.burst(one_bit, 1), [0]) + later)
    == [(0, :press(key)), (150_000, :release(key))]
  expect timeline([two_bits], ending_at(remote.burst(two_bits, 1), [0]) + later)
    == [(0, :press(key)), (40_000, :hold(key)), (190_000, :release(key))]
}

test "without a toggle bit, a hold delay can swallow a second tap" {
  bursts = ending_at(garage_up, [0, 200_000]) + ending_at(garage.repeat, [40_000, 80_000])
  expect timeline([Protocol { ..garage, hold_delay: 300_000 }], bursts)
    == [(0, :press(up)), (350_000, :release(up))]
  expect timeline([garage], bursts) == [
    (0, :press(up)),
    (40_000, :hold(up)),
    (80_000, :hold(up)),
    (200_000, :hold(up)),
    (350_000, :release(up)),
  ]
}

test "a toggle bit that has flipped twice misses a new push of a button that is still held" {
  slow = Protocol { ..tuner, timeout: 500_000 }
  (first, second) = (Button { protocol: 0, code: 0x1010 }, Button { protocol: 0, code: 0x1011 })
  bursts = ending_at(remote.burst(tuner, 0x1010), [0, 400_000])
    + ending_at(remote.burst(tuner, 0x1811), [200_000])
  presses: List<(Int, Event)> = [(0, :press(first)), (200_000, :press(second))]
  releases: List<(Int, Event)> = [(700_000, :release(second)), (900_000, :release(first))]
  expect timeline([slow], bursts) == presses + [(400_000, Event.hold(first))] + releases
  expect timeline([Protocol { ..slow, hold_delay: 500_000 }], bursts) == presses + releases
}

test "frames with less than the burst gap between them aren't read" {
  frame = remote.burst(stereo, up.code)
  var receiver = Receiver.new([stereo])
  expect hear(edit receiver, frame + [5_999] + frame + [5_999] + frame + [1_000_000]) == []
  expect hear(edit receiver, frame + [6_000] + frame + [6_000] + frame + [1_000_000])
    == [:press(up), :hold(up), :hold(up), :release(up)]
}

test "a neighbour's repeat signals hold my button, although its address isn't listed" {
  mine = Protocol { ..garage, address: Address { at: 4, bits: 4, values: [1] } }
  bursts = ending_at(remote.burst(garage, 0x22), [0])
    + ending_at(garage_up, [40_000])
    + ending_at(garage.repeat, [100_000])
  expect timeline([mine], bursts) == [
    (0, :rejected(Rejection { protocol: 0, code: 0x22 })),
    (40_000, :press(up)),
    (100_000, :hold(up)),
    (250_000, :release(up)),
  ]
}
