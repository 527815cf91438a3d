// A gadget that understands five invented remotes. It plays a recording in place of a sensor.
import pulses { Address, Button, Event, Options, Protocol, Receiver }

const names: List<Text> = ["lamp", "fan", "radio", "heater", "door"]

const protocols: List<Protocol> = [
  // The lamp's remote resends its frame every 40 ms, even for a tap, so its holds wait for 100 ms.
  Protocol {
    header: [2400, 600],
    coding: :pulse_width(zero: 600, one: 1200, gap: 600),
    bits: 4,
    hold_delay: 100_000,
  },
  Protocol {
    header: [4000, 2000],
    coding: :gap_width(zero: 500, one: 1500, pulse: 500),
    bits: 4,
    repeat: [4000, 1000, 500],
  },
  Protocol { header: [900], coding: :transition(half: 900, one: :off_to_on), bits: 4 },
  // The heater differs from the lamp only in its 1s, so code 0 could be from either.
  Protocol { header: [2400, 600], coding: :pulse_width(zero: 600, one: 2100, gap: 600), bits: 4 },
  // From the top, the door's code is a toggle bit, a 2-bit address, a 2-bit key and its inverse.
  Protocol {
    header: [7000, 3000],
    coding: :gap_width(zero: 500, one: 1500, pulse: 500),
    bits: 7,
    address: Address { at: 4, bits: 2, values: [0b10] },
    checks: [:inverted(at: 0, from: 2, bits: 2)],
    toggle: 6,
  },
]

// Microseconds on and off in turn, from a sensor that stretches each pulse by about 200.
data Scene { title: Text, durations: List<u32> }

const lamp_9: List<u32> = [2610, 395, 1390, 410, 805, 390, 790, 405, 1420]
const lamp_9_again: List<u32> = [31_385] + lamp_9

const recording: List<Scene> = [
  Scene { title: "The lamp's button 9 is tapped", durations: lamp_9 + [300_000] },
  Scene {
    title: "A tap that sends three frames is over within the lamp's hold delay",
    durations: lamp_9 + lamp_9_again + lamp_9_again + [300_000],
  },
  Scene {
    title: "A push that sends five has two frames after the delay",
    durations: lamp_9 + lamp_9_again + lamp_9_again + lamp_9_again + lamp_9_again + [300_000],
  },
  Scene {
    title: "The fan's button 5 goes down",
    durations: [4190, 1810, 705, 290, 690, 1310, 710, 305, 695, 1290, 700, 90_000],
  },
  Scene {
    title: "It stays down, and sends two repeat signals",
    durations: [4210, 790, 700, 100_000, 4195, 810, 705, 100_000],
  },
  Scene { title: "It's let go", durations: [0, 200_000] },
  Scene { title: "A repeat signal comes too late", durations: [4205, 800, 695, 100_000] },
  Scene { title: "The sun flickers", durations: [90, 3100, 260, 45, 1210, 50_000] },
  Scene {
    title: "The radio's button 12 is tapped",
    durations: [1110, 690, 1095, 705, 2010, 700, 1090, 300_000],
  },
  Scene {
    title: "The lamp or the heater sends code 0",
    durations: [2590, 410, 795, 400, 810, 395, 800, 405, 790, 300_000],
  },
  Scene {
    title: "The door's button 38 is tapped",
    durations: [
      7195, 2810, 710, 295, 700, 1310, 705, 310, 690, 310, 690, 1305, 700, 1310, 695, 295, 705,
      60_000,
    ],
  },
  Scene {
    title: "It's tapped again at once, which flips its toggle bit",
    durations: [
      7210, 2810, 705, 1305, 695, 1295, 695, 310, 705, 290, 690, 1295, 710, 1290, 700, 290, 700,
      300_000,
    ],
  },
  Scene {
    title: "A neighbour's remote sends the same key, with its own address",
    durations: [
      7205, 2810, 705, 305, 705, 310, 705, 1295, 700, 290, 690, 1295, 705, 1295, 700, 305, 700,
      300_000,
    ],
  },
  Scene {
    title: "The door's button 38 arrives with its last bit wrong",
    durations: [
      7205, 2810, 705, 310, 700, 1310, 710, 305, 710, 295, 700, 1290, 700, 1310, 695, 1300, 710,
      300_000,
    ],
  },
]

fn name_of(button: Button) -> Text { "{names[button.protocol]} {button.code}" }

fn describe(event: Event) -> Text {
  match event {
    :press(button) => "press {name_of(button)}"
    :hold(button) => "hold {name_of(button)}"
    :pressed_again(button) => "press {name_of(button)} again"
    :release(button) => "release {name_of(button)}"
    :ambiguous(clash) => "ambiguous: {names[clash.first]} or {names[clash.second]}"
    :rejected(frame) => "rejected: {names[frame.protocol]} {frame.code}"
  }
}

fn main() {
  var receiver = Receiver.new(protocols, Options { stretch: 200 }), events = List<Event>()
  for scene in recording {
    receiver.feed_all(:on, scene.durations, edit events)
    Console.print(scene.title)
    for event in events { Console.print("  {describe(event)}") }
    if events.is_empty() { Console.print("  nothing") }
    events.clear()
  }
}
