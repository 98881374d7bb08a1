import ./bank { max_charge }
import ./helpers { at, divided }

expect for_each_head([0, 1, 37_500, 100_000]) == "0,0.001,37.5,100"

// Reads a list of joules as millijoules, as a client would, and without the decimals that wrote it.
fn read_energies(list: Str) -> List<Int> {
  list.split(',').map(joules => {
    (whole, fraction) = joules.cut('.')
    "{whole}{(fraction else "").pad_end(3, '0')}".to_int() else panic("{joules} isn't a number")
  })
}

fn field(word: Str, name: Str) -> Str {
  word.strip_prefix("{name}=") else panic("{word} should be {name}")
}

test "a trigger's reply reads back as exactly its flash" (answer: FireAnswer) {
  reply = fire_answer(answer)
  [word, outputs, wait] = reply.words().list()[..] else panic("there should be three parts")
  expect word == verdict(answer.flash.verdict)
  expect read_energies(field(outputs, "out")) == answer.flash.outputs.map(output => Int(output))
  expect field(wait, "ready_ms").to_int() == answer.ready_in
}

test "a confirmation reads back as exactly its settings" (answer: SetAnswer) {
  reply = set_answer(answer)
  [outputs, dumped, wait] = reply.words().list()[..] else panic("there should be three parts")
  expect read_energies(field(outputs, "out")) == answer.outputs.map(output => Int(output))
  expect read_energies(field(dumped, "dumped")) == [answer.dumped]
  expect field(wait, "ready_ms").to_int() == answer.ready_in
}

test verdict {
  :full            => "full"
  :weak(:hot)      => "weak:hot"
  :weak(:charging) => "weak:charging"
  :held(:off)      => "held:off"
  :held(:hot)      => "held:hot"
  :held(:charging) => "held:charging"
}

test "the status says which head is overheated, and for how long" {
  var controller = Controller()
  limit = 2_500
  _ = controller.set(1, :matched, divided([100_000, 2_400_000, 0, 0]), at(0, limit))
  for second in 1..=6 { _ = controller.trigger(second, at(1_000 * second, limit)) }

  expect status(controller, at(6_500, limit))
    .ends_with(" charge=1250 heat=50,13850,0,0 cool_ms=0,78500,0,0 ready_ms=78500")
}

// The sixth of these frames overheats the first head, and the fifth leaves it nearly as hot.
type Frames = Int where 0 <= it <= 6

// From when the bank is full again, until after any head has cooled.
type Rest = Int where 250 <= it <= 80_000

test "a spare that goes in holds frames for just as long as the status said" (
  frames: Frames,
  rest: Rest,
  place: bank.HeadIndex,
) {
  var controller = Controller()
  limit = 10_000

  // These are exact, and leave a heat that isn't a whole number of milliseconds' cooling.
  division = divided([2_159_784, 119_988, 119_988, 99_990])
  _ = controller.set(1, :matched, division, at(0, limit))
  for number in 1..=frames { _ = controller.trigger(number, at(250 * number, limit)) }
  _ = controller.swap(1, 0, at(250 * frames, limit))

  now = 250 * frames + rest
  shown = status(controller, at(now, limit))
  (_, spare_cool_ms) = shown.cut_text(" spare_cool_ms=")
  wait = spare_cool_ms?.to_int() else panic("{shown} doesn't say when the spare can fire")

  _ = controller.swap(2, place, at(now, limit))
  if wait > 0 {
    expect controller.trigger(7, at(now + wait - 1, limit)) is :fresh(early)
      and early.flash.verdict == :held(:hot)
  }

  expect controller.trigger(8, at(now + wait, limit)) is :fresh(due) and due.flash.verdict == :full
}

test "a SHOOT's reply reads back as exactly its light" (answer: ShootAnswer) {
  reply = shoot_answer(answer)
  [word, outputs, wait] = reply.words().list()[..] else panic("there should be three parts")
  expect word == verdict(answer.light.verdict)
  if answer.light.outputs.is_empty() {
    expect outputs == "out=-"
  } else {
    expect field(outputs, "out").split(';').map(list => read_energies(list))
      == answer.light.outputs.map(pack => pack.map(output => Int(output)))
  }

  expect field(wait, "ready_ms").to_int() == answer.ready_in
}

test "the longest reply to a SHOOT fits in a datagram" {
  outputs: List<[Energy; 4]> = List.filled(8, [max_charge - 1; 4])
  answer = ShootAnswer {
    number: 1,
    light: lineup.Light { verdict: :held(:charging), outputs },
    ready_in: 1 << 48,
  }

  expect "OK SHOOT 1000 {Int.max_value()} {shoot_answer(answer)} repeat\n".size <= 512
}
