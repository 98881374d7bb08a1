import ./helpers { at, divided, one_head }

test "a trigger that was overtaken by a later one is stale" {
  var controller = Controller()
  expect controller.trigger(5, at(0)) is :fresh(_)
  expect controller.trigger(4, at(0)) is :stale
  expect controller.trigger(5, at(0)) is :repeated(_)
}

test "the latest 32 shots are remembered, and an older trigger is stale" {
  var controller = Controller()
  for number in 1..=33 { expect controller.trigger(number, at(0)) is :fresh(_) }

  expect controller.trigger(1, at(0)) is :stale
  expect controller.trigger(2, at(0)) is :repeated(shot) and shot.number == 2
}

test "other settings under a number that's been used are stale" {
  var controller = Controller()
  expect controller.set(5, :matched, one_head(100_000), at(0)) is :fresh(_)
  expect controller.set(5, :matched, one_head(100_000), at(0)) is :repeated(_)
  expect controller.set(5, :matched, one_head(200_000), at(0)) is :stale
  expect controller.set(5, :free, one_head(100_000), at(0)) is :stale
  expect controller.set(4, :matched, one_head(100_000), at(0)) is :stale
}

test "a repeat of a trigger that was held doesn't fire, even once the pack is ready" {
  var controller = Controller()
  _ = controller.set(1, :matched, one_head(500_000), at(0))
  :fresh(held) = controller.trigger(1, at(499)) else panic("that's a new trigger")
  expect held.flash.verdict == :held(:charging) and held.ready_in == 1
  expect controller.trigger(1, at(500)) == :repeated(held)
  expect controller.trigger(2, at(500)) is :fresh(retake) and retake.flash.verdict == :full
}

test "a repeat reports the flash that happened, though the settings have changed since" {
  var controller = Controller()
  _ = controller.set(1, :free, one_head(500_000), at(0))
  :fresh(weak) = controller.trigger(1, at(250)) else panic("that's a new trigger")
  expect weak.flash == Flash { verdict: :weak(:charging), outputs: [250_000, 0, 0, 0] }

  _ = controller.set(2, :matched, one_head(100_000), at(300))
  :fresh(full) = controller.trigger(3, at(400)) else panic("that's a new trigger")
  expect full.flash == Flash { verdict: :full, outputs: [100_000, 0, 0, 0] }

  expect controller.trigger(1, at(900)) == :repeated(weak)
  expect controller.trigger(2, at(900)) == :stale
  expect controller.trigger(3, at(900)) == :repeated(full)
}

test "triggers that are held don't shorten a hot head's wait, though the bank is full" {
  var controller = Controller()
  _ = controller.set(1, each(Mode.all), one_head(2_000_000), at(0))
  for number in 1..=7 { _ = controller.trigger(number, at(2_000 * number)) }

  // The seventh flash, at 14 s, left 12,800 J of heat, which takes 68 s to fall to 6,000.
  for index, now in [20_000, 20_001, 81_999] {
    expect controller.trigger(8 + index, at(now)) is :fresh(shot)
      and shot.flash.verdict == :held(:hot)
      and shot.ready_in == 82_000 - now
  }

  expect controller.trigger(11, at(82_000)) is :fresh(retake) and retake.flash.verdict == :full
}

test "time that passed under the old settings doesn't charge the pack for the new ones" {
  var controller = Controller()
  _ = controller.set(1, :matched, one_head(100_000), at(0))
  expect controller.set(2, :matched, one_head(500_000), at(60_000)) is :fresh(setup)
    and setup.ready_in == 400
}

test "a request with an earlier time doesn't make any time count twice" {
  var controller = Controller()
  _ = controller.set(1, :matched, one_head(500_000), at(1_000))
  _ = controller.trigger(1, at(0))
  expect controller.pack_at(at(1_100)).charge == 100_000
}

test "only the latest SWAP can be repeated, with the same head, and it doesn't swap back" {
  var controller = Controller()
  _ = controller.set(9, :matched, one_head(500_000), at(0))
  _ = controller.trigger(9, at(500))
  _ = controller.swap(2, 3, at(500))
  :fresh(first) = controller.swap(5, 0, at(600)) else panic("SWAPs have numbers of their own")
  expect first.ready_in == 400 and controller.pack.spare.heat == 490_000

  swapped = copy controller
  expect controller.swap(5, 0, at(700)) == :repeated(first)
  expect controller.swap(5, 1, at(700)) == :stale
  expect controller.swap(each(2, 4), each(0, 3), at(700)) == :stale
  expect controller == swapped
}

// ## A day's shoot, beside a plain model
// The model follows README.md a millisecond at a time, and shares no code with the packs.

// Each of these can be matched exactly.
table Look | levels: [Energy; 4] {
  dark     | [0, 0, 0, 0]
  soft     | [0, 50_000, 25_000, 0]
  portrait | [800_000, 400_000, 200_000, 100_000]
  group    | [2_000_000, 250_000, 0, 250_000]
}

type Pause = Int where 0 <= it <= 2_000

type Step =
  | set(Mode, Look)
  | shoot(Pause)
  | burst(Pause)  // enough frames to overheat a head
  | next_class    // a rest of 40 s
  | repeat(u8)
  | swap(HeadIndex)

const model_watts = 2_500

type Model {
  is_matched: Bool = true,
  levels: [Energy; 4] = [0; 4],
  charge: Int = 0,

  // The fifth is the spare.
  heat: [Int; 5] = [0; 5],
  is_hot: [Bool; 5] = [false; 5],
}

fn Model.tick(edit self) {
  @charge = min(@charge + model_watts, @levels.sum())
  for head in 0..5 {
    @heat[head] = max(@heat[head] - 100, 0)
    if @heat[head] <= 6_000_000 { @is_hot[head] = false }
  }
}

// Checks a flash, and then takes its effects.
fn Model.witness(edit self, flash: Flash) {
  wanted = @levels.sum()
  has_hot_head = [0, 1, 2, 3].any(head => @is_hot[head] and @levels[head] > 0)
  is_ready = wanted > 0 and @charge == wanted and not has_hot_head
  for head, output in flash.outputs {
    if @levels[head] == 0 or @is_hot[head] or (@is_matched and not is_ready) {
      expect output == 0
    } else if @charge == wanted {
      expect output == @levels[head]
    } else {
      // Each unit of capacitance may keep a fraction of a millijoule.
      share = @charge * @levels[head] / wanted
      expect share - 252 <= output <= share
    }
  }

  obstacle: pack.Obstacle = if wanted == 0 { :off } else if has_hot_head { :hot } else { :charging }
  light = flash.outputs.sum()
  expect flash.verdict
    == if is_ready { :full } else if light > 0 { :weak(obstacle) } else { :held(obstacle) }

  @charge -= light
  for head, output in flash.outputs {
    @heat[head] += output
    if @heat[head] >= 12_000_000 { @is_hot[head] = true }
  }
}

type Shoot {
  controller: Controller = Controller(),
  model: Model = Model {},
  now: Milliseconds = 0,
  shots: List<Shot> = [],
}

fn Shoot.conditions(self) -> Conditions { at(@now, model_watts) }

fn Shoot.wait(edit self, time: Milliseconds) {
  for _ in 0..time { @model.tick() }
  @now += time
}

fn Shoot.frame(edit self, pause: Pause) {
  @wait(pause)
  :fresh(shot) =
    @controller.trigger(@shots.size + 1, @conditions()) else panic("it's a new trigger")
  @model.witness(shot.flash)
  @shots.push(shot)
}

fn Shoot.step(edit self, step: Step) {
  match step {
    :set(mode, look) => {
      division = divided(look.levels)
      surplus = max(@model.charge - look.levels.sum(), 0)
      handled = @controller.set(@controller.last_setting() + 1, mode, division, @conditions())
      expect handled is :fresh(setup) and setup.outputs == look.levels and setup.dumped == surplus
      @model.is_matched = mode is :matched
      @model.levels = look.levels
      @model.charge -= surplus
    }
    :shoot(pause) => @frame(pause)
    :burst(pause) => for _ in 0..8 { @frame(1_000 + pause / 2) }
    :next_class => @wait(40_000)
    :repeat(back) => {
      first = @shots.get(@shots.size - 1 - back) else return
      expect @controller.trigger(first.number, @conditions())
        == if back < 32 { :repeated(first) } else { :stale }
    }
    :swap(place) => {
      expect @controller.swap(@controller.last_swap() + 1, place, @conditions()) is :fresh(_)
      @model.heat.swap(place, 4)
      @model.is_hot.swap(place, 4)
    }
  }

  pack = @controller.pack_at(@conditions())
  expect pack.charge == @model.charge
  for index, head in pack.heads[..] + [pack.spare] {
    expect head.heat == @model.heat[index] and head.is_overheated == @model.is_hot[index]
  }
}

test "a shoot agrees with the model" (mode: Mode, steps: List<Step>) {
  var shoot = Shoot {}
  shoot.step(:set(mode, :group))
  for step in steps { shoot.step(step) }
}

test "a long, quick shoot agrees with the model, and meets each kind of frame" {
  var shoot = Shoot {}
  for mode in Mode.all {
    shoot.step(:set(mode, :group))
    for _ in 0..2 { shoot.step(:shoot(300)) }
    for _ in 0..15 { shoot.step(:burst(0)) }
    shoot.step(:repeat(31))
    shoot.step(:repeat(32))
    for _ in 0..4 { shoot.step(:next_class) }
  }

  verdicts: List<pack.Verdict> = [
    :full,
    :held(:charging),
    :held(:hot),
    :weak(:charging),
    :weak(:hot),
  ]
  for verdict in verdicts {
    expect shoot.shots.any(shot => shot.flash.verdict == verdict)
  }
}

test "two heads that take turns until both are overheated agree with the model" {
  var shoot = Shoot {}
  shoot.step(:set(each(Mode.all), :group))
  for _ in 0..2 {
    shoot.step(:burst(0))
    shoot.step(:swap(0))
  }

  expect shoot.model.is_hot == [true, false, false, false, true]
  for place in 0..4 {
    shoot.step(:swap(place))
    shoot.step(:burst(0))
    shoot.step(:next_class)
  }
}
