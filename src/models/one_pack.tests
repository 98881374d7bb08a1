// One pack through a day's portraits, beside a plain model.
import ../bank { HeadIndex }
import ../controller { Conditions, Controller, Shot }
import ../helpers { at, divided }
import ../pack { Mode, Verdict }
import ../quantities { Milliseconds }
import ./plain_pack { Look, PlainPack }

type Pause = Int where 0 <= it <= 2_000

type Step =
  | set(Mode, Look)
  | shoot(Pause)
  | burst(Pause)  // enough frames to overheat a head
  | next_class    // a rest of 40 s
  | repeat(u8)
  | swap(HeadIndex)

const model_watts = 2_500

type Shoot {
  controller: Controller = Controller(),
  model: PlainPack = PlainPack {},
  now: Milliseconds = 0,
  shots: List<Shot> = [],
}

fn Shoot.conditions(self) -> Conditions { at(@now, model_watts) }

fn Shoot.wait(edit self, time: Milliseconds) {
  for _ in 0..time { _ = @model.tick(model_watts) }
  @now += time
}

fn Shoot.frame(edit self, pause: Pause) {
  @wait(pause)
  :fresh(shot) =
    @controller.trigger(@shots.size + 1, @conditions()) else panic("it's a new trigger")
  @model.witness(shot.flash)
  @shots.push(shot)
}

fn Shoot.step(edit self, step: Step) {
  match step {
    :set(mode, look) => {
      division = divided(look.levels)
      surplus = @model.set(mode, look)
      handled = @controller.set(@controller.last_setting() + 1, mode, division, @conditions())
      expect handled is :fresh(setup) and setup.outputs == look.levels and setup.dumped == surplus
    }
    :shoot(pause) => @frame(pause)
    :burst(pause) => for _ in 0..8 { @frame(1_000 + pause / 2) }
    :next_class => @wait(40_000)
    :repeat(back) => {
      first = @shots.get(@shots.size - 1 - back) else return
      expect @controller.trigger(first.number, @conditions())
        == if back < 32 { :repeated(first) } else { :stale }
    }
    :swap(place) => {
      expect @controller.swap(@controller.last_swap() + 1, place, @conditions()) is :fresh(_)
      @model.swap(place)
    }
  }

  @model.check_charge_and_heat(@controller.pack_at(@conditions()))
}

test "a shoot agrees with the model" (mode: Mode, steps: List<Step>) {
  var shoot = Shoot {}
  shoot.step(:set(mode, :group))
  for step in steps { shoot.step(step) }
}

test "a long, quick shoot agrees with the model, and meets each kind of frame" {
  var shoot = Shoot {}
  for mode in Mode.all {
    shoot.step(:set(mode, :group))
    for _ in 0..2 { shoot.step(:shoot(300)) }
    for _ in 0..15 { shoot.step(:burst(0)) }
    shoot.step(:repeat(31))
    shoot.step(:repeat(32))
    for _ in 0..4 { shoot.step(:next_class) }
  }

  verdicts: List<Verdict> = [:full, :held(:charging), :held(:hot), :weak(:charging), :weak(:hot)]
  for verdict in verdicts {
    expect shoot.shots.any(shot => shot.flash.verdict == verdict)
  }
}

test "two heads that take turns until both are overheated agree with the model" {
  var shoot = Shoot {}
  shoot.step(:set(each(Mode.all), :group))
  for _ in 0..2 {
    shoot.step(:burst(0))
    shoot.step(:swap(0))
  }

  expect shoot.model.is_hot == [true, false, false, false, true]
  for place in 0..4 {
    shoot.step(:swap(place))
    shoot.step(:burst(0))
    shoot.step(:next_class)
  }
}
