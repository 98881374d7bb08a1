// One pack through a day's portraits, beside a plain model.
import ../bank { HeadIndex }
import ../controller { Conditions, Controller, FireAnswer }
import ../helpers { at, divided }
import ../pack { Mode, Verdict }
import ../quantities { Milliseconds }
import ./plain_pack { Look, PlainPack }

type Pause = Int where 0 <= it <= 2_000

type Step =
  | set(Mode, Look)
  | fire(Pause)
  | burst(Pause)  // enough frames to overheat a head
  | next_class    // a rest of 40 s
  | repeat(u8)
  | swap(HeadIndex)

const model_watts = 2_500

type Day {
  controller: Controller = Controller(),
  model: PlainPack = PlainPack {},
  now: Milliseconds = 0,
  answers: List<FireAnswer> = [],
}

fn Day.conditions(self) -> Conditions { at(@now, model_watts) }

fn Day.wait(edit self, time: Milliseconds) {
  for _ in 0..time { _ = @model.tick(model_watts) }
  @now += time
}

fn Day.frame(edit self, pause: Pause) {
  @wait(pause)
  :fresh(answer) =
    @controller.trigger(@answers.size + 1, @conditions()) else panic("it's a new trigger")
  @model.witness(answer.flash)
  @answers.push(answer)
}

fn Day.step(edit self, step: Step) {
  match step {
    :set(mode, look) => {
      division = divided(look.levels)
      surplus = @model.set(mode, look)
      handled = @controller.set(@controller.last_setting() + 1, mode, division, @conditions())
      expect handled is :fresh(answer)
        and answer.outputs == look.levels
        and answer.dumped == surplus
    }
    :fire(pause) => @frame(pause)
    :burst(pause) => for _ in 0..8 { @frame(1_000 + pause / 2) }
    :next_class => @wait(40_000)
    :repeat(back) => {
      first = @answers.get(@answers.size - 1 - back) else return
      expect @controller.trigger(first.number, @conditions())
        == if back < 32 { :repeated(first) } else { :stale }
    }
    :swap(place) => {
      expect @controller.swap(@controller.last_swap() + 1, place, @conditions()) is :fresh(_)
      @model.swap(place)
    }
  }

  @model.check_charge_and_heat(@controller.pack_at(@conditions()))
}

test "a day of triggers agrees with the model" (mode: Mode, steps: List<Step>) {
  var day = Day {}
  day.step(:set(mode, :group))
  for step in steps { day.step(step) }
}

test "a long, quick day agrees with the model, and meets each kind of frame" {
  var day = Day {}
  for mode in Mode.all {
    day.step(:set(mode, :group))
    for _ in 0..2 { day.step(:fire(300)) }
    for _ in 0..15 { day.step(:burst(0)) }
    day.step(:repeat(31))
    day.step(:repeat(32))
    for _ in 0..4 { day.step(:next_class) }
  }

  verdicts: List<Verdict> = [:full, :held(:charging), :held(:hot), :weak(:charging), :weak(:hot)]
  for verdict in verdicts {
    expect day.answers.any(answer => answer.flash.verdict == verdict)
  }
}

test "two heads that take turns until both are overheated agree with the model" {
  var day = Day {}
  day.step(:set(each(Mode.all), :group))
  for _ in 0..2 {
    day.step(:burst(0))
    day.step(:swap(0))
  }

  expect day.model.is_hot == [true, false, false, false, true]
  for place in 0..4 {
    day.step(:swap(place))
    day.step(:burst(0))
    day.step(:next_class)
  }
}
