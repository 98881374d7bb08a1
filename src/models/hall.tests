// A hall with four packs and two rigs, beside a plain model. The model follows the rules a
// millisecond at a time, and shares no code with the program.
import ../bank { Energy, HeadIndex }
import ../helpers { divided }
import ../ids { PackId }
import ../lineup { Light, Lineup }
import ../numbering { Number }
import ../pack { Mode, Verdict }
import ../quantities { Milliseconds, Watts }
import ../rig { ShootAnswer }
import ../state { State, empty_state }
import ./plain_pack { Look, PlainPack }

// A millisecond of these seldom fills a pack exactly.
table Wall | watts: Watts {
  strong   | 9_973
  weak     | 2_503
}

type Which = Int where 0 <= it < 4
type Team = Int where 0 <= it < 2
type Pause = Int where 0 <= it <= 1_500

type Step =
  | set(Which, Mode, Look)
  | fire(Which)
  | swap(Which, HeadIndex)
  | rig(Team, Bool, List<Which>)
  | shoot(Team)
  | burst(Team)  // enough frames to overheat a head
  | wait(Pause)
  | repeat(Team, u8)
  | restart(Wall)

type Steps = List<Step> where it.size <= 24

type PlainRig { is_shared: Bool = false, packs: List<Which> = [] }

type Model {
  watts: Watts = 9_973,
  packs: [PlainPack; 4] = [PlainPack {}; 4],
  rigs: [PlainRig; 2] = [PlainRig {}, PlainRig {}],
}

fn Model.team_of(self, which: Which) -> Int? { @rigs.find_where(rig => rig.packs.has(which)) }

fn Model.tick(edit self) {
  for which in 0..4 {
    if @team_of(which) is none { _ = @packs[which].tick(@watts) }
  }

  for rig in @rigs {
    var supply = Int(@watts)
    for which in rig.packs {
      drawn = @packs[which].tick(supply)
      if rig.is_shared { supply -= drawn }
    }
  }
}

// How long each pack needs, which it finds out by waiting.
fn Model.waits(self) -> [Int; 4] {
  var future = copy self, waits = [0; 4]
  while future.packs.any(pack => not pack.is_ready()) {
    for which, pack in future.packs {
      if not pack.is_ready() { waits[which] += 1 }
    }

    future.tick()
  }

  waits
}

fn Model.rig_wait(self, team: Team) -> Int {
  waits = @waits()
  @rigs[team].packs.map(which => waits[which]).max() else 0
}

fn Model.shoot(edit self, team: Team) -> Light {
  lit = @rigs[team].packs.map(which => @packs[which]).filter(pack => pack.levels.sum() > 0)
  verdict: Verdict = if lit.is_empty() {
    :held(:off)
  } else if lit.all(pack => pack.is_ready()) {
    :full
  } else if lit.any(pack => pack.is_blocked()) {
    :held(:hot)
  } else {
    :held(:charging)
  }

  var outputs = List<[Energy; 4]>()
  for which in @rigs[team].packs {
    light: [Energy; 4] = if verdict is :full { @packs[which].levels } else { [0; 4] }
    @packs[which].give(light)
    outputs.push(light)
  }

  Light { verdict, outputs }
}

type Hall {
  state: State = empty_state(9_973),
  model: Model = Model {},
  now: Milliseconds = 0,
  number: Number = 1,  // Every request takes a new one.
  shoot_answers: [List<ShootAnswer>; 2] = [[], []],

  // As things stood at the last change.
  saved: Model = Model {},
}

fn Hall.note_change(edit self) {
  @number += 1
  @saved = @model
}

fn Hall.wait(edit self, time: Int) {
  for _ in 0..time { @model.tick() }
  @now += time
}

fn Hall.set(edit self, which: Which, mode: Mode, look: Look) {
  surplus = @model.packs[which].set(mode, look)
  expect @state.set(which + 1, @number, mode, divided(look.levels), @now) is :fresh(answer)
    and answer.dumped == surplus
    and answer.ready_in == @model.waits()[which]
  @note_change()
}

fn Hall.fire(edit self, which: Which) {
  :fresh(answer) = @state.trigger(which + 1, @number, @now) else panic("it's a new number")
  @model.packs[which].witness(answer.flash)
  expect answer.ready_in == @model.waits()[which]
  @note_change()
}

fn Hall.swap(edit self, which: Which, place: HeadIndex) {
  @model.packs[which].swap(place)
  expect @state.swap(which + 1, @number, place, @now) is :fresh(answer)
    and answer.ready_in == @model.waits()[which]
  @note_change()
}

fn Hall.rig(edit self, team: Team, is_shared: Bool, wanted: [Which]) {
  packs = Set.of(wanted).keys()
  lineup = Lineup {
    sharing: if is_shared { :shared } else { :separate },
    packs: packs.map(which => PackId(which + 1)),
  }

  handled = @state.arrange(team + 1, @number, lineup, @now)
  if packs.any(which => @model.rigs[1 - team].packs.has(which)) {
    expect handled is :taken
    return
  }

  @model.rigs[team] = PlainRig { is_shared, packs }
  expect handled is :fresh(answer) and answer.ready_in == @model.rig_wait(team)
  @note_change()
}

fn Hall.shoot(edit self, team: Team) {
  light = @model.shoot(team)
  answer = ShootAnswer { number: @number, light, ready_in: @model.rig_wait(team) }
  expect @state.shoot(team + 1, @number, @now) == :fresh(answer)
  @shoot_answers[team].push(answer)
  @note_change()
}

fn Hall.step(edit self, step: Step) {
  match step {
    :set(which, mode, look) => @set(which, mode, look)
    :fire(which) => @fire(which)
    :swap(which, place) => @swap(which, place)
    :rig(team, is_shared, packs) => @rig(team, is_shared, packs)
    :shoot(team) => @shoot(team)
    :burst(team) => for _ in 0..7 {
      @wait(1_100)
      @shoot(team)
    }
    :wait(pause) => @wait(pause)
    :repeat(team, back) => {
      first = @shoot_answers[team].get(@shoot_answers[team].size - 1 - back) else return
      expect @state.shoot(team + 1, first.number, @now)
        == if back < 32 { :repeated(first) } else { :stale }
    }
    :restart(wall) => {
      @state.plug_in(wall.watts)
      @now = @state.latest_update()
      @saved.watts = wall.watts
      @model = @saved
    }
  }

  waits = @model.waits()
  for which, plain in @model.packs {
    controller = @state.controller(which + 1)
    pack = controller.pack_at(@state.conditions(@now))
    expect controller.rig == @model.team_of(which).map(team => team + 1)
    expect pack.ready_in(@state.limit()) == waits[which]
    plain.check_charge_and_heat(pack)
  }
}

// Three packs share an outlet, and the fourth is by itself.
fn set_up_hall() -> Hall {
  var hall = Hall {}
  for which, look in [Look.portrait, :group, :soft, :portrait] {
    hall.set(which, Mode.all[which % 2], look)
  }

  hall.rig(0, true, [2, 0, 1])
  hall
}

test "rigs agree with the model" (steps: Steps) {
  set_time_limit(120s)  // The model waits out each hot head a millisecond at a time.
  var hall = set_up_hall()
  for step in steps { hall.step(step) }
}

test "a long shoot agrees with the model, and meets each verdict" {
  var hall = set_up_hall()
  steps: List<Step> = [
    :wait(200),
    :shoot(0),
    :fire(2),
    :wait(7),
    :restart(:weak),
    :rig(1, true, [3, 1]),
    :rig(0, false, [0]),
    :rig(1, true, [3, 1]),
    :wait(900),
    :fire(1),
    :restart(:strong),
    :burst(1),
    :shoot(1),
    :set(1, :free, :soft),
    :shoot(1),
    :rig(0, true, []),
    :shoot(0),
    :repeat(0, 1),
  ]
  for step in steps { hall.step(step) }

  verdicts: List<Verdict> = [:full, :held(:charging), :held(:hot), :held(:off)]
  for verdict in verdicts {
    expect hall.shoot_answers.any(of_rig => of_rig.any(answer => answer.light.verdict == verdict))
  }
}

test "a rig whose hot head is swapped out, and back in too soon, agrees with the model" {
  var hall = set_up_hall()
  steps: List<Step> = [
    :burst(0),
    :swap(1, 0),
    :wait(1_100),
    :shoot(0),
    :wait(100),
    :swap(0, 2),
    :restart(:weak),
    :swap(1, 1),
    :wait(1_500),
    :shoot(0),
  ]
  for step in steps { hall.step(step) }

  expect hall.shoot_answers[0].last_items(2).map(answer => answer.light.verdict)
    == [:full, :held(:hot)]
}
