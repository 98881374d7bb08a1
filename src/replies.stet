// The details that follow a reply's heading.
import ./bank { Energy, Wiring }
import ./controller { Conditions, Controller, FireAnswer, SetAnswer, SwapAnswer }
import ./lineup
import ./pack { Verdict }
import ./quantities { Joules }
import ./rig { Rig, RigAnswer, ShootAnswer }

pub fn set_answer(answer: SetAnswer) -> Text {
  "out={for_each_head(answer.outputs)} dumped={joules(answer.dumped)} ready_ms={answer.ready_in}"
}

pub fn fire_answer(answer: FireAnswer) -> Text {
  "{verdict(answer.flash.verdict)} out={for_each_head(answer.flash.outputs)} ready_ms={answer.ready_in}"
}

pub fn swap_answer(answer: SwapAnswer) -> Text { "ready_ms={answer.ready_in}" }

pub fn status(controller: Controller, conditions: Conditions) -> Text {
  pack = controller.pack_at(conditions)
  var fields: List<Text> = [
    "last_set={controller.last_setting()}",
    "last_fire={controller.last_trigger}",
    "mode={pack.mode.name}",
    "out={for_each_head(pack.division.outputs())}",
    "feeds={feeds(pack.division.wiring)}",
    "charge={joules(pack.charge)}",
    "heat={pack.heads.map(head => joules(head.heat)).join(",")}",
    "cool_ms={pack.heads.map(head => "{head.ready_in()}").join(",")}",
    "ready_ms={pack.ready_in(conditions.limit)}",
  ]
  if controller.swap_answer is some(latest) {
    fields.push("last_swap={latest.number} spare_heat={joules(pack.spare.heat)}")
    fields.push("spare_cool_ms={pack.spare.ready_in()}")
  }

  if controller.rig is some(rig) { fields.push("rig={rig}") }
  fields.join(" ")
}

pub fn rig_answer(answer: RigAnswer) -> Text { "ready_ms={answer.ready_in}" }

pub fn shoot_answer(answer: ShootAnswer) -> Text {
  lists = list_or_dash(answer.light.outputs.map(outputs => for_each_head(outputs)), ";")
  "{verdict(answer.light.verdict)} out={lists} ready_ms={answer.ready_in}"
}

pub fn rig_status(rig: Rig, members: [Controller], conditions: Conditions) -> Text {
  fields: List<Text> = [
    "last_rig={rig.last_rig()}",
    "last_shoot={rig.last_shoot}",
    "outlet={if members.is_empty() { "none" } else { rig.lineup.sharing.name }}",
    "packs={list_or_dash(rig.lineup.packs.map(id => "{id}"), ",")}",
    "ready_ms={lineup.ready_in(members, conditions)}",
  ]
  fields.join(" ")
}

fn list_or_dash(items: [Text], separator: Str) -> Text {
  if items.is_empty() { "-" } else { items.join(separator) }
}

// One character for each capacitor. Clients count heads from 1.
fn feeds(wiring: Wiring) -> Text {
  wiring.feeds.map(feed => if feed is some(head) { "{head + 1}" } else { "-" }).join("")
}

fn verdict(verdict: Verdict) -> Text {
  match verdict {
    :full => "full"
    :weak(obstacle) => "weak:{obstacle.name}"
    :held(obstacle) => "held:{obstacle.name}"
  }
}

fn for_each_head(energies: [Energy]) -> Text { energies.map(energy => joules(energy)).join(",") }

fn joules(millijoules: Int) -> Text { Joules.units(millijoules).text().without_trailing_zeros() }
