// The details that follow a reply's heading.
import ./bank { Energy }
import ./controller { Setup, Shot }
import ./pack { Verdict }
import ./quantities { Joules }

pub fn setup(setup: Setup) -> Text {
  "out={for_each_head(setup.outputs)} dumped={joules(setup.dumped)} ready_ms={setup.ready_in}"
}

pub fn shot(shot: Shot) -> Text {
  "{verdict(shot.flash.verdict)} out={for_each_head(shot.flash.outputs)} ready_ms={shot.ready_in}"
}

fn verdict(verdict: Verdict) -> Text {
  match verdict {
    :full => "full"
    :weak(obstacle) => "weak:{obstacle.name}"
    :held(obstacle) => "held:{obstacle.name}"
  }
}

fn for_each_head(energies: [Energy]) -> Text { energies.map(energy => joules(energy)).join(",") }

fn joules(millijoules: Int) -> Text { Joules.units(millijoules).text().without_trailing_zeros() }

expect for_each_head([0, 1, 37_500, 100_000]) == "0,0.001,37.5,100"
