// The outlets' limit, which is settled once at each start.
import server/rules
import server/saved_state
import ./quantities { Watts }
import ./state { State, database }

const default_watts = 1_500

// Puts in force the limit that's given, or else the one that the data was last run with. It saves
// only a new limit, so a full disk doesn't stop a plain restart.
pub fn connect(given: Watts?) {
  // A limit that nobody gave is put in force only if the data has none, and is then 1,500 W.
  claim before State.plug_in(_, watts) {
    given == watts
      or (given is none
        and watts == 1_500
        and any saved_state.Database<State>.state(_) returned synced {
          synced.value.saved_limit() is none
        })
  }

  saved = database.state().saved_limit()
  watts: Watts = given else saved else default_watts
  if saved != watts {
    database.change(rules.no_caller(), (state, _) => state.plug_in(watts))
  }

  Log.line("outlet limit: {watts} W")
}
