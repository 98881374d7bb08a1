// Datagrams can be repeated and can arrive out of order, so every request that makes a change is
// numbered. A pack or a rig acts only on a number that's higher than any it has seen for that
// command, and remembers its answer for a repeat:
//
//     Command   Method               Answer        Remembered
//     SET       Controller.set       SetAnswer     the latest
//     FIRE      Controller.trigger   FireAnswer    the latest 32
//     SWAP      Controller.swap      SwapAnswer    the latest
//     RIG       Rig.arrange          RigAnswer     the latest
//     SHOOT     Rig.shoot            ShootAnswer   the latest 32
must not panic

// A repeat of one of this many latest FIREs or SHOOTs gets its first answer again.
pub const remembered_answers = 32

pub type Number = Int where it >= 1

// How a numbered request was handled. Only a `fresh` one changes anything.
pub type Handled<T> =
  | fresh(T)
  | repeated(T)
  | stale
  | taken  // Only for a RIG, which asked for a pack that's in another rig.
