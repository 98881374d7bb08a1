// Which pack or rig a request is for.
must not panic

pub const pack_count = 1_000
pub const rig_count = 1_000

pub type PackId = Int where 1 <= it <= pack_count
pub type RigId = Int where 1 <= it <= rig_count
