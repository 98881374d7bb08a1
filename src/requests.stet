// Reads a datagram as a request.
must not panic

import ./bank { Energy, HeadIndex }
import ./division { Levels }
import ./ids { PackId, RigId }
import ./lineup { Lineup, Sharing, can_be_rigged }
import ./numbering { Number }
import ./pack { Mode }
import ./quantities { Joules }

pub type Request =
  | set(id: PackId, number: Number, mode: Mode, levels: Levels)
  | fire(id: PackId, number: Number)
  | swap(id: PackId, number: Number, place: HeadIndex)
  | status(id: PackId)
  | rig(id: RigId, number: Number, lineup: Lineup)
  | shoot(id: RigId, number: Number)
  | rig_status(id: RigId)

pub type Unreadable =
  | foreign    // It doesn't begin with one of our commands.
  | malformed  // It does, but the rest is wrong.

pub fn parse(datagram: [u8]) -> Request fails Unreadable {
  text = datagram.utf8_lossy()
  match text.words().list()[..] {
    ["SET", id, number, mode, levels] =>
      :set(parse_id(id), parse_number(number), parse_mode(mode), parse_levels(levels))
    ["FIRE", id, number] => :fire(parse_id(id), parse_number(number))
    ["SWAP", id, number, head] => :swap(parse_id(id), parse_number(number), parse_head(head))
    ["STATUS", id] => :status(parse_id(id))
    ["RIG", id, number, "none"] => :rig(parse_rig_id(id), parse_number(number), Lineup {})
    ["RIG", id, number, sharing, packs] =>
      :rig(parse_rig_id(id), parse_number(number), parse_lineup(sharing, packs))
    ["SHOOT", id, number] => :shoot(parse_rig_id(id), parse_number(number))
    ["RIGSTATUS", id] => :rig_status(parse_rig_id(id))
    ["SET" | "FIRE" | "SWAP" | "STATUS" | "RIG" | "SHOOT" | "RIGSTATUS", ..] => fail :malformed
    else => fail :foreign
  }
}

fn parse_id(word: Str) -> PackId fails Unreadable {
  PackId.of(parse_number(word)) else fail :malformed
}

fn parse_rig_id(word: Str) -> RigId fails Unreadable {
  RigId.of(parse_number(word)) else fail :malformed
}

fn parse_number(word: Str) -> Number fails Unreadable {
  Number.of(word.parse_digits(10) else fail :malformed) else fail :malformed
}

// Clients count heads from 1.
fn parse_head(word: Str) -> HeadIndex fails Unreadable {
  HeadIndex.of(parse_number(word) - 1) else fail :malformed
}

fn parse_mode(word: Str) -> Mode fails Unreadable { Mode.from_name(word) else fail :malformed }

fn parse_levels(word: Str) -> Levels fails Unreadable {
  [a, b, c, d] = word.split(',').list()[..] else fail :malformed
  [parse_level(a), parse_level(b), parse_level(c), parse_level(d)]
}

fn parse_level(word: Str) -> Energy fails Unreadable {
  joules = Joules.read(word) else fail :malformed
  Energy.of(joules.units) else fail :malformed
}

fn parse_lineup(sharing_word: Str, list: Str) -> Lineup fails Unreadable {
  sharing = Sharing.from_name(sharing_word) else fail :malformed
  packs = list.split(',').map(word => parse_id(word))
  if not can_be_rigged(packs) { fail :malformed }
  Lineup { sharing, packs }
}
