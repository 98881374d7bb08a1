// Reads a datagram as a request.
must not panic

import ./controller { Number }
import ./state { PackId }

pub type Request = fire(id: PackId, number: Number)

pub type Unreadable =
  | foreign    // It doesn't begin with one of our commands.
  | malformed  // It does, but the rest is wrong.

pub fn parse(datagram: [u8]) -> Request fails Unreadable {
  match datagram.words().list()[..] {
    ["FIRE", id, number] => :fire(parse_id(id), parse_number(number))
    ["FIRE", ..] => fail :malformed
    else => fail :foreign
  }
}

fn parse_id(word: [u8]) -> PackId fails Unreadable {
  PackId.of(parse_number(word)) else fail :malformed
}

fn parse_number(word: [u8]) -> Number fails Unreadable {
  Number.of(word.parse_digits(10) else fail :malformed) else fail :malformed
}
