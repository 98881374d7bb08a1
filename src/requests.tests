expect parse("SET 2 3 free 2520,37.5,0.001,0") == :set(2, 3, :free, [2_520_000, 37_500, 1, 0])
expect parse("STATUS 4") == :status(4)
expect parse("RIG 2 3 shared 5,1") == :rig(2, 3, Lineup { sharing: :shared, packs: [5, 1] })
expect parse("RIG 1000 3 none") == :rig(1000, 3, Lineup {})
expect parse("FIRE 1 1") == :fire(1, 1)
expect parse(" FIRE  1000 9223372036854775807\r\n") == :fire(1000, 9_223_372_036_854_775_807)

test "a command with a wrong argument is malformed" {
  datagram = each(
    "SET 1 1 matched",
    "SET 1 1 quick 1,1,1,1",
    "SET 1 1 free 1,1,1",
    "SET 1 1 free 1,1,1,",
    "SET 1 1 free 1,1,1,1,1",
    "SET 1 1 free -1,1,1,1",
    "SET 1 1 free 1.0001,1,1,1",
    "SET 1 1 free 2520.001,0,0,0",
    "STATUS",
    "STATUS 1 1",
    "FIRE",
    "FIRE 1",
    "FIRE 1 1 1",
    "FIRE 0 1",
    "FIRE 1001 1",
    "FIRE 1 0",
    "FIRE 1 -1",
    "FIRE 1 9223372036854775808",
    "SWAP",
    "SWAP 1 1",
    "SWAP 1 1 0",
    "SWAP 1 1 5",
    "SWAP 1 1 -1",
    "SWAP 1 1 1,2",
    "SWAP 1 1 1 1",
    "SWAP 1 0 1",
    "SWAP 0 1 1",
    "SWAP 1001 1 1",
    "RIG",
    "RIG 1 1",
    "RIG 0 1 none",
    "RIG 1001 1 none",
    "RIG 1 0 none",
    "RIG 1 1 none 1",
    "RIG 1 1 shared",
    "RIG 1 1 shared -",
    "RIG 1 1 shared 1,",
    "RIG 1 1 shared 1 2",
    "RIG 1 1 shared 0",
    "RIG 1 1 shared 1001",
    "RIG 1 1 shared 3,3",
    "RIG 1 1 shared 3,4,03",
    "RIG 1 1 separate 1,2,3,4,5,6,7,8,9",
    "RIG 1 1 both 1,2",
    "SHOOT",
    "SHOOT 1",
    "SHOOT 1 0",
    "SHOOT 1 1 1",
    "SHOOT 1001 1",
    "RIGSTATUS",
    "RIGSTATUS 1001",
    "RIGSTATUS 1 1",
  )
  expect parse(datagram) fails :malformed
}

test "anything else is foreign, including our own replies" {
  expect parse(each("", "fire 1 1", "OK FIRE 1 1", "ERR malformed")) fails :foreign
}

expect parse(concat(["FIRE 1 ", [0xff]])) fails :malformed

test "a damaged request is read or refused" (is_set: Bool, rest: List<u8>) {
  _ = parse(concat([if is_set { "SET 1 1 free " } else { "FIRE " }, rest])) catch e {
    expect e is :malformed
    return
  }
}

test "a request is read as exactly what was written" (
  id: PackId,
  number: Number,
  mode: Mode,
  levels: Levels,
  place: HeadIndex,
) {
  written = levels.map(level => "{level / 1_000}.{(level % 1_000).zero_pad(3)}").join(",")
  expect parse("SET {id} {number} {mode.name} {written}") == :set(id, number, mode, levels)
  expect parse("FIRE {id} {number}") == :fire(id, number)
  expect parse("SWAP {id} {number} {place + 1}") == :swap(id, number, place)
  expect parse("STATUS {id}") == :status(id)
}

test "a rig's request is read as exactly what was written" (
  id: RigId,
  number: Number,
  lineup: Lineup,
) {
  packs = lineup.packs.map(pack => "{pack}").join(",")
  request = "RIG {id} {number} {lineup.sharing.name} {packs}"
  if lineup.packs.is_empty() {
    expect parse(request) fails :malformed
  } else {
    expect parse(request) == :rig(id, number, lineup)
  }

  expect parse("SHOOT {id} {number}") == :shoot(id, number)
  expect parse("RIGSTATUS {id}") == :rig_status(id)
}
