import predicore { Trap }
import ./helpers { Setup, core_for, finished }

const nine_bytes: List<u8> = [0x00, 0x81, 0x82, 0x83, 0x84, 0x85, 0x86, 0x87, 0x88]

fn loaded(width: Int) -> u64 {
  core = finished("ld{width} r2 = [r1 - 2]", Setup { registers: [3], memory: nine_bytes })
  u64.wrap(core.register(2))
}

test "loads are little-endian, unaligned and filled out with zeros" {
  expect [1, 2, 4, 8].map(loaded) == [0x81, 0x8281, 0x8483_8281, 0x8887_8685_8483_8281]
}

test "a store changes just its own bytes" {
  width = each(1, 2, 4, 8)
  setup = Setup { registers: [3, -2, 0x0807_0605_0403_0201], memory: nine_bytes }
  core = finished("st{width} [r1 + r2] = r3", setup)
  for at, byte in core.memory() {
    expect byte == if 1 <= at <= width { u8(at) } else { nine_bytes[at] }
  }
}

test "an access outside the memory traps, unless its guard is false" {
  width = each(1, 2, 4, 8)
  address = each(-1, 10 - width, 1 << 32, Int.min_value(), Int.max_value())
  source = each("(p1) ld{width} r2 = [r1]", "(p1) st{width} [r1] = r2")

  skipped = finished(source, Setup { registers: [address, 7], memory: nine_bytes })
  expect skipped.register(2) == 7 and skipped.memory() == nine_bytes
  expect skipped.counts.wasted == 1

  setup = Setup { registers: [address, 7], true_predicates: [1], memory: nine_bytes }
  var core = core_for(source, setup)
  expect core.run(1) fails Trap { group: 0, slot: 0, cause: :bad_address(address) }
  expect core.memory() == nine_bytes
}

test "a store with a false guard leaves even a good address alone" {
  setup = Setup { registers: [0x0707], memory: nine_bytes }
  core = finished("(p1) st8 [r0] = r1; st1 [r0] = r1", setup)
  expect core.memory()[..2] == [0x07, 0x81]
}

test "a load sees the memory as it was before its group" {
  setup = Setup { registers: [7], memory: nine_bytes }
  core = finished("st1 [r0 + 1] = r1; ld1 r2 = [r0 + 1] ;; ld1 r3 = [r0 + 1]", setup)
  expect (core.register(2), core.register(3)) == (0x81, 7)
}

test "stores in one group may touch but not overlap" {
  at = each(0..8)
  var core = core_for("st4 [r0 + 3] = r0; st2 [r0 + {at}] = r0", Setup { memory: nine_bytes })
  if 2 <= at <= 6 {
    expect core.run(1) fails Trap { group: 0, slot: 1, cause: :overlapping_stores }
    expect core.memory() == nine_bytes
  } else {
    expect core.run(1) == :halted
  }
}

test "a caller can mend the cause of a trap, and carry on" {
  var core = core_for("st1 [r0] = r1; ld1 r2 = [r1]", Setup { registers: [99], memory: nine_bytes })
  expect core.run(1) fails Trap { slot: 1, .. }
  expect core.memory() == nine_bytes

  core.set_register(1, 8)
  core.memory()[8] = 42
  expect core.run(1) == :halted and core.register(2) == 42 and core.memory()[0] == 8
}
