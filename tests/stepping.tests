import predicore { Core, Counts, Latencies, Trap }
import ./helpers { Setup, core_for, finished, one_to_sixteen, registers_of, sample, timing }

// r1 is 4 and r2 is 99.
const usual = Setup { registers: [4, 99], memory: one_to_sixteen }

test "a stepping load takes one slot, and moves its pointer after it loads" {
  core = finished("ld2 r3 = [r1], 2", usual)
  expect core.register(3) == 1541 and core.register(1) == 6
  expect core.counts == Counts { cycles: 1, groups: 1, useful: 1 }
}

test "a step can be negative or a register, and can leave the memory" {
  stored = finished("st1 [r1] = r2, -5", usual)
  expect stored.memory()[4] == 99 and stored.register(1) == -1

  loaded = finished("ld1 r3 = [r1], r2", usual)
  expect loaded.register(3) == 5 and loaded.register(1) == 103
}

test "at every width, it does what the plain form does with an add beside it" {
  width = each(1, 2, 4, 8)
  plain = each("ld{width} r3 = [r1]", "st{width} [r1] = r3", "st{width} [r1] = r1")
  step = each("0", "8", "-2147483648", "r0", "r1", "r3")
  stepped = finished("mov r3 = -2 ;; {plain}, {step}", usual)
  added = finished("mov r3 = -2 ;; {plain}; add r1 = r1, {step}", usual)
  expect registers_of(stepped) == registers_of(added) and stepped.memory() == added.memory()
}

test "the sum wraps" {
  var core = core_for(each("ld1 r3 = [r1], r2", "st1 [r1] = r3, r2"), usual)
  core.set_register(2, Int.max_value())
  expect core.run(1) == :halted and core.register(1) == Int.min_value() + 3
}

test "with a false guard, not even the pointer changes" {
  pointer = each("r2", "r1")
  core = finished(each("(p1) ld1 r3 = [{pointer}], 1", "(p1) st1 [{pointer}] = r2, 1"), usual)
  expect registers_of(core) == registers_of(core_for("", usual)) and core.memory() == one_to_sixteen
  expect core.counts == Counts { cycles: 1, groups: 1, wasted: 1 }
}

test "a bad address is the pointer alone, which isn't stepped" {
  var core = core_for(each("ld1 r3 = [r2], -99", "st1 [r2] = r3, -99"), usual)
  expect core.run(1) fails Trap { group: 0, slot: 0, cause: :bad_address(99) }
  expect core.register(2) == 99
}

test "the rest of the group sees the old pointer, and a later trap keeps it" {
  expect finished("ld1 r3 = [r1], 1; ld1 r4 = [r1]", usual).register(4) == 5

  var core = core_for("st1 [r1] = r2, 1; st2 [r1 - 1] = r2", usual)
  expect core.run(1) fails Trap { group: 0, slot: 1, cause: :overlapping_stores }
  expect core.register(1) == 4 and core.memory() == one_to_sixteen
}

test "a pointer can be loaded without a step, be its own step, or be stored" {
  expect finished("ld1 r1 = [r1]", usual).register(1) == 5

  doubled = finished("ld1 r3 = [r1], r1", usual)
  expect doubled.register(3) == 5 and doubled.register(1) == 8

  stored = finished("st1 [r1] = r1, 8", usual)
  expect stored.memory()[4] == 4 and stored.register(1) == 12
}

test "a step conflicts with another slot's write to its pointer" {
  var core = core_for("ld1 r3 = [r1], 1; mov r1 = 0", usual)
  expect core.run(1) fails Trap { group: 0, slot: 1, cause: :conflict }
}

test "a conflict is reported ahead of a bad address or an overlap" {
  source = each(
    "mov r2 = 0; st1 [r2] = r3, 1",
    "mov r2 = 0; ld1 r3 = [r2], 1",
    "st1 [r1] = r2, 1; st1 [r1] = r2, 1",
  )

  var core = core_for(source, usual)
  expect core.run(1) fails Trap { group: 0, slot: 1, cause: :conflict }
  expect core.memory() == one_to_sixteen
}

test "six stepping loads in a group write twelve registers" {
  pointers = List.filled_by(6, n => "mov r{n + 1} = {n}").join(";")
  loads = List.filled_by(6, n => "ld1 r{n + 7} = [r{n + 1}], 20").join(";")
  expect registers_of(finished("{pointers} ;; {loads}", usual))[1..13]
    == [20, 21, 22, 23, 24, 25, 1, 2, 3, 4, 5, 6]
}

test "a loop that filters bytes spends fewer slots with steps" {
  (load, store, useful, wasted) = each(
    ("ld1 r3 = [r1], 1", "st1 [r5] = r3, 1", 51, 9),
    ("ld1 r3 = [r1]; add r1 = r1, 1", "st1 [r5] = r3; (p1) add r5 = r5, 1", 67, 17),
  )

  source = """
    next: {load} ;;
          cmp.gt p1 = r3, 12; cmp.lt p2 = r1, 16 ;;
          (p1) {store}; (p2) br next ;;
    """

  core = finished(source, usual)
  expect core.memory()[..4] == [13, 14, 15, 16] and core.memory()[4..] == one_to_sixteen[4..]
  expect core.register(1) == 16 and core.register(5) == 4
  expect core.counts == Counts { cycles: 52, groups: 36, mispredictions: 2, useful, wasted }
}

test "a load needn't wait for the last one's value, only for its pointer" {
  source = "ld1 r3 = [r1], 1 ;; ld1 r4 = [r1], 1"
  slow_loads = Setup { ..usual, latencies: Latencies { load: 3 } }
  slow_steps = Setup { ..usual, latencies: Latencies { load: 3, other: 2 } }
  core = finished(source, slow_loads)
  expect core.register(3) == 5 and core.register(4) == 6 and core.register(1) == 6
  expect timing(source, slow_loads) == (4, [0, 0, 2])
  expect timing(source, slow_steps) == (5, [0, 1, 2])
}

test "the pointer and the value each have their own latency, whichever is longer" {
  width = each(1, 2, 4, 8)
  (load, other) = each((3, 7), (7, 3))
  setup = Setup { ..usual, latencies: Latencies { load, other } }
  first = "ld{width} r3 = [r1], {each(0, 1)}"
  expect timing("{first} ;; cmp.eq p0 = r1, 0", setup).1[1] == other - 1
  expect timing("{first} ;; cmp.eq p0 = r3, 0", setup).1[1] == load - 1
  expect timing(first, setup) == (7, [0, 6])
  expect timing("st{width} [r1] = r2, 0", setup) == (other, [0, other - 1])
}

test "it waits for its step, but under a false guard it needs nothing and delays nothing" {
  setup = Setup { ..usual, latencies: Latencies { load: 3, mul: 9, other: 2 } }
  stepper = each("ld1 r3 = [r1], r5", "st1 [r1] = r2, r5")
  expect timing("mul r5 = r2, 0 ;; {stepper}", setup).1[1] == 8
  expect timing("mul r5 = r2, 0 ;; (p1) {stepper} ;; cmp.eq p0 = r1, r3", setup)
    == (9, [0, 0, 0, 6])
}

test "a store waits for a stepped pointer and a loaded value, and the end waits for its step" {
  source = "st2 [r1] = r2, 2; ld2 r4 = [r1] ;; st2 [r1] = r4, -6"
  core = finished(source, Setup { ..sample, latencies: Latencies { load: 3, other: 2 } })
  expect core.register(1) == 0 and core.register(4) == 1541
  expect core.memory()[4..8] == [100, 0, 5, 6]
  expect core.counts.cycles == 5 and core.stalls_by_group == [0, 2, 1]
}
