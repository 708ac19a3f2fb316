import predicore { Core, Counts, Latencies, Trap }
import random { Rng }
import ./model { Model }

// There are few of each, so that the slots of a group often meet.
const registers: List<Int> = [0, 1, 2, 3, 4, 31]
const predicates: List<Int> = [0, 1, 2, 3, 32, 63]
const extremes: List<Int> = [-1, 63, 64, -0x8000_0000, Int.min_value(), Int.max_value()]

// These fall on both sides of a misprediction's nine cycles.
const latencies: List<Int> = [1, 1, 1, 2, 3, 4, 9, 10, 25]
const memory_size = 24

fn pick(edit rng: Rng, choices: [Int]) -> Int { choices[rng.below(choices.size)] }

fn any_value(edit rng: Rng) -> Int {
  match rng.below(8) {
    0 => pick(edit rng, extremes)
    1 => Int.wrap(rng.next())
    else => rng.below(memory_size / 2)
  }
}

// Returns a valid instruction without its stop bit.
fn any_word(edit rng: Rng, group_count: Int) -> u64 {
  guard = pick(edit rng, predicates) << 8
  right = if rng.chance(0.5) {
    (pick(edit rng, registers) << 32) | (1 << 31)
  } else {
    any_value(edit rng) <<% 32
  }

  operands = guard | (pick(edit rng, registers) << 26) | right
  written = pick(edit rng, registers[1..]) << 14
  word = match rng.below(14) {
    0..=2 => (1 + rng.below(11)) | written | operands
    3 => (0x10 + rng.below(4)) | written | operands
    4 | 5 => (0x18 + rng.below(4)) | (pick(edit rng, registers) << 14) | operands
    6 => if rng.chance(0.1) {
      0x21 | guard
    } else {
      0x20 | guard | (rng.below(group_count + 1) << 32)
    }
    7 | 8 => {
      pointer = pick(edit rng, registers[1..])
      access = if rng.chance(0.5) {
        0x14 | (pick(edit rng, registers[1..].filter(other => other != pointer)) << 14)
      } else {
        0x1c | (pick(edit rng, registers) << 14)
      }

      (access + rng.below(4)) | guard | (pointer << 26) | right
    }
    else => {
      first = pick(edit rng, predicates)
      second = pick(edit rng, predicates.filter(other => other == 0 or other != first))
      opcode = pick(edit rng, [0x40, 0x50, 0x60, 0x60, 0x70, 0x70]) + rng.below(10)
      opcode | (first << 14) | (second << 20) | operands
    }
  }

  u64.wrap(word)
}

fn any_groups(edit rng: Rng) -> List<List<u64>> {
  count = 1 + rng.below(8)
  List.filled_by(count, _ => List.filled_by(1 + rng.below(6), _ => any_word(edit rng, count)))
}

fn any_latencies(edit rng: Rng) -> Latencies {
  Latencies {
    load: pick(edit rng, latencies),
    mul: pick(edit rng, latencies),
    div: pick(edit rng, latencies),
    compare: pick(edit rng, latencies),
    other: pick(edit rng, latencies),
  }
}

fn bytes_of(groups: [List<u64>]) -> List<u8> {
  var bytes = List<u8>()
  for group in groups {
    for at, word in group {
      bytes.put_le64(if at == group.size - 1 { word | 0x80 } else { word })
    }
  }

  bytes
}

fn core_like(model: Model, bytes: [u8]) -> Core {
  var core = Core.new(bytes, model.memory, latencies: model.latencies)
  copy_inputs(model, edit core)
  core
}

fn copy_inputs(model: Model, edit core: Core) {
  for n in registers[1..] { core.set_register(u8(n), model.registers[n]) }
  for n in predicates[1..] { core.set_predicate(u8(n), model.predicates[n]) }
}

fn scramble(edit rng: Rng, edit model: Model) {
  for n in registers[1..] { model.registers[n] = any_value(edit rng) }
  for n in predicates[1..] { model.predicates[n] = rng.chance(0.4) }
}

fn any_model(edit rng: Rng) -> Model {
  var model = Model {
    groups: any_groups(edit rng),
    memory: rng.bytes(memory_size),
    latencies: each(Latencies {}, any_latencies(edit rng)),
  }

  scramble(edit rng, edit model)
  model
}

fn trap_of(edit core: Core, max_groups: Size) -> Trap? {
  _ = core.run(max_groups) catch trap { return trap }
  none
}

fn run_model(edit model: Model, max_groups: Size) -> Trap? {
  for _ in 0..max_groups {
    if model.next_group == model.groups.size { break }
    if model.run_group() is some(trap) { return trap }
  }

  none
}

fn expect_same_values(core: Core, model: Model) {
  expect List.filled_by(32, n => core.register(u8(n))) == model.registers
  expect List.filled_by(64, n => core.predicate(u8(n))) == model.predicates
  expect core.memory() == model.memory
  expect core.next_group == model.next_group
}

fn expect_same_state(core: Core, model: Model) {
  expect_same_values(core, model)
  expect core.counts == model.counts
  expect core.stalls_by_group
    == List.filled_by(model.groups.size + 1, group => model.stalls.get(group) else 0)
}

test "the core agrees with the model, through pauses and traps" (seed: u64) {
  var rng = random.new(seed)
  var model = any_model(edit rng)
  var core = core_like(model, bytes_of(model.groups))
  for _ in 0..12 {
    max_groups = 1 + rng.below(6)
    trap = run_model(edit model, max_groups)
    expect trap_of(edit core, max_groups) == trap
    expect_same_state(core, model)

    if trap is not none {
      scramble(edit rng, edit model)
      copy_inputs(model, edit core)
    }
  }
}

test "the order of a group's slots changes nothing but which fault is reported" (seed: u64) {
  var rng = random.new(seed)
  var model = any_model(edit rng)
  var shuffled = copy model.groups
  for edit group in shuffled { rng.shuffle(edit group) }

  var core = core_like(model, bytes_of(shuffled))
  expect trap_of(edit core, 20)?.group == run_model(edit model, 20)?.group
  expect_same_state(core, model)
}

test "any latencies change only the time that a run takes" (seed: u64, chosen: Latencies) {
  var rng = random.new(seed)
  var model = Model { ..any_model(edit rng), latencies: chosen }
  var core = core_like(model, bytes_of(model.groups))
  model.latencies = Latencies {}
  expect trap_of(edit core, 20) == run_model(edit model, 20)
  expect_same_values(core, model)

  stalls = core.counts.stalls
  expect core.counts == Counts { ..model.counts, stalls, cycles: model.counts.cycles + stalls }
}

test "a program with a flipped bit is refused, or runs as the model does" (seed: u64) {
  var rng = random.new(seed)
  var model = any_model(edit rng)
  var bytes = bytes_of(model.groups)
  at = rng.below(bytes.size)
  bytes[at] ^= u8(1) << rng.below(8)
  var core = Core.new(bytes, model.memory, latencies: model.latencies) catch _ { return }
  copy_inputs(model, edit core)

  model.groups = [[]]
  for word in bytes.load_le64s(word => word) {
    last = model.groups.size - 1
    model.groups[last].push(word)
    if (word & 0x80) != 0 { model.groups.push([]) }
  }

  expect model.groups.pop() == some([])
  expect trap_of(edit core, 20) == run_model(edit model, 20)
  expect_same_state(core, model)
}
