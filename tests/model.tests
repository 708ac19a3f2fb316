// A slow, plain version of the machine. It reads the words itself, keeps a Bool for each predicate,
// lists a group's writes and then looks for conflicts, and waits one cycle at a time. It shares no
// code with the package, and takes only valid programs.

import predicore { Cause, Counts, Latencies, Trap }

pub type Place = register(Int) | predicate(Int) | byte(Int) | next_group

// An accumulating write can only push its predicate one way, and has no value if it doesn't push.
type Style = ordinary | only_sets | only_clears
type Write { place: Place, value: Int?, style: Style = :ordinary }

// A result that isn't ready yet.
pub data Pending { place: Place, cycles_left: Int }

type Refusal { cause: Cause }

pub data Model {
  groups: List<List<u64>>,
  memory: List<u8>,
  latencies: Latencies,
  registers: List<Int> = List.filled(32, 0),
  predicates: List<Bool> = List.filled_by(64, n => n == 0),
  next_group: Int = 0,
  guesses: Map<Int, (Int, Bool)> = Map(),
  pending: List<Pending> = [],
  counts: Counts = Counts {},
  stalls: Map<Int, Int> = Map(),
}

fn field(word: u64, from: Int, size: Int) -> Int { Int((word >> from) % (u64(1) << size)) }

// The pointer of a stepping load or store.
fn stepped(word: u64) -> Place? {
  if field(word, 0, 7) is 0x14..=0x17 | 0x1c..=0x1f { :register(field(word, 26, 5)) } else { none }
}

fn unsigned(n: Int) -> i128 {
  if n < 0 { i128(n) + (i128(1) << 64) } else { i128(n) }
}

// Runs one group, or returns its trap.
pub fn Model.run_group(edit self) -> Trap? {
  words = copy @groups[@next_group]
  var writes = List<Write>()
  for slot, word in words {
    _ = @add_writes(word, edit writes) catch refusal {
      return Trap { group: @next_group, slot, cause: refusal.cause }
    }
  }

  needs = words.flat_map(word => @places_read(word) + @places_written(word))
  while @pending.any(result => needs.has(result.place)) { @stall() }
  for word in words {
    for place in @places_written(word) {
      is_pointer = stepped(word) == place
      cycles_left = if is_pointer { @latencies.other } else { @latency(field(word, 0, 7)) }
      @pending.push(Pending { place, cycles_left })
    }
  }

  @tick()
  useful = words.count(word => @predicates[field(word, 8, 6)])
  @counts.useful += useful
  @counts.wasted += words.size - useful
  @counts.groups += 1

  var next = @next_group + 1
  for write in writes {
    value = write.value else continue
    match write.place {
      :register(n) => @registers[n] = value
      :predicate(n) => @predicates[n] = value == 1
      :byte(address) => @memory[address] = u8(value)
      :next_group => next = value
    }
  }

  (guess, was_right) = @guesses.get(@next_group) else (@next_group + 1, false)
  if guess != next {
    @counts.mispredictions += 1
    for _ in 0..8 { @tick() }
  }

  @guesses[@next_group] = (if was_right { guess } else { next }, guess == next)
  @next_group = next
  while next == @groups.size and not @pending.is_empty() { @stall() }
  none
}

fn Model.tick(edit self) {
  @counts.cycles += 1
  for edit result in @pending { result.cycles_left -= 1 }
  @pending.retain(result => result.cycles_left > 0)
}

fn Model.stall(edit self) {
  @counts.stalls += 1
  @stalls.increment(@next_group)
  @tick()
}

fn Model.places_read(self, word: u64) -> List<Place> {
  opcode = field(word, 0, 7)
  guard = field(word, 8, 6)
  var places: List<Place> = [:predicate(guard)]
  if not @predicates[guard] or opcode is 0x20 | 0x21 { return places }
  places.push(:register(field(word, 26, 5)))
  if field(word, 31, 1) == 1 { places.push(:register(field(word, 32, 32))) }
  if opcode is 0x18..=0x1f { places.push(:register(field(word, 14, 6))) }
  places
}

fn Model.places_written(self, word: u64) -> List<Place> {
  opcode = field(word, 0, 7)
  if not @predicates[field(word, 8, 6)] and opcode / 16 != 5 { return [] }
  if opcode >= 0x40 {
    return [field(word, 14, 6), field(word, 20, 6)].filter(n => n != 0).map(n => Place.predicate(n))
  }

  var places = List<Place>()
  if opcode <= 0x17 { places.push(:register(field(word, 14, 6))) }
  if stepped(word) is some(pointer) { places.push(pointer) }
  places
}

fn Model.latency(self, opcode: Int) -> Int {
  match opcode {
    0x03 => @latencies.mul
    0x04 | 0x05 => @latencies.div
    0x10..=0x17 => @latencies.load
    0x40..=0x7f => @latencies.compare
    else => @latencies.other
  }
}

fn Model.add_writes(self, word: u64, edit writes: List<Write>) fails Refusal {
  opcode = field(word, 0, 7)
  target = field(word, 14, 6)
  guard = @predicates[field(word, 8, 6)]
  if not guard and opcode / 16 != 5 { return }

  left = @registers[field(word, 26, 5)]
  operand = field(word, 32, 32)
  right = if field(word, 31, 1) == 1 { @registers[operand] } else { Int(i32.wrap(operand)) }

  var offset = right
  if stepped(word) is some(pointer) {
    add(edit writes, Write { place: pointer, value: Int.wrap(i128(left) + right) })
    offset = 0
  }

  match opcode {
    0x01..=0x17 => {
      // A conflict is reported before anything else that's wrong with its slot.
      place = Place.register(target)
      if writes.any(write => write.place == place) { fail Refusal { cause: :conflict } }
      value = if opcode < 0x10 {
        arithmetic(opcode, left, right)
      } else {
        var sum = i128(0)
        for at in reverse @addresses(opcode, left, offset) { sum = sum * 256 + @memory[at] }
        Int.wrap(sum)
      }

      add(edit writes, Write { place, value })
    }
    0x18..=0x1f => {
      var rest = unsigned(@registers[target])
      for at in @addresses(opcode, left, offset) {
        add(edit writes, Write { place: :byte(at), value: Int(rest % 256) })
        rest /= 256
      }
    }
    0x20 => add(edit writes, Write { place: :next_group, value: right })
    0x21 => add(edit writes, Write { place: :next_group, value: @groups.size })
    else => {
      passed = relation_holds(opcode % 16, left, right)
      for (number, is_first) in [(target, true), (field(word, 20, 6), false)] {
        if number == 0 { continue }
        place = Place.predicate(number)
        value = Int(guard and passed == is_first)
        style: Style = match (opcode / 16, is_first) {
          (6, true) | (7, false) => :only_clears
          (6, false) | (7, true) => :only_sets
          else => :ordinary
        }

        pushes = style is :ordinary or value == Int(style is :only_sets)
        add(edit writes, Write { place, style, value: if pushes { value } else { none } })
      }
    }
  }
}

fn add(edit writes: List<Write>, write: Write) fails Refusal {
  for other in writes {
    if other.place == write.place and (write.style is :ordinary or other.style != write.style) {
      fail Refusal { cause: if write.place is :byte(_) { :overlapping_stores } else { :conflict } }
    }
  }

  writes.push(write)
}

fn Model.addresses(self, opcode: Int, left: Int, offset: Int) -> List<Int> fails Refusal {
  start = Int.wrap(i128(left) + offset)
  width = 2.pow(opcode % 4)
  if start < 0 or i128(start) + width > @memory.size { fail Refusal { cause: :bad_address(start) } }
  List.filled_by(width, n => start + n)
}

fn arithmetic(opcode: Int, left: Int, right: Int) -> Int fails Refusal {
  if opcode is 4 | 5 and right == 0 { fail Refusal { cause: :divide_by_zero } }
  a = i128(left)
  b = i128(right)
  scale = i128(1) << right.floor_mod(64)
  exact = match opcode {
    1 => a + b
    2 => a - b
    3 => a * b
    4 => a / b
    5 => a % b
    6 => a & b
    7 => a | b
    8 => a ^ b
    9 => a * scale
    10 => unsigned(left) / scale
    else => if a < 0 { (a - scale + 1) / scale } else { a / scale }
  }

  Int.wrap(exact)
}

fn relation_holds(number: Int, left: Int, right: Int) -> Bool {
  a = unsigned(left)
  b = unsigned(right)
  signed = [a == b, a != b, left < right, left <= right, left > right, left >= right]
  if number < 6 { signed[number] } else { [a < b, a <= b, a > b, a >= b][number - 6] }
}
