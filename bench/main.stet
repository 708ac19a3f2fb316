// Times the core on a few kinds of program, and the loading of a large one.
import predicore { Core, Latencies }
import random

const memory_size = 1 << 24

// Every guard is true.
const arithmetic = """
  next: add r1 = r1, 1; xor r3 = r3, r4; mul r4 = r1, r1; shr r5 = r3, 7; cmp.lt p1 = r1, r2 ;;
        add r3 = r3, r5; shl r4 = r4, 3; sub r6 = r6, r5; (p1) br next ;;
  """

// The guards depend on random bytes.
const predicated = """
  next: ld1 r3 = [r1]; add r1 = r1, 1; cmp.eq p3 = r0, 0 ;;
        cmp.lt p1, p2 = r3, 128; cmp.ge.and p3 = r3, 64; cmp.lt.and p3 = r3, 192
        cmp.lt p9 = r1, r2 ;;
        (p1) add r4 = r4, r3; (p2) sub r4 = r4, r3; (p3) st1 [r1 - 1] = r4; (p9) br next ;;
  """

// The groups are short, and the branches depend on random bytes.
const branching = """
  next: ld1 r3 = [r1]; add r1 = r1, 1 ;;
        cmp.lt p1 = r3, 128; cmp.lt p9 = r1, r2 ;;
        (p1) br low ;;
        sub r4 = r4, r3; br join ;;
  low:  add r4 = r4, r3 ;;
  join: (p9) br next ;;
  """

fn time_run(name: Str, source: Str, memory: [u8], latencies: Latencies) {
  var core = Core.new(predicore.assemble(source), copy memory, latencies: latencies)
  core.set_register(2, memory.size)
  start = Clock.monotonic()
  status = core.run(10 * memory.size)
  elapsed = Clock.monotonic() - start
  slots = core.counts.useful + core.counts.wasted
  each_slot = elapsed.float_seconds() * 1e9 / F64(slots)
  Console.print("{name}: {status} after {slots} slots, at {each_slot.to_fixed(2)} ns each")
}

fn time_loading() {
  source =
    "(p1) add r1 = r1, 1; cmp.lt p1, p2 = r1, r2; ld8 r3 = [r1 + 8]; halt ;;\n".repeat(250_000)
  start = Clock.monotonic()
  bytes = predicore.assemble(source)
  assembled = Clock.monotonic()
  core = Core.new(bytes)
  loaded = Clock.monotonic()
  Console.print("{bytes.size / 8} instructions: assembled in {assembled - start}")
  Console.print("ready to run group {core.next_group} in {loaded - assembled} more")
}

fn main() {
  var rng = random.new(1)
  memory = rng.bytes(memory_size)
  timings = [
    ("", Latencies {}),
    (" with short stalls", Latencies { load: 3, mul: 4 }),
    (" with long stalls", Latencies { load: 65_535, mul: 65_535 }),
  ]

  for (suffix, latencies) in timings {
    time_run("arithmetic{suffix}", arithmetic, memory, latencies)
    time_run("predicated{suffix}", predicated, memory, latencies)
    time_run("branching{suffix}", branching, memory, latencies)
  }

  time_loading()
}
