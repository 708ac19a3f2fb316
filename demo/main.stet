// Counts the capitals, small letters and other bytes in a text, with three versions of one loop,
// and prints what each costs. Each version is given the text in memory and its size in r2, and
// leaves its answers in r4, r5 and r6. The text can't be empty.
//
// Then it runs two versions of a loop that seldom needs to divide, with and without latencies.
import predicore { Core, Latencies }
import random

// if c < 'A' { other } else if c <= 'Z' { capital } else if c < 'a' or c > 'z' { other } else { small }
const with_branches = """
  next:    ld1 r3 = [r1]; add r1 = r1, 1 ;;
           cmp.lt p1 = r3, 65; cmp.le p2 = r3, 90; cmp.lt p3 = r3, 97; cmp.gt p4 = r3, 122
           cmp.lt p9 = r1, r2 ;;
           (p1) br other ;;
           (p2) br capital ;;
           (p3) br other ;;
           (p4) br other ;;
           add r5 = r5, 1; (p9) br next ;;
           halt ;;
  capital: add r4 = r4, 1; (p9) br next ;;
           halt ;;
  other:   add r6 = r6, 1; (p9) br next ;;
  """

// The same ifs, with a pair of predicates for each. An inner test clears both of its predicates
// when the arm that it's in isn't taken.
const with_nested_pairs = """
  next: ld1 r3 = [r1]; add r1 = r1, 1 ;;
        cmp.lt p1, p2 = r3, 65; cmp.lt p9 = r1, r2 ;;
        (p2) cmp.le.unc p3, p4 = r3, 90 ;;
        (p4) cmp.lt.unc p5, p6 = r3, 97; (p3) add r4 = r4, 1 ;;
        (p6) cmp.gt.unc p7, p8 = r3, 122 ;;
        (p8) add r5 = r5, 1
        (p1) add r6 = r6, 1; (p5) add r6 = r6, 1; (p7) add r6 = r6, 1  # At most one guard is true.
        (p9) br next ;;
  """

// Each range is tested in one group, by ANDing both of its ends into a predicate that starts true.
// The other bytes are those that are left at the end.
const with_accumulation = """
  next: ld1 r3 = [r1]; add r1 = r1, 1; cmp.eq p1 = r0, 0; cmp.eq p2 = r0, 0 ;;
        cmp.ge.and p1 = r3, 65; cmp.le.and p1 = r3, 90
        cmp.ge.and p2 = r3, 97; cmp.le.and p2 = r3, 122
        cmp.lt p9 = r1, r2 ;;
        (p1) add r4 = r4, 1; (p2) add r5 = r5, 1; (p9) br next ;;
        sub r6 = r2, r4 ;;
        sub r6 = r6, r5 ;;
  """

// Both of these add up the bytes into r4, but take a third of any that's over 127.
const guarded_division = """
  next: ld1 r3 = [r1]; add r1 = r1, 1 ;;
        cmp.gt p1, p2 = r3, 127; cmp.lt p9 = r1, r2 ;;
        (p1) div r3 = r3, 3 ;;
        add r4 = r4, r3; (p9) br next ;;
  """

// This saves a group by dividing every byte, before it knows whether it needs the quotient.
const eager_division = """
  next: ld1 r3 = [r1]; add r1 = r1, 1 ;;
        cmp.gt p1, p2 = r3, 127; cmp.lt p9 = r1, r2; div r5 = r3, 3 ;;
        (p1) add r4 = r4, r5; (p2) add r4 = r4, r3; (p9) br next ;;
  """

fn finished(source: Str, text: [u8], latencies: Latencies = Latencies {}) -> Core {
  var core = Core.new(predicore.assemble(source), copy text, latencies: latencies)
  core.set_register(2, text.size)
  if core.run(10 * text.size) is :paused { panic("no version takes ten groups for a byte") }
  core
}

fn print_row(name: Str, cells: [Text]) {
  Console.print(name.pad_end(14) + cells.map(cell => cell.pad_start(9)).join(""))
}

fn compare_versions(title: Str, text: [u8]) {
  print_row(title, ["capital", "small", "other", "useful", "wasted", "missed", "cycles"])
  versions = [
    ("branches", with_branches),
    ("nested", with_nested_pairs),
    ("accumulated", with_accumulation),
  ]

  for (name, source) in versions {
    core = finished(source, text)
    counts = core.counts
    answers = [core.register(4), core.register(5), core.register(6)]
    costs = [counts.useful, counts.wasted, counts.mispredictions, counts.cycles]
    print_row("  {name}", answers.map(n => "{n}") + costs.map(n => "{n}"))
  }
}

fn compare_divisions(title: Str, latencies: Latencies) {
  bytes = List.filled_by(1000, at => if at % 100 == 0 { u8(200) } else { 10 })
  print_row(title, ["sum", "missed", "cycles", "stalls", "  by group, and then at the end"])
  for (name, source) in [("guarded", guarded_division), ("always", eager_division)] {
    core = finished(source, bytes, latencies)
    counts = core.counts
    numbers = [core.register(4), counts.mispredictions, counts.cycles, counts.stalls]
    print_row("  {name}", numbers.map(n => "{n}") + ["  {core.stalls_by_group}"])
  }
}

fn main() {
  var rng = random.new(1)
  text = List.filled_by(1000, _ => u8(rng.between(' ', '~')))
  compare_versions("Random text", text)

  // Branches do well when they're easy to predict.
  compare_versions("Sorted text", text.sorted())

  // Dividing every byte only pays while a division is as quick as an addition.
  Console.print("\nDividing one byte in a hundred")
  compare_divisions("No latencies", Latencies {})
  compare_divisions("Load 3, div 20", Latencies { load: 3, mul: 4, div: 20 })
}
