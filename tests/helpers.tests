import predicore { Core, Latencies, Predicate }

// How a core starts. `registers` has the values of r1, r2 and so on.
pub data Setup {
  registers: List<Int> = [],
  true_predicates: List<Predicate> = [],
  memory: List<u8> = [],
  penalty: u16 = predicore.default_penalty,
  latencies: Latencies = Latencies {},
}

pub const one_to_sixteen: List<u8> = List.filled_by(16, at => u8(at + 1))

// A start for worked examples, in which r1 is 4, r2 is 100 and r3 is 7.
pub const sample = Setup { registers: [4, 100, 7], memory: one_to_sixteen }

pub fn core_for(source: Str, setup: Setup = Setup {}) -> Core {
  var core = Core.new(predicore.assemble(source), setup.memory, setup.penalty, setup.latencies)
  for index, value in setup.registers { core.set_register(u8(index + 1), value) }
  for predicate in setup.true_predicates { core.set_predicate(predicate, true) }
  core
}

// A core that has run the program to its end.
pub fn finished(source: Str, setup: Setup = Setup {}, max_groups: Size = 100) -> Core {
  var core = core_for(source, setup)
  expect core.run(max_groups) == :halted
  expect core.counts.stalls == core.stalls_by_group.sum()
  core
}

pub fn registers_of(core: Core) -> List<Int> { List.filled_by(32, n => core.register(u8(n))) }

// The cycles of a whole run, and the stalls of each group and of the end.
pub fn timing(source: Str, setup: Setup) -> (Int, List<Int>) {
  core = finished(source, setup)
  (core.counts.cycles, core.stalls_by_group)
}
