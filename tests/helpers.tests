import predicore { Core, Predicate }

// Makes a core with the given values in r1, r2 and so on, and the given predicates true.
pub fn core_for(
  source: Str,
  registers: [Int] = [],
  true_predicates: [Predicate] = [],
  memory: [u8] = [],
) -> Core {
  var core = Core.new(predicore.assemble(source), copy memory)
  for index, value in registers { core.set_register(u8(index + 1), value) }
  for predicate in true_predicates { core.set_predicate(predicate, true) }
  core
}

// The same, once it has run to its end.
pub fn finished(
  source: Str,
  registers: [Int] = [],
  true_predicates: [Predicate] = [],
  memory: [u8] = [],
) -> Core {
  var core = core_for(source, registers, true_predicates, memory)
  expect core.run(100_000) == :halted
  core
}

// Returns none if the text assembles.
pub fn refused_line(source: Str) -> Int? {
  _ = predicore.assemble(source) catch bad { return bad.line }
  none
}
