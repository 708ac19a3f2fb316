import predicore { BadAssembly }
import ./helpers { finished }

test "a colon after a halt doesn't lose the halt" {
  source = "mov r1 = 1 ;;\nhalt; mov r2 = 2 ;;\nmov r1 = 99"
  core = finished(source)
  expect core.register(1) == 1 and core.register(2) == 2
  expect core.counts.groups == 2 and core.counts.cycles == 10
  expect predicore.assemble(source.replace("halt;", "halt:")) fails BadAssembly { line: 2, .. }
}

test "a guard that's written with a colon isn't lost" {
  source = "cmp.ne p1, p2 = r0, r0 ;;\n(p1) mov r1 = 7"
  core = finished(source)
  expect core.register(1) == 0 and core.counts.useful == 1 and core.counts.wasted == 1
  expect predicore.assemble(source.replace("(p1)", "p1:")) fails BadAssembly { line: 2, .. }
}
