import system { FakeLog, FakeStdout }

test "all three versions count every byte correctly" (text: List<u8>) {
  for sample in [text + ['x'], List.filled_by(256, n => u8(n))] {
    capitals = sample.count(c => c is 'A'..='Z')
    small = sample.count(c => c is 'a'..='z')
    for source in [with_branches, with_nested_pairs, with_accumulation] {
      core = finished(source, sample)
      expect [core.register(4), core.register(5), core.register(6)]
        == [capitals, small, sample.size - capitals - small]
    }
  }
}

test "removing branches pays where they're hard to predict, and a slow division is best guarded" {
  var stdout = FakeStdout.new()
  code = with Console = edit stdout, Log = FakeLog.new() { main() }
  expect code == 0
  expect stdout.out.utf8_lossy().trim_end() == """
    Random text     capital    small    other   useful   wasted   missed   cycles
      branches          278      271      451     9729     1611      849    12132
      nested            278      271      451     7338     5662        2     6016
      accumulated       278      271      451    10550     1452        2     3018
    Sorted text     capital    small    other   useful   wasted   missed   cycles
      branches          278      271      451     9728     1611       15     5459
      nested            278      271      451     7338     5662        2     6016
      accumulated       278      271      451    10550     1452        2     3018

    Dividing one byte in a hundred
    No latencies        sum   missed   cycles   stalls  by group, and then at the end
      guarded         10560        2     4016        0  [0, 0, 0, 0, 0]
      always          10560        2     3016        0  [0, 0, 0, 0]
    Load 3, div 20      sum   missed   cycles   stalls  by group, and then at the end
      guarded         10560        2     6206     2190  [0, 2000, 0, 190, 0]
      always          10560        2    20051    17035  [0, 16835, 190, 10]
    """
}
