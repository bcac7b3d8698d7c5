import system { FakeEnv, FakeLog, FakeStdout }

test "with no arguments, it shows each kind of answer" {
  var stdout = FakeStdout.new()
  code = with Console = edit stdout, Log = FakeLog.new(), Env = FakeEnv.new() { main() }
  expect code == 0
  expect stdout.out.utf8_lossy() == """
    The language has 12138734729127131942025 words.
    0: ka
    2027: nele
    18446744073709551615: shuhohumonhemevukilumu
    kasha: number 353, said ka·sha
    kas'ha: number 5030, said kas·ha
    tanpa: "p" can't follow "n", since n + p is forbidden
    kalä: "ä" breaks backness harmony with the sounds before it
    kra: no syllable shape fits at "kra"

    """
}
