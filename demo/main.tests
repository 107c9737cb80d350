import system { FakeLog, FakeStdout }

test "the demo prints the valley's reports" {
  var stdout = FakeStdout.new()
  code = with Console = edit stdout, Log = FakeLog.new() { main() }
  expect code == 0
  expect stdout.out.utf8_lossy() == """
    The usual way isn't the best. Take Harbor-Mill, Mill-Ford, Ford-Pass, Pass-Mine.
    The route costs 18.
      Pass-Mine (6) is indispensable
      Ford-Pass (5) is worth up to 10. Abbey-Pass bridges it for 5 more
      Harbor-Mill (4) is worth up to 8. Abbey-Ford bridges it for 4 more
      Mill-Ford (3) is worth up to 7. Abbey-Ford bridges it for 4 more
    With Mill-Ford closed, take Harbor-Abbey, Abbey-Ford, Ford-Pass, Pass-Mine.
    The route's spare roads:
      Harbor-Abbey (9) wins if it falls by more than 4
      Abbey-Pass (8) wins if it falls by more than 5
      Abbey-Ford (2) is harmless
    The best way by Abbey-Pass is Harbor-Abbey, Abbey-Pass, Pass-Mine, at 23.
    With Harbor-Abbey at 3, take Harbor-Abbey, Abbey-Ford, Ford-Pass, Pass-Mine, at 16.
    With Ford-Pass at 8 and Abbey-Pass at 5, take Harbor-Abbey, Abbey-Pass, Pass-Mine, at 20.
    The tree costs 20.
      Pass-Mine (6) is indispensable
      Mill-Ford (3) is worth up to 9. Harbor-Abbey bridges it for 6 more
      Abbey-Ford (2) is worth up to 8. Abbey-Pass bridges it for 6 more
      Harbor-Mill (4) is worth up to 9. Harbor-Abbey bridges it for 5 more
      Ford-Pass (5) is worth up to 8. Abbey-Pass bridges it for 3 more
    The tree's spare roads:
      Abbey-Pass (8) wins if it falls by more than 3, in place of Ford-Pass
      Harbor-Abbey (9) wins if it falls by more than 5, in place of Harbor-Mill
    With Harbor-Mill at 10 and Abbey-Pass at 4, take Abbey-Ford, Mill-Ford, Abbey-Pass, Pass-Mine, Harbor-Abbey, at 24.

    """
}
