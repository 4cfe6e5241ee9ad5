// A run that is stopped by a signal, or killed.
import server/scenarios { wait }
import ../fake_rack { FakeRack, Rack }
import ./lab { count, start_counting, with_lab, write_samples }

with Rack = FakeRack.new()

test "a signal aborts the running counts, empties the detectors and reports the rest"
    with scenarios {
  with_lab(() => {
    write_samples("hot,0.1,3600\n")
    process = start_counting()
    wait(70s)
    process.signal(:int)

    expect process.wait_for_exit(5s) == 130 and Rack.is_empty()
    expect process.stderr() == "countq: A: aborted a sample count for hot: the run was stopped\n"
    expect process.stdout() == """
      Sample  Net cps  ± cps   ± %  Target %  Sample live s  Background live s  Detector  Result
      hot       400.0    3.7  0.92       0.1           30.0               30.0  A         unfinished

      Hit the time cap: none
      Unfinished when the run was stopped: hot
      Counts: 3 started, 2 recorded, 1 aborted

      """
  })
}

test "a run that was killed leaves no count behind to overlap the next run's" with scenarios {
  with_lab(() => {
    killed = start_counting("--slice 3000")
    wait(10s)
    killed.signal(:kill)
    expect not Rack.is_empty()
    expect count().exit_code == 0 and Rack.is_empty()
  })
}
