// What `compare` prints.
import server/scenarios as machine { CommandResult, run_command }
import ../main { with_file }
import ../samples { lab_file, small_file }

const compared: [u8] = embed "../../test/small.compare.txt"

test "compare prints a table for each scenario, and recommends a plan" with machine {
  with_file(small_file, () => {
    expect run_command("compare site.json --runs 3")
      == CommandResult { stdout: compared.utf8_lossy() }
  })
}

test "compare lists each miss, and recommends the cheapest plan that passes" with machine {
  with_file(lab_file, () => {
    page = """
      2027-03-01 to 2027-04-11, 2 runs, seed 1

      Scenario: normal
                       Bought  Lost  Of which  Left  Reserve   Reserve  Idle  Failed  Worst
      Plan       Cost       L     L  overflow     L     days  at worst  days    runs    run
      nothing     252       0     0         0   130     31.0        31  36.0       0      1
      lean      6,552     150    87        87   189     29.0        29  24.0       0      1
      steady   16,878     400   186       186   336     30.0        30   0.0       0      1
      weekly   18,946     450   204       204   369     31.0        31   0.0       0      1

      Scenario: late
                       Bought  Lost  Of which  Left  Reserve   Reserve  Idle  Failed  Worst
      Plan       Cost       L     L  overflow     L     days  at worst  days    runs    run
      nothing     252       0     0         0   130     31.0        31  36.0       0      1
      lean      6,552     150    58        58   217     26.0        26  27.0       0      1
      steady   10,690     250   131       131   243     27.0        27   7.0       0      1
      weekly   12,660     300   149       149   275     31.0        31   7.0       0      1

      Figures are means over the runs. Reserve days is a run's lowest point. Idle days are days that
      experiments spent below their minimum. A run fails if a magnet falls below its own.

      nothing misses max_idle_days in "normal".
      nothing misses min_left in "normal".
      nothing misses max_idle_days in "late".
      lean misses max_idle_days in "normal".
      lean misses min_reserve_days in "normal".
      lean misses min_left in "normal".
      lean misses max_idle_days in "late".
      Recommended: steady, the cheapest in normal supply of those with no failed run or missed limit.
      Its experiments fare worst in "late", with 7.0 idle days.

      """
    expect run_command("compare site.json --runs 2") == CommandResult { stdout: page }
  })
}

test "compare recommends nothing if every plan fails in some scenario" with machine {
  with_file(small_file.replace(`"late_days": 1`, `"late_days": 9`), () => {
    expect run_command("compare site.json --runs 1").stdout.ends_with(
      "\nNo plan is recommended: each let a magnet fall below its minimum in some run.\n"
    )
  })
}

test "a recommendation says if it leaves experiments idle" with machine {
  with_file(small_file.replace(`"level": 3,`, `"level": 0,`), () => {
    expect run_command("compare site.json --runs 2").stdout
      .ends_with("\nIts experiments fare worst in \"normal\", with 1.0 idle days.\n")
  })
}

test "compare prints CSV, in which a name can't be a formula" with machine {
  with_file(small_file.replace(`"none"`, `"=1,2"`), () => {
    expect run_command("compare site.json --runs 2 --csv").stdout == """
      scenario,plan,cost,bought,lost,overflowed,left,reserve_days,reserve_at_worst,idle_days,failed_runs,worst_run,recommended
      normal,one,3288.00,100.000,11.000,5.000,152.000,1.00,1,0.00,0,1,yes
      "normal","'=1,2","72.00","0.000","6.000","0.000","57.000","0.00","0","0.00","2","1","no"
      late,one,3284.00,100.000,12.800,6.800,150.200,1.00,1,0.00,0,1,yes
      "late","'=1,2","72.00","0.000","6.000","0.000","57.000","0.00","0","0.00","2","1","no"

      """
  })
}
