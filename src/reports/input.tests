// Whole reports that show how a scenario is read.
import server/scenarios { CommandResult, run_command, write_file }
import ../main { expect_report, with_tool }

test "a scenario is read from the file that's named" with scenarios {
  input = """
    towers hq a b
    link hq a 256kbit 8ms
    link a b 10Mbit 2ms
    group a b
    run 8s
    at 1s change ann 50Mbit
    at 1200ms crash hq
    at 2s change ann 20Mbit
    at 6s restart hq
    """
  stdout = """
    3 towers, majority 2, 2 changes in 8s

                               relayed  direct
    changes committed                2       2
    towers that have them all        3       3
    median time to commit       0.024s  0.020s
    longest time to commit      3.427s  3.426s
    bytes on hq's links          1,140   1,472
    bytes on all links           2,628   2,848
    elections won                    2       2
    last leader                      a       a
    retries                          0       0
    partial bundles                  0       0
    relays bypassed                  0       0
    repeated votes ignored           0       0
    rejections relayed               0       0

    link    capacity  relayed bytes  busy  direct bytes  busy
    hq > a   256kbit            432  0.2%           590  0.2%
    a > hq   256kbit            708  0.3%           882  0.3%
    a > b     10Mbit            696  0.0%           636  0.0%
    b > a     10Mbit            792  0.0%           740  0.0%

    subscriber  setting    made  relayed  direct
    ann         50Mbit   1.000s   1.024s  1.020s
    ann         20Mbit   2.000s   5.427s  5.426s

      time  tower  event
    0.000s  hq     campaigns with ballot 1.hq
    0.023s  hq     leads with ballot 1.hq
    5.410s  a      asks whether the others have lost the leader
    5.414s  a      campaigns with ballot 2.a
    5.418s  a      leads with ballot 2.a

    """
  with_tool(() => {
    write_file("net/tower.txt", input)
    expect run_command("net/tower.txt --changes --events") == CommandResult { stdout }
  })
}

test "a comment begins its line or follows white space" with scenarios {
  input = "#plan#2 is the old name\ntowers hq\t#mast#1\n  # indented\nrun 2s #\nat 1s change ann plan-2 #2\n"
  expect_report("--settings", input, """
    1 tower, majority 1, 1 change in 2s

                               relayed  direct
    changes committed                1       1
    towers that have them all        1       1
    median time to commit       0.000s  0.000s
    longest time to commit      0.000s  0.000s
    bytes on hq's links              0       0
    bytes on all links               0       0
    elections won                    1       1
    last leader                     hq      hq
    retries                          0       0
    partial bundles                  0       0
    relays bypassed                  0       0
    repeated votes ignored           0       0
    rejections relayed               0       0

    link  capacity  relayed bytes  busy  direct bytes  busy

    subscriber  setting
    ann         plan-2

    """)
}

test "a carriage return alone ends a line, and its comment" with scenarios {
  input = "towers hq a b # three towers\rlink hq a 256kbit 8ms\rlink a b 10Mbit 2ms\r"
    + "group a b\rrun 2s\rat 1s change ann 50Mbit\r"
  expect_report("--changes --settings", input, """
    3 towers, majority 2, 1 change in 2s

                               relayed  direct
    changes committed                1       1
    towers that have them all        3       3
    median time to commit       0.024s  0.020s
    longest time to commit      0.024s  0.020s
    bytes on hq's links            456     896
    bytes on all links           1,128   1,344
    elections won                    1       1
    last leader                     hq      hq
    retries                          0       0
    partial bundles                  0       0
    relays bypassed                  0       0
    repeated votes ignored           0       0
    rejections relayed               0       0

    link    capacity  relayed bytes  busy  direct bytes  busy
    hq > a   256kbit            216  0.3%           424  0.7%
    a > hq   256kbit            240  0.4%           472  0.7%
    a > b     10Mbit            332  0.0%           212  0.0%
    b > a     10Mbit            340  0.0%           236  0.0%

    subscriber  setting    made  relayed  direct
    ann         50Mbit   1.000s   1.024s  1.020s

    subscriber  setting
    ann         50Mbit

    """)
}
