// Whole reports that show the summary's rows and the layout.
import server/scenarios
import ../main { expect_report }

const four_towers = """
  towers hq a b c
  link hq a 256kbit 8ms
  link a b 10Mbit 2ms
  link a c 10Mbit 2ms
  group a b c
  """

test "the whole report" with scenarios {
  input = """
    towers hq a b
    link hq a 8kbit 10ms
    link a b 1Mbit 1ms
    group a b
    run 1s
    at 0s change ann fast
    at 990ms change ann slow
    """
  expect_report("--changes --settings --events", input, """
    3 towers, majority 2, 2 changes in 1s

                               relayed  direct
    changes committed                1       1
    towers that have them all        3       3
    median time to commit       0.279s  0.266s
    longest time to commit      0.279s  0.266s
    bytes on hq's links            342     672
    bytes on all links             804   1,008
    elections won                    1       1
    last leader                     hq      hq
    retries                          0       0
    partial bundles                  0       0
    relays bypassed                  0       0
    repeated votes ignored           0       0
    rejections relayed               0       0

    link    capacity  relayed bytes   busy  direct bytes   busy
    hq > a     8kbit            162  16.2%           318  31.8%
    a > hq     8kbit            180  18.0%           354  35.4%
    a > b      1Mbit            219   0.2%           159   0.1%
    b > a      1Mbit            243   0.2%           177   0.1%

    subscriber  setting    made  relayed  direct
    ann         fast     0.000s   0.279s  0.266s
    ann         slow     0.990s        -       -

    subscriber  setting
    ann         fast

      time  tower  event
    0.000s  hq     campaigns with ballot 1.hq
    0.127s  hq     leads with ballot 1.hq

    """)
}

test "a calm run ends with the first tower leading" with scenarios {
  input = """
    {four_towers}
    run 3s
    at 1s change ann 50Mbit
    at 2s change ann 20Mbit
    """
  expect_report("--changes --settings", input, """
    4 towers, majority 3, 2 changes in 3s

                               relayed  direct
    changes committed                2       2
    towers that have them all        4       4
    median time to commit       0.024s  0.026s
    longest time to commit      0.032s  0.026s
    bytes on hq's links            708   2,052
    bytes on all links           2,780   3,420
    elections won                    1       1
    last leader                     hq      hq
    retries                          0       0
    partial bundles                  0       0
    relays bypassed                  0       0
    repeated votes ignored           0       0
    rejections relayed               0       0

    link    capacity  relayed bytes  busy  direct bytes  busy
    hq > a   256kbit            342  0.4%           990  1.0%
    a > hq   256kbit            366  0.4%         1,062  1.1%
    a > b     10Mbit            570  0.0%           330  0.0%
    b > a     10Mbit            562  0.0%           354  0.0%
    a > c     10Mbit            450  0.0%           330  0.0%
    c > a     10Mbit            490  0.0%           354  0.0%

    subscriber  setting    made  relayed  direct
    ann         50Mbit   1.000s   1.032s  1.026s
    ann         20Mbit   2.000s   2.024s  2.026s

    subscriber  setting
    ann         20Mbit

    """)
}

test "a leader that has crashed is still the last leader" with scenarios {
  input = """
    {four_towers}
    run 3s
    at 1s change ann 50Mbit
    at 1300ms crash hq
    at 2s change ann 20Mbit
    """
  expect_report("--changes", input, """
    4 towers, majority 3, 2 changes in 3s

                               relayed  direct
    changes committed                1       1
    towers that have them all        1       1
    median time to commit       0.032s  0.026s
    longest time to commit      0.032s  0.026s
    bytes on hq's links            350   1,014
    bytes on all links           1,506   1,690
    elections won                    1       1
    last leader                     hq      hq
    retries                          0       0
    partial bundles                  0       0
    relays bypassed                  0       0
    repeated votes ignored           0       0
    rejections relayed               0       0

    link    capacity  relayed bytes  busy  direct bytes  busy
    hq > a   256kbit            167  0.2%           483  0.5%
    a > hq   256kbit            183  0.2%           531  0.6%
    a > b     10Mbit            281  0.0%           161  0.0%
    b > a     10Mbit            281  0.0%           177  0.0%
    a > c     10Mbit            281  0.0%           161  0.0%
    c > a     10Mbit            313  0.0%           177  0.0%

    subscriber  setting    made  relayed  direct
    ann         50Mbit   1.000s   1.032s  1.026s
    ann         20Mbit   2.000s        -       -

    """)
}

test "there's no last leader if no election was won" with scenarios {
  input = """
    towers hq a b
    run 400ms
    at 100ms change ann 50Mbit
    """
  expect_report("", input, """
    3 towers, majority 2, 1 change in 400ms

                               relayed  direct
    changes committed                0       0
    towers that have them all        3       3
    median time to commit            -       -
    longest time to commit           -       -
    bytes on hq's links              0       0
    bytes on all links               0       0
    elections won                    0       0
    last leader                      -       -
    retries                          0       0
    partial bundles                  0       0
    relays bypassed                  0       0
    repeated votes ignored           0       0
    rejections relayed               0       0

    link  capacity  relayed bytes  busy  direct bytes  busy

    """)
}

test "a long name widens the summary's columns" with scenarios {
  input = """
    towers water-tower-hill
    run 2s
    at 1s change ann 50Mbit
    """
  expect_report("", input, """
    1 tower, majority 1, 1 change in 2s

                                                relayed            direct
    changes committed                                 1                 1
    towers that have them all                         1                 1
    median time to commit                        0.000s            0.000s
    longest time to commit                       0.000s            0.000s
    bytes on water-tower-hill's links                 0                 0
    bytes on all links                                0                 0
    elections won                                     1                 1
    last leader                        water-tower-hill  water-tower-hill
    retries                                           0                 0
    partial bundles                                   0                 0
    relays bypassed                                   0                 0
    repeated votes ignored                            0                 0
    rejections relayed                                0                 0

    link  capacity  relayed bytes  busy  direct bytes  busy

    """)
}

test "a change is late by its exact time, or if it never commits" with scenarios {
  input = """
    {four_towers}
    run 4s
    at 1s change ann 50Mbit
    at 2s change annabel 20Mbit
    at 2500ms crash a
    at 2500ms crash b
    at 3s change bob 10Mbit
    deadline 1s
    deadline 26134us
    """
  expect_report("--changes", input, """
    4 towers, majority 3, 3 changes in 4s

                               relayed  direct
    changes committed                2       2
    towers that have them all        1       2
    median time to commit       0.024s  0.026s
    longest time to commit      0.032s  0.026s
    changes late                     2       2
    bytes on hq's links            704   2,048
    bytes on all links           2,393   3,416
    elections won                    1       1
    last leader                     hq      hq
    retries                          1       1
    partial bundles                  0       0
    relays bypassed                  1       0
    repeated votes ignored           0       0
    rejections relayed               0       0

    link    capacity  relayed bytes  busy  direct bytes  busy
    hq > a   256kbit            399  0.3%         1,104  0.9%
    a > hq   256kbit            305  0.2%           944  0.7%
    a > b     10Mbit            456  0.0%           385  0.0%
    b > a     10Mbit            399  0.0%           295  0.0%
    a > c     10Mbit            403  0.0%           334  0.0%
    c > a     10Mbit            431  0.0%           354  0.0%

    subscriber  setting    made  relayed  direct
    ann         50Mbit   1.000s   1.032s  1.026s
    annabel     20Mbit   2.000s   2.024s  2.026s
    bob         10Mbit   3.000s        -       -

    """)
}
