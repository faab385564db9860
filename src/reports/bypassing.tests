// Whole reports of leaders that get past failed relays, or are rejected through them.
import server/scenarios
import ../main { expect_report }
import ../runs/helpers { forked_four }

test "a long retry doesn't make a leader skip relays that work" with scenarios {
  input = """
    {forked_four}
    retry 2m
    run 3s
    at 1s change ann 50Mbit
    """
  expect_report("--changes", input, """
    4 towers, majority 3, 1 change in 3s

                               relayed  direct
    changes committed                1       1
    towers that have them all        4       4
    median time to commit       0.020s  0.020s
    longest time to commit      0.020s  0.020s
    bytes on a's links           1,348   2,004
    bytes on all links           2,908   3,340
    elections won                    1       1
    last leader                      a       a
    retries                          0       0
    partial bundles                  0       0
    relays bypassed                  0       0
    repeated votes ignored           0       0
    rejections relayed               0       0

    link   capacity  relayed bytes  busy  direct bytes  busy
    a > b    10Mbit            634  0.0%           942  0.0%
    b > a    10Mbit            714  0.0%         1,062  0.0%
    b > c     1Mbit            314  0.1%           314  0.1%
    c > b     1Mbit            354  0.1%           354  0.1%
    b > d    10Mbit            434  0.0%           314  0.0%
    d > b    10Mbit            458  0.0%           354  0.0%

    subscriber  setting    made  relayed  direct
    ann         50Mbit   1.000s   1.020s  1.020s

    """)
}

test "with a long retry, a crashed relay holds a change up until a leader skips relays"
    with scenarios {
  input = """
    {forked_four}
    at 0s crash d
    retry 2m
    at 10s change ann 50Mbit
    run 2m
    """
  expect_report("--changes", input, """
    4 towers, majority 3, 1 change in 120s

                               relayed  direct
    changes committed                1       1
    towers that have them all        3       3
    median time to commit      71.145s  0.051s
    longest time to commit     71.145s  0.051s
    bytes on a's links          21,602  60,343
    bytes on all links          35,058  96,200
    elections won                    3       1
    last leader                      a       a
    retries                          0       0
    partial bundles                  5       0
    relays bypassed                  0       0
    repeated votes ignored           0       0
    rejections relayed               0       0

    link   capacity  relayed bytes  busy  direct bytes  busy
    a > b    10Mbit         12,153  0.0%        34,113  0.0%
    b > a    10Mbit          9,449  0.0%        26,230  0.0%
    b > c     1Mbit          4,267  0.0%        11,371  0.1%
    c > b     1Mbit          4,959  0.0%        13,115  0.1%
    b > d    10Mbit          4,230  0.0%        11,371  0.0%
    d > b    10Mbit              0  0.0%             0  0.0%

    subscriber  setting     made  relayed   direct
    ann         50Mbit   10.000s  81.145s  10.051s

    """)
}

test "a relay passes on each rejection of a leader that was cut off" with scenarios {
  input = """
    towers hq r a b c
    link hq r 1Mbit 5ms
    link r a 1Mbit 1ms
    link a b 100kbit 1ms
    link a c 100kbit 1ms
    group r a b c
    heartbeat 8s
    run 10s
    at 1s change ann 50Mbit
    at 2s cut r a
    at 8s mend r a
    at 8500ms change ann 20Mbit
    """
  expect_report("--settings --events", input, """
    5 towers, majority 3, 2 changes in 10s

                               relayed  direct
    changes committed                2       2
    towers that have them all        1       1
    median time to commit       0.026s  0.012s
    longest time to commit      0.042s  0.015s
    bytes on hq's links            774   1,635
    bytes on all links           4,408   4,588
    elections won                    2       2
    last leader                      a       a
    retries                          5       2
    partial bundles                  4       0
    relays bypassed                  5       0
    repeated votes ignored           0       0
    rejections relayed               3       0

    link    capacity  relayed bytes  busy  direct bytes  busy
    hq > r     1Mbit            245  0.0%           767  0.1%
    r > hq     1Mbit            529  0.0%           868  0.1%
    r > a      1Mbit            577  0.0%           649  0.1%
    a > r      1Mbit            590  0.0%           638  0.1%
    a > b    100kbit            671  0.5%           397  0.3%
    b > a    100kbit            791  0.6%           436  0.3%
    a > c    100kbit            501  0.4%           397  0.3%
    c > a    100kbit            504  0.4%           436  0.3%

    subscriber  setting
    ann         20Mbit

      time  tower  event
    0.000s  hq     campaigns with ballot 1.hq
    0.025s  hq     leads with ballot 1.hq
    5.409s  r      asks whether the others have lost the leader
    5.807s  a      asks whether the others have lost the leader
    5.914s  r      asks again for the missing votes
    5.914s  r      bypasses the relay a
    6.213s  b      asks whether the others have lost the leader
    6.315s  a      asks again for the missing votes
    6.315s  a      bypasses the relay r
    6.420s  b      sends a partial bundle
    6.425s  a      campaigns with ballot 2.a
    6.530s  b      sends a partial bundle
    6.538s  a      leads with ballot 2.a
    6.645s  c      sends a partial bundle
    6.728s  b      asks again for the missing votes
    6.728s  b      bypasses the relay r
    6.914s  r      asks again for the missing votes
    6.914s  r      bypasses the relay b
    7.728s  b      asks again for the missing votes
    7.728s  b      bypasses the relay a
    8.507s  hq     steps down for ballot 2.a
    8.508s  r      steps down for ballot 2.a
    8.508s  r      relays a rejection that carries ballot 2.a
    8.521s  r      relays a rejection that carries ballot 2.a
    8.524s  r      relays a rejection that carries ballot 2.a
    8.606s  r      sends a partial bundle
    8.607s  b      withdraws, since its ledger was behind

    """)
}
