// Whole reports of networks with narrow, long or lossy links.
import server/scenarios
import ../main { expect_report }

test "a narrow link one hop from the leader brings no retries" with scenarios {
  input = """
    towers hq mast a b c d e
    link hq mast 100Mbit 1ms
    link mast a 8kbit 8ms
    link a b 10Mbit 1ms
    link a c 10Mbit 1ms
    link a d 10Mbit 1ms
    link a e 10Mbit 1ms
    group a b c d e
    run 30s
    at 1s load 400 every 1ms
    """
  expect_report("", input, """
    7 towers, majority 4, 400 changes in 30s

                               relayed   direct
    changes committed              400      289
    towers that have them all        7        2
    median time to commit       5.175s  12.991s
    longest time to commit      9.997s  27.607s
    bytes on hq's links         26,464   44,567
    bytes on all links         118,564  108,377
    elections won                    1        1
    last leader                     hq       hq
    retries                          0        0
    partial bundles                  0        0
    relays bypassed                  0        0
    repeated votes ignored           0        0
    rejections relayed               0        0

    link       capacity  relayed bytes   busy  direct bytes   busy
    hq > mast   100Mbit         19,510   0.0%        37,074   0.0%
    mast > hq   100Mbit          6,954   0.0%         7,493   0.0%
    mast > a      8kbit          9,869  32.9%        29,255  97.5%
    a > mast      8kbit          3,559  11.9%         6,195  20.6%
    a > b        10Mbit         11,337   0.0%         5,851   0.0%
    b > a        10Mbit          8,167   0.0%         1,239   0.0%
    a > c        10Mbit         11,337   0.0%         5,851   0.0%
    c > a        10Mbit          9,031   0.0%         1,239   0.0%
    a > d        10Mbit         11,337   0.0%         5,851   0.0%
    d > a        10Mbit          8,063   0.0%         1,239   0.0%
    a > e        10Mbit         11,337   0.0%         5,851   0.0%
    e > a        10Mbit          8,063   0.0%         1,239   0.0%

    """)
}

test "a narrow link beside a fast one brings no retries" with scenarios {
  input = """
    towers hq annex a b c d e
    link hq annex 100Mbit 1ms
    link hq a 8kbit 8ms
    link a b 10Mbit 1ms
    link a c 10Mbit 1ms
    link a d 10Mbit 1ms
    link a e 10Mbit 1ms
    group a b c d e
    run 30s
    at 1s load 400 every 1ms
    """
  expect_report("", input, """
    7 towers, majority 4, 400 changes in 30s

                               relayed   direct
    changes committed              400      289
    towers that have them all        7        2
    median time to commit       5.146s  12.989s
    longest time to commit      9.945s  27.605s
    bytes on hq's links         26,528   42,927
    bytes on all links         105,200   71,287
    elections won                    1        1
    last leader                     hq       hq
    retries                          0        0
    partial bundles                  0        0
    relays bypassed                  0        0
    repeated votes ignored           0        0
    rejections relayed               0        0

    link        capacity  relayed bytes   busy  direct bytes   busy
    hq > annex   100Mbit          9,641   0.0%         6,179   0.0%
    annex > hq   100Mbit          3,395   0.0%         1,298   0.0%
    hq > a         8kbit          9,869  32.9%        29,255  97.5%
    a > hq         8kbit          3,623  12.1%         6,195  20.6%
    a > b         10Mbit         11,337   0.0%         5,851   0.0%
    b > a         10Mbit          8,167   0.0%         1,239   0.0%
    a > c         10Mbit         11,337   0.0%         5,851   0.0%
    c > a         10Mbit          9,031   0.0%         1,239   0.0%
    a > d         10Mbit         11,337   0.0%         5,851   0.0%
    d > a         10Mbit          8,063   0.0%         1,239   0.0%
    a > e         10Mbit         11,337   0.0%         5,851   0.0%
    e > a         10Mbit          8,063   0.0%         1,239   0.0%

    """)
}

test "a tower that votes isn't left out, though each batch takes minutes on its link"
    with scenarios {
  input = """
    towers hq a
    link hq a 1200bit 1ms
    batch 1024
    at 10s load 4096 every 1us
    run 10m
    """
  expect_report("", input, """
    2 towers, majority 2, 4,096 changes in 600s

                                relayed    direct
    changes committed             4,096     4,096
    towers that have them all         2         2
    median time to commit      242.928s  242.928s
    longest time to commit     492.943s  492.943s
    bytes on hq's links          83,877    83,877
    bytes on all links           83,877    83,877
    elections won                     1         1
    last leader                      hq        hq
    retries                           8         8
    partial bundles                   0         0
    relays bypassed                   0         0
    repeated votes ignored            0         0
    rejections relayed                0         0

    link    capacity  relayed bytes   busy  direct bytes   busy
    hq > a   1.2kbit         78,115  86.8%        78,115  86.8%
    a > hq   1.2kbit          5,762   6.4%         5,762   6.4%

    """)
}

test "a tower that restarts behind a narrow link catches up" with scenarios {
  input = """
    towers hq a b
    link hq a 10Mbit 2ms
    link a b 9.6kbit 2ms
    group a b
    at 0s crash b
    at 1s load 1000 every 5ms
    at 20s restart b
    run 2m
    """
  expect_report("", input, """
    3 towers, majority 2, 1,000 changes in 120s

                               relayed   direct
    changes committed            1,000    1,000
    towers that have them all        3        3
    median time to commit       0.911s   0.004s
    longest time to commit      1.710s   0.004s
    bytes on hq's links         47,277  313,906
    bytes on all links         105,776  466,612
    elections won                    1        1
    last leader                     hq       hq
    retries                          0        0
    partial bundles                113        0
    relays bypassed                  0        0
    repeated votes ignored           0        0
    rejections relayed               0        0

    link    capacity  relayed bytes   busy  direct bytes   busy
    hq > a    10Mbit         30,423   0.0%       181,850   0.1%
    a > hq    10Mbit         16,854   0.0%       132,056   0.1%
    a > b    9.6kbit         48,080  33.4%        95,276  66.2%
    b > a    9.6kbit         10,419   7.2%        57,430  39.9%

    """)
}

test "towers that are about equally far take turns, though all are distant" with scenarios {
  input = """
    towers hq mast a b
    link hq mast 256kbit 280ms
    link mast a 10Mbit 2ms
    link mast b 10Mbit 3ms
    group mast a b
    retry 2s
    run 7s
    at 1s load 4 every 1s
    """
  expect_report("--changes", input, """
    4 towers, majority 3, 4 changes in 7s

                               relayed  direct
    changes committed                4       4
    towers that have them all        4       4
    median time to commit       0.570s  0.570s
    longest time to commit      0.580s  0.570s
    bytes on hq's links            862   2,502
    bytes on all links           3,498   4,170
    elections won                    1       1
    last leader                     hq      hq
    retries                          0       0
    partial bundles                  0       0
    relays bypassed                  0       0
    repeated votes ignored           0       0
    rejections relayed               0       0

    link       capacity  relayed bytes  busy  direct bytes  busy
    hq > mast   256kbit            435  0.2%         1,263  0.6%
    mast > hq   256kbit            427  0.2%         1,239  0.6%
    mast > a     10Mbit            661  0.0%           421  0.0%
    a > mast     10Mbit            657  0.0%           413  0.0%
    mast > b     10Mbit            661  0.0%           421  0.0%
    b > mast     10Mbit            657  0.0%           413  0.0%

    subscriber  setting    made  relayed  direct
    sub-0       plan-0   1.000s   1.578s  1.570s
    sub-1       plan-1   2.000s   2.580s  2.570s
    sub-2       plan-2   3.000s   3.570s  3.570s
    sub-3       plan-3   4.000s   4.570s  4.570s

    """)
}

test "a distant member costs its relay's wait in every round" with scenarios {
  input = """
    towers hq near far
    link hq near 1Mbit 8ms
    link near far 10Mbit 280ms
    group near far
    run 5s
    at 1s load 3 every 1s
    """
  expect_report("--changes", input, """
    3 towers, majority 2, 3 changes in 5s

                               relayed  direct
    changes committed                3       3
    towers that have them all        3       3
    median time to commit       0.117s  0.017s
    longest time to commit      0.117s  0.017s
    bytes on hq's links          1,687   2,233
    bytes on all links           2,723   3,320
    elections won                    1       1
    last leader                     hq      hq
    retries                          0       0
    partial bundles                 10       0
    relays bypassed                  0       0
    repeated votes ignored           0       0
    rejections relayed               0       0

    link        capacity  relayed bytes  busy  direct bytes  busy
    hq > near      1Mbit            566  0.1%         1,112  0.2%
    near > hq      1Mbit          1,121  0.2%         1,121  0.2%
    near > far    10Mbit            505  0.0%           556  0.0%
    far > near    10Mbit            531  0.0%           531  0.0%

    subscriber  setting    made  relayed  direct
    sub-0       plan-0   1.000s   1.117s  1.017s
    sub-1       plan-1   2.000s   2.117s  2.017s
    sub-2       plan-2   3.000s   3.117s  3.017s

    """)
}

test "the seed decides which messages are lost" with scenarios {
  input = """
    towers hq a b
    link hq a 256kbit 8ms loss 20%
    link a b 10Mbit 2ms
    group a b
    run 10s
    at 1s load 4 every 1s
    """
  expect_report("--seed 7 --changes", input, """
    3 towers, majority 2, 4 changes in 10s

                               relayed  direct
    changes committed                4       4
    towers that have them all        1       3
    median time to commit       1.657s  1.145s
    longest time to commit      4.683s  3.125s
    bytes on hq's links          1,856   3,810
    bytes on all links           3,180   5,229
    elections won                    1       1
    last leader                     hq      hq
    retries                          8       5
    partial bundles                  0       0
    relays bypassed                  2       0
    repeated votes ignored           0       0
    rejections relayed               0       0

    link    capacity  relayed bytes  busy  direct bytes  busy
    hq > a   256kbit          1,202  0.4%         2,239  0.7%
    a > hq   256kbit            654  0.2%         1,571  0.5%
    a > b     10Mbit            569  0.0%           706  0.0%
    b > a     10Mbit            755  0.0%           713  0.0%

    subscriber  setting    made  relayed  direct
    sub-0       plan-0   1.000s   1.085s  1.072s
    sub-1       plan-1   2.000s   4.657s  5.125s
    sub-2       plan-2   3.000s   4.657s  5.125s
    sub-3       plan-3   4.000s   8.683s  5.145s

    """)
}
