// Whole reports of --capacity and --outages.
import server/scenarios
import ../main { expect_report }

test "relays carry more changes a second over a narrow uplink" with scenarios {
  input = """
    towers hq a b c d e
    link hq a 64kbit 8ms
    link a b 10Mbit 1ms
    link a c 10Mbit 1ms
    link a d 10Mbit 1ms
    link a e 10Mbit 1ms
    group a b c d e
    run 7s
    deadline 1s
    at 1s load 50 every 100ms
    """
  expect_report("--capacity", input, """
    6 towers, majority 4, 50 changes in 7s

                               relayed  direct
    changes committed               50      50
    towers that have them all        6       6
    median time to commit       0.036s  0.053s
    longest time to commit      0.040s  0.053s
    changes late                     0       0
    bytes on hq's links          7,338  34,290
    bytes on all links          49,394  61,722
    elections won                    1       1
    last leader                     hq      hq
    retries                          0       0
    partial bundles                  0       0
    relays bypassed                  0       0
    repeated votes ignored           0       0
    rejections relayed               0       0

    link    capacity  relayed bytes  busy  direct bytes   busy
    hq > a    64kbit          3,971  7.1%        18,515  33.1%
    a > hq    64kbit          3,367  6.0%        15,775  28.2%
    a > b     10Mbit          5,451  0.1%         3,703   0.0%
    b > a     10Mbit          5,159  0.1%         3,155   0.0%
    a > c     10Mbit          5,451  0.1%         3,703   0.0%
    c > a     10Mbit          5,231  0.1%         3,155   0.0%
    a > d     10Mbit          5,451  0.1%         3,703   0.0%
    d > a     10Mbit          5,159  0.1%         3,155   0.0%
    a > e     10Mbit          5,207  0.1%         3,703   0.0%
    e > a     10Mbit          4,947  0.1%         3,155   0.0%

    voting   changes per second  trial                   busiest link   busy
    relayed                 266  load 1331 every 3759us  hq > a        49.8%
    direct                   91  load 456 every 10989us  hq > a        84.7%

    """)
}

test "the capacity is 0 if one change a second is late" with scenarios {
  input = """
    towers hq a b
    link hq a 1Mbit 2ms
    link hq b 1Mbit 2ms
    group a b
    run 3s
    deadline 50ms
    at 0s crash b
    at 1s load 10 every 100ms
    """
  expect_report("--capacity", input, """
    3 towers, majority 2, 10 changes in 3s

                               relayed  direct
    changes committed               10      10
    towers that have them all        2       2
    median time to commit       0.143s  0.005s
    longest time to commit      0.323s  0.005s
    changes late                    10       0
    bytes on hq's links          2,881   2,598
    bytes on all links           2,881   2,598
    elections won                    1       1
    last leader                     hq      hq
    retries                          1       0
    partial bundles                 11       0
    relays bypassed                  1       0
    repeated votes ignored           0       0
    rejections relayed               0       0

    link    capacity  relayed bytes  busy  direct bytes  busy
    hq > a     1Mbit            734  0.2%           886  0.2%
    a > hq     1Mbit          1,372  0.4%           826  0.2%
    hq > b     1Mbit            775  0.2%           886  0.2%
    b > hq     1Mbit              0  0.0%             0  0.0%

    voting   changes per second  trial                  busiest link   busy
    relayed                   0  -                      -                 -
    direct                2,314  load 2315 every 432us  hq > a        13.0%

    """)
}

test "the outages that make the most changes late come first" with scenarios {
  input = """
    towers hq mast a b c
    link hq mast 128kbit 8ms
    link mast a 10Mbit 2ms
    link b mast 10Mbit 2ms
    link a b 5Mbit 2ms
    link b c 5Mbit 2ms
    group mast a b c
    run 20s
    deadline 1s
    at 1s load 100 every 100ms
    at 2s crash c
    at 4s restart c
    at 2s cut a b
    at 6s mend b a
    """
  expect_report("--outages 3s", input, """
    5 towers, majority 3, 100 changes in 20s

                               relayed   direct
    changes committed              100      100
    towers that have them all        5        5
    median time to commit       0.037s   0.033s
    longest time to commit      0.710s   0.033s
    changes late                     0        0
    bytes on hq's links         14,979   60,644
    bytes on all links          83,652  120,932
    elections won                    1        1
    last leader                     hq       hq
    retries                          1        0
    partial bundles                 12        0
    relays bypassed                  1        0
    repeated votes ignored           0        0
    rejections relayed               0        0

    link       capacity  relayed bytes  busy  direct bytes   busy
    hq > mast   128kbit          8,086  2.5%        33,241  10.4%
    mast > hq   128kbit          6,893  2.2%        27,403   8.6%
    mast > a     10Mbit          7,993  0.0%         8,135   0.0%
    a > mast     10Mbit          8,339  0.0%         7,115   0.0%
    b > mast     10Mbit         11,864  0.0%        13,173   0.1%
    mast > b     10Mbit         13,856  0.1%        16,971   0.1%
    a > b         5Mbit          4,633  0.0%             0   0.0%
    b > a         5Mbit          4,529  0.0%             0   0.0%
    b > c         5Mbit          9,812  0.1%         8,836   0.1%
    c > b         5Mbit          7,647  0.1%         6,058   0.0%

    outage       together  majority  relayed late  longest  direct late  longest
    site mast           3       yes            50   5.656s           38   4.754s
    crash hq            4       yes            34   4.367s           34   4.329s
    cut hq mast         4       yes            34   4.367s           34   4.329s
    site hq             4       yes            34   4.367s           34   4.329s
    crash mast          4       yes             8   1.636s            0   0.037s
    crash a             4       yes             0   0.710s            0   0.037s
    crash b             4       yes             0   0.710s            0   0.033s
    crash c             4       yes             0   0.710s            0   0.033s
    cut mast a          5       yes             0   0.710s            0   0.042s
    cut b mast          5       yes             0   0.710s            0   0.043s
    cut a b             5       yes             0   0.710s            0   0.033s
    cut b c             4       yes             0   0.710s            0   0.033s
    site a              4       yes             0   0.710s            0   0.033s
    site b              3       yes             0   0.710s            0   0.033s
    site c              4       yes             0   0.710s            0   0.033s

    """)
}

test "the capacity and the outages follow the links, and come before the other lists"
    with scenarios {
  input = """
    towers hq
    run 3s
    deadline 1s
    at 1s load 2 every 500ms
    """
  expect_report("--settings --outages 1200ms --capacity", input, """
    1 tower, majority 1, 2 changes in 3s

                               relayed  direct
    changes committed                2       2
    towers that have them all        1       1
    median time to commit       0.000s  0.000s
    longest time to commit      0.000s  0.000s
    changes late                     0       0
    bytes on hq's links              0       0
    bytes on all links               0       0
    elections won                    1       1
    last leader                     hq      hq
    retries                          0       0
    partial bundles                  0       0
    relays bypassed                  0       0
    repeated votes ignored           0       0
    rejections relayed               0       0

    link  capacity  relayed bytes  busy  direct bytes  busy

    voting   changes per second  trial                   busiest link  busy
    relayed             10,000+  load 10000 every 100us  -                -
    direct              10,000+  load 10000 every 100us  -                -

    outage    together  majority  relayed late     longest  direct late     longest
    crash hq         0        no             1  unfinished            1  unfinished
    site hq          0        no             1  unfinished            1  unfinished

    subscriber  setting
    sub-0       plan-0
    sub-1       plan-1

    """)
}
