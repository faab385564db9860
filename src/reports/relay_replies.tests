// Whole reports with `relay-replies`.
import server/scenarios
import ../main { expect_report }

const around_mast = """
  towers hq mast a b c
  link hq mast 64kbit 10ms
  link mast a 1Mbit 1ms
  link mast b 1Mbit 1ms
  link mast c 1Mbit 1ms
  group mast a b c
  """

test "a relay that replies once keeps a slow member's votes off the uplink" with scenarios {
  input = """
    {around_mast}
    run 1s
    at 0s slow c 150ms
    at 300ms change ann 50Mbit
    relay-replies one
    """
  expect_report("--changes --events", input, """
    5 towers, majority 3, 1 change in 1s

                               relayed  direct
    changes committed                1       1
    towers that have them all        4       4
    median time to commit       0.139s  0.047s
    longest time to commit      0.139s  0.047s
    bytes on hq's links            292   1,293
    bytes on all links           1,630   2,248
    elections won                    1       1
    last leader                     hq      hq
    retries                          0       0
    partial bundles                  2       0
    relays bypassed                  0       0
    repeated votes ignored           0       0
    rejections relayed               0       0

    link       capacity  relayed bytes  busy  direct bytes  busy
    hq > mast    64kbit            170  2.1%           644  8.1%
    mast > hq    64kbit            122  1.5%           649  8.1%
    mast > a      1Mbit            341  0.3%           161  0.1%
    a > mast      1Mbit            380  0.3%           177  0.1%
    mast > b      1Mbit            161  0.1%           161  0.1%
    b > mast      1Mbit            177  0.1%           177  0.1%
    mast > c      1Mbit            161  0.1%           161  0.1%
    c > mast      1Mbit            118  0.1%           118  0.1%

    subscriber  setting    made  relayed  direct
    ann         50Mbit   0.300s   0.439s  0.347s

      time  tower  event
    0.000s  hq     campaigns with ballot 1.hq
    0.116s  mast   sends a partial bundle
    0.133s  hq     leads with ballot 1.hq
    0.420s  a      sends a partial bundle

    """)
}

test "the last relay-replies line counts" with scenarios {
  input = """
    relay-replies one
    {around_mast}
    run 1s
    at 0s slow c 150ms
    at 300ms change ann 50Mbit
    relay-replies many
    """
  expect_report("", input, """
    5 towers, majority 3, 1 change in 1s

                               relayed  direct
    changes committed                1       1
    towers that have them all        4       4
    median time to commit       0.139s  0.047s
    longest time to commit      0.139s  0.047s
    bytes on hq's links            410   1,293
    bytes on all links           1,807   2,248
    elections won                    1       1
    last leader                     hq      hq
    retries                          0       0
    partial bundles                  2       0
    relays bypassed                  0       0
    repeated votes ignored           0       0
    rejections relayed               0       0

    link       capacity  relayed bytes  busy  direct bytes  busy
    hq > mast    64kbit            170  2.1%           644  8.1%
    mast > hq    64kbit            240  3.0%           649  8.1%
    mast > a      1Mbit            341  0.3%           161  0.1%
    a > mast      1Mbit            439  0.4%           177  0.1%
    mast > b      1Mbit            161  0.1%           161  0.1%
    b > mast      1Mbit            177  0.1%           177  0.1%
    mast > c      1Mbit            161  0.1%           161  0.1%
    c > mast      1Mbit            118  0.1%           118  0.1%

    """)
}

test "relays that reply once lose nothing if no member is slow, though groups overlap"
    with scenarios {
  input = """
    {around_mast}
    group b c
    run 2s
    at 300ms load 3 every 200ms
    relay-replies one
    """
  expect_report("--changes", input, """
    5 towers, majority 3, 3 changes in 2s

                               relayed  direct
    changes committed                3       3
    towers that have them all        5       5
    median time to commit       0.047s  0.048s
    longest time to commit      0.047s  0.048s
    bytes on hq's links          1,460   2,824
    bytes on all links           6,824   4,942
    elections won                    1       1
    last leader                     hq      hq
    retries                          0       0
    partial bundles                  0       0
    relays bypassed                  0       0
    repeated votes ignored           0       0
    rejections relayed               0       0

    link       capacity  relayed bytes  busy  direct bytes  busy
    hq > mast    64kbit            728  4.5%         1,408  8.8%
    mast > hq    64kbit            732  4.6%         1,416  8.8%
    mast > a      1Mbit            532  0.2%           352  0.1%
    a > mast      1Mbit            564  0.2%           354  0.1%
    mast > b      1Mbit          1,124  0.4%           352  0.1%
    b > mast      1Mbit          1,118  0.4%           354  0.1%
    mast > c      1Mbit          1,004  0.4%           352  0.1%
    c > mast      1Mbit          1,022  0.4%           354  0.1%

    subscriber  setting    made  relayed  direct
    sub-0       plan-0   0.300s   0.347s  0.348s
    sub-1       plan-1   0.500s   0.540s  0.548s
    sub-2       plan-2   0.700s   0.747s  0.748s

    """)
}

test "with one reply, a commit that needs a slow member waits for a retry that asks it directly"
    with scenarios {
  input = """
    {around_mast}
    run 3s
    at 200ms crash a
    at 200ms slow b 250ms
    at 200ms crash c
    at 300ms change ann 50Mbit
    relay-replies one
    """
  expect_report("--changes --events", input, """
    5 towers, majority 3, 1 change in 3s

                               relayed  direct
    changes committed                1       1
    towers that have them all        3       3
    median time to commit       1.822s  0.306s
    longest time to commit      1.822s  0.306s
    bytes on hq's links            621   1,701
    bytes on all links           1,944   2,903
    elections won                    1       1
    last leader                     hq      hq
    retries                          2       0
    partial bundles                  2       0
    relays bypassed                  1       0
    repeated votes ignored           0       0
    rejections relayed               0       0

    link       capacity  relayed bytes  busy  direct bytes  busy
    hq > mast    64kbit            441  1.8%         1,052  4.4%
    mast > hq    64kbit            180  0.8%           649  2.7%
    mast > a      1Mbit            298  0.1%           263  0.1%
    a > mast      1Mbit             59  0.0%            59  0.0%
    mast > b      1Mbit            290  0.1%           263  0.1%
    b > mast      1Mbit            389  0.1%           295  0.1%
    mast > c      1Mbit            228  0.1%           263  0.1%
    c > mast      1Mbit             59  0.0%            59  0.0%

    subscriber  setting    made  relayed  direct
    ann         50Mbit   0.300s   2.122s  0.606s

      time  tower  event
    0.000s  hq     campaigns with ballot 1.hq
    0.036s  hq     leads with ballot 1.hq
    0.825s  hq     asks again for the missing votes
    0.825s  hq     bypasses the relay a
    0.944s  mast   sends a partial bundle
    1.825s  hq     asks again for the missing votes
    2.990s  b      sends a partial bundle

    """)
}

test "a relay replies once to a campaign and to a heartbeat" with scenarios {
  input = """
    {around_mast}
    run 1s
    at 0s slow b 150ms
    at 0s slow c 350ms
    relay-replies one
    """
  expect_report("--events", input, """
    5 towers, majority 3, 0 changes in 1s

                               relayed  direct
    changes committed                0       0
    towers that have them all        5       5
    median time to commit            -       -
    longest time to commit           -       -
    bytes on hq's links            220     848
    bytes on all links           1,072   1,484
    elections won                    1       1
    last leader                     hq      hq
    retries                          0       0
    partial bundles                  2       0
    relays bypassed                  0       0
    repeated votes ignored           0       0
    rejections relayed               0       0

    link       capacity  relayed bytes  busy  direct bytes  busy
    hq > mast    64kbit            100  1.3%           376  4.7%
    mast > hq    64kbit            120  1.5%           472  5.9%
    mast > a      1Mbit            215  0.2%            94  0.1%
    a > mast      1Mbit            272  0.2%           118  0.1%
    mast > b      1Mbit             94  0.1%            94  0.1%
    b > mast      1Mbit            118  0.1%           118  0.1%
    mast > c      1Mbit             94  0.1%            94  0.1%
    c > mast      1Mbit             59  0.0%           118  0.1%

      time  tower  event
    0.000s  hq     campaigns with ballot 1.hq
    0.116s  mast   sends a partial bundle
    0.133s  hq     leads with ballot 1.hq
    0.751s  a      sends a partial bundle

    """)
}

test "the search for capacity uses relay-replies" with scenarios {
  input = """
    towers hq mast a b c
    link hq mast 32kbit 10ms
    link mast a 1Mbit 1ms
    link mast b 1Mbit 1ms
    link mast c 1Mbit 1ms
    group mast a b c
    run 4s
    deadline 1s
    at 0s slow c 150ms
    at 1s load 20 every 100ms
    relay-replies one
    """
  expect_report("--capacity", input, """
    5 towers, majority 3, 20 changes in 4s

                               relayed  direct
    changes committed               20      20
    towers that have them all        5       5
    median time to commit       0.263s  0.082s
    longest time to commit      0.707s  0.082s
    changes late                     0       0
    bytes on hq's links          2,080  11,608
    bytes on all links          10,283  20,314
    elections won                    1       1
    last leader                     hq      hq
    retries                          1       0
    partial bundles                 14       0
    relays bypassed                  0       0
    repeated votes ignored           0       0
    rejections relayed               0       0

    link       capacity  relayed bytes  busy  direct bytes   busy
    hq > mast    32kbit          1,167  7.3%         6,180  38.6%
    mast > hq    32kbit            913  5.7%         5,428  33.9%
    mast > a      1Mbit          1,663  0.3%         1,545   0.3%
    a > mast      1Mbit          1,410  0.3%         1,357   0.3%
    mast > b      1Mbit          1,483  0.3%         1,545   0.3%
    b > mast      1Mbit          1,354  0.3%         1,357   0.3%
    mast > c      1Mbit          1,221  0.2%         1,545   0.3%
    c > mast      1Mbit          1,072  0.2%         1,357   0.3%

    voting   changes per second  trial                   busiest link   busy
    relayed                  78  load 157 every 12820us  hq > mast     22.1%
    direct                   72  load 145 every 13888us  hq > mast     75.3%

    """)
}
