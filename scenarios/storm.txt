# Eight towers on a bad night. The mill is in both groups, so its vote arrives by two relays.
towers hq ridge farm quarry school mill dam chapel

link hq ridge 128kbit 10ms
link ridge farm 5Mbit 2ms
link ridge quarry 2Mbit 2ms loss 2%
link farm school 1Mbit 6ms
link ridge dam 10Mbit 3ms
link dam mill 5Mbit 2ms
link farm mill 2Mbit 2ms
link dam chapel 1Mbit 4ms

group ridge farm quarry school mill
group dam chapel mill

run 36s
at 1s change ann 50Mbit

# A member is slow, so its relay sends partial bundles.
at 2s slow chapel 300ms
at 3s change bo 20Mbit
at 4s slow chapel 0s

# The strongest relay fails, and is bypassed.
at 5s crash ridge
at 6s change cy suspended
at 9s restart ridge

# A tower that's cut off can't win a poll, so it comes back without deposing the leader.
at 10s cut ridge quarry
at 12s change ann 100Mbit
at 17s mend ridge quarry

# The leader fails, and another takes over. The dam is so slow that it relays the old leader's last
# request after that, and then has to pass on its members' rejections.
at 22s slow dam 6s
at 23s crash hq
at 24s change cy 20Mbit
