# Nineteen towers in three valleys. The leader, hq, reaches them all over one narrow uplink.
towers hq
towers north n1 n2 n3 n4 n5
towers east e1 e2 e3 e4 e5
towers south s1 s2 s3 s4 s5

link hq north 256kbit 8ms
link north east 20Mbit 3ms
link north south 20Mbit 3ms
link east south 10Mbit 4ms

link north n1 10Mbit 2ms
link north n2 10Mbit 2ms
link north n3 5Mbit 2ms
link north n4 5Mbit 2ms
link north n5 1Mbit 2ms
group north n1 n2 n3 n4 n5

link east e1 10Mbit 2ms
link east e2 10Mbit 2ms
link east e3 5Mbit 2ms
link east e4 5Mbit 2ms
link east e5 1Mbit 2ms
group east e1 e2 e3 e4 e5

link south s1 10Mbit 2ms
link south s2 10Mbit 2ms
link south s3 5Mbit 2ms
link south s4 5Mbit 2ms
link south s5 1Mbit 2ms
group south s1 s2 s3 s4 s5

run 30s
at 1s load 2500 every 10ms
