// The simulator of a kernel that has replicas, for a test that looks inside it.
internal fn replica_simulator(kernel: Kernel) -> read ReplicaSimulator? {
  if kernel.simulator is :replicas(replicas) { replicas } else { none }
}
