# Gentler Robot Motion

A TCP server that turns jerky streamed poses into joint positions that a robot can follow. SPEC.md describes it.
