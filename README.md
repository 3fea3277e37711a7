# Sunshine Chore Queue

A TCP server that holds household appliance jobs until forecast solar power can cover them, and releases each in time for its deadline regardless.
