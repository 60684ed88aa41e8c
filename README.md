# Gossip Membership Fault Lab

An HTTP service that runs seeded simulations of a gossip membership protocol, and counts how often healthy nodes are declared dead.
