# Slotted Beacon Collision Lab

An HTTP service that runs seeded simulations of slotted beacon broadcast with randomized backoff.
