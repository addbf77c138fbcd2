# revoke
A driver for a simulated memory guard. It takes pages back from a guest's devices, and says when they are safe to reuse.
