#!/usr/bin/env python3
# Kills the server part way through a disabling. slow/disabling.py has the full sizes.
import shut_out

shut_out.through_a_kill(10_000)
