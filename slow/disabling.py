#!/usr/bin/env python3
# Disables a clerk who has entered every station of a very large country. It takes about a quarter of
# an hour. Run it in an empty folder, with the built server's path in PROGRAM and a free port in PORT.
import os
import sys

sys.path.insert(0, os.path.join(os.path.dirname(__file__), "..", "test"))
import shut_out

os.environ["DATA"] = "busy"
shut_out.while_another_clerk_works(500_000)

os.environ["DATA"] = "killed"
shut_out.through_a_kill(177_600)

os.environ.update(DATA="small", STET_MEMORY="512M")
shut_out.while_another_clerk_works(177_600)
