# screening
A threaded pipeline that routes batches of candidates through pass-or-fail tests, in whichever order is currently rejecting the most for the least work.
