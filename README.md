# Conditions

A planning service that regenerates a development's approval conditions after amendments.
