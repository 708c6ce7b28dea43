# Sandboxed record scripts

An HTTP service that runs administrators' small scripts whenever custom records change.
