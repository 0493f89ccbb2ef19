# The Giant Pumpkin Season

An idle growing contest, served as JSON over HTTP. SPEC.md describes it.
