# Diagrams Described by Colleagues

An HTTP service where sighted helpers transcribe diagrams into boxes and arrows, and a blind
programmer gets a checked outline to explore.
