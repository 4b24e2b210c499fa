# polycheck

Checks polygons for faults, and repairs the harmless ones. SPEC.md says what it is to do.
