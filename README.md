# remapper
Updates a flash bad-block remap table while commands are queued. SPEC.md describes it.
