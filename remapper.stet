// Updates a flash bad-block remap table while commands are queued.

pub module
