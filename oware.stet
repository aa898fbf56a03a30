// An oware opponent for a toy's firmware, which thinks a few steps at a time.
