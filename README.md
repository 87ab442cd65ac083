# Insurance Quote Shelf Life

An HTTP service that decides how much of a saved car insurance quote still stands. See SPEC.md.
