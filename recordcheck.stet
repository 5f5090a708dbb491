// Checks nested records against a compiled schema.
