// A trainee's "Stop work" warnings.
