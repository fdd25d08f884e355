# The glue only uses the standard library.
