# The glue only uses the standard library.
# files: src/sqlite_values.py
