# The glue only uses the standard library.
# files: src/reader src/sqlite_values.py
